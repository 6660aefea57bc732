// Draws a label's words, and says how much room they take.
import unicode
import unicode/wrapping

// A label such as "Abai a – Aq". If it needs two lines, it breaks at the dash before anywhere else.
pub view LabelText(text: Str) {
  if text.cut_text(" – ") is (from, some(to)) {
    <span style.display="inline-block">"{from} –"</span>
    " "
    <span style.display="inline-block">{to}</span>
  } else {
    <span>{text}</span>
  }
}

const narrow = " ,.'fiıjlt".char_list()
const wide = "mwжмфшщыю№…".char_list()

// A text's width in ems, in bold. It errs on the wide side, since the font depends on the device.
fn width_of(text: Str) -> F64 {
  var ems = 0.0
  for char in text.chars {
    ems += if unicode.is_upper(char) { 0.85 } else if narrow.has(char) { 0.37 } else { 0.62 }
    if wide.has(unicode.lower_char(char)) { ems += 0.35 }
  }

  ems
}

pub fn widest_word(text: Str) -> F64 {
  text.words().list().map(word => width_of(word)).max() else 0.0
}

// Whether a label fits in so many lines of this width, with no word broken.
pub fn fits(text: Str, ems: F64, lines: Int) -> Bool {
  rows = wrapping.at_spaces(text.replace(" – ", " –\n"), ems, word => width_of(word))
  widest_word(text) <= ems and rows.size <= lines
}
