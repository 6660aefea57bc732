// Draws a label's words, and says how much room they take.
import unicode/wrapping
import ../rules/widths { Ems }

// A label such as "Abai a – Aq". If it needs two lines, it breaks at the dash before anywhere else.
pub view LabelText(text: Str) {
  if text.cut_text(" – ") is (from, some(to)) {
    <span style.display="inline-block">"{from} –"</span>
    " "
    <span style.display="inline-block">{to}</span>
  } else {
    <span>{text}</span>
  }
}

pub fn widest_word(text: Str) -> Ems {
  text.words().list().map(word => widths.on_label(word)).max() else 0.0
}

// Whether a label fits in so many lines of this width, with no word broken.
pub fn fits(text: Str, ems: Ems, lines: Int) -> Bool {
  rows = wrapping.at_spaces(text.replace(" – ", " –\n"), ems, word => widths.on_label(word))
  widest_word(text) <= ems and rows.size <= lines
}
