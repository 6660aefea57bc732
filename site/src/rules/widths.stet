// Estimates how wide text is, erring on the wide side, since the font depends on the device.
//
// There are two estimates, since labels are bold and printed tables aren't. They count different
// characters as narrow or wide. A change to either resizes some label or word. So does a change of
// unit: a label's sum is rounded as it goes, which settles whether one at the very limit fits.
import unicode

pub type Ems = F64
pub type HundredthsOfAnEm = Int

const narrow_on_labels = " ,.'fiıjlt".char_list()
const wide_on_labels = "mwжмфшщыю№…".char_list()

// For the label of a cabinet, a drawer or a divider.
pub fn on_label(text: Str) -> Ems {
  var ems = 0.0
  for char in text.chars {
    ems += if unicode.is_upper(char) {
      0.85
    } else if narrow_on_labels.has(char) {
      0.37
    } else {
      0.62
    }

    if wide_on_labels.has(unicode.lower_char(char)) { ems += 0.35 }
  }

  ems
}

// The scripts and signs from here on may be very wide, and may let a line end anywhere.
pub const past_cyrillic = '\u{530}'

const narrow_in_tables = " ,.'’()/-fijltrıIİіІ".char_list()
const wide_in_tables = "mwæœ%@№—…жмфшщыюљњ".char_list()

// For a cell of the index or the moving list.
pub fn in_table(text: Str) -> HundredthsOfAnEm {
  var width = 0
  for char in text.chars {
    width += if narrow_in_tables.has(char) {
      38
    } else if wide_in_tables.has(unicode.lower_char(char)) {
      if unicode.is_lower(char) { 88 } else { 108 }
    } else if char >= past_cyrillic {
      130
    } else {
      if unicode.is_upper(char) { 78 } else { 62 }
    }
  }

  width
}
