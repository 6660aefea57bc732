// Fits a table's words across a sheet of A4. The browser makes each column as wide as its widest
// unbroken word, so this only has to choose the few words to set smaller, or to let break.
import unicode

// Widths are in hundredths of an em, at 10 points. The sheet has 182 mm between its margins.
const sheet_width = 5159
const cell_padding = 120

// Text this short is never broken, even at a space.
const short = 12

// A longer word is broken sooner than set below 7 points.
const smallest_percent = 70

// The scripts and signs from here on may be very wide, and may let a line end anywhere.
const past_cyrillic = '\u{530}'

const narrow = " ,.'’()/-fijltrıIİіІ".char_list()
const wide = "mwæœ%@№—…жмфшщыюљњ".char_list()

// It errs on the wide side, since the font depends on the device.
fn width_of(text: Str) -> Int {
  var width = 0
  for char in text.chars {
    width += if narrow.has(char) {
      38
    } else if wide.has(unicode.lower_char(char)) {
      if unicode.is_lower(char) { 88 } else { 108 }
    } else if char >= past_cyrillic {
      130
    } else {
      if unicode.is_upper(char) { 78 } else { 62 }
    }
  }

  width
}

fn is_short(text: Str) -> Bool { text.char_count() <= short }

// What a line should end between.
fn words_of(cell: Str) -> List<Str> {
  if is_short(cell) { [cell] } else { cell.words().list() }
}

// Where a line may end in a word that has no room: at each mark, such as a slash between numbers.
fn parts_of(word: Str) -> List<Text> {
  var parts = List<Text>(), is_open = false
  for char in word.chars {
    is_inside = unicode.is_word_char(char) or char is '\'' | '’' | '\u{ad}'
    if not (is_open and is_inside) { parts.push("") }
    parts[parts.size - 1].push_char(char)
    is_open = is_inside
  }

  parts
}

// The width of a column's widest short word, and those of its longer ones.
data Needs { least: Int, more: List<Int> }

fn needs_of(cells: [Text]) -> Needs {
  var least = 0, more = Set<Int>(), seen = Set<Text>()
  for cell in cells {
    for word in words_of(cell) {
      if is_short(word) {
        least = max(least, width_of(word))
      } else if not seen.has(word) {
        seen.add(word)
        more.add(width_of(word))
        for part in parts_of(word) {
          if is_short(part) { least = max(least, width_of(part)) } else { more.add(width_of(part)) }
        }
      }
    }
  }

  Needs { least, more: more.keys() }
}

// The room for a word if long ones stay whole up to this width. Each column takes what it needs, or
// else an equal share of what the narrower ones have left.
fn room_for(columns: [Needs], widest_whole: Int) -> Int {
  widths = columns.map(it => max(it.least, it.more.filter(w => w <= widest_whole).max() else 0))
  var left = sheet_width - cell_padding * columns.size
  for at, width in widths.sorted() {
    share = left / (widths.size - at)
    if width > share { return share }
    left -= width
  }

  sheet_width
}

// A long word stays whole up to `widest_whole`. One that's wider than `room` is set smaller.
pub type Fit { widest_whole: Int, room: Int }

// Each column is the texts of its heading and its cells.
pub fn Fit.new(columns: [List<Text>]) -> Fit {
  needs = columns.map(cells => needs_of(cells))
  widths = needs.flat_map(it => it.more).sorted()
  whole = widths.partition_point(it => it * smallest_percent <= room_for(needs, it) * 100)
  widest_whole = widths[..whole].last() else 0
  Fit { widest_whole, room: room_for(needs, widest_whole) }
}

// `plain` has spaces at which to end a line, and nowhere else that a browser would.
pub type Setting = plain | whole(percent: Int) | broken
pub data Piece { text: Text, setting: Setting }

pub fn Fit.pieces(self, cell: Str) -> List<Piece> {
  var pieces = List<Piece>()
  for at, word in words_of(cell) {
    if at > 0 { add(edit pieces, " ", :plain) }
    setting = @setting(word)
    if setting == :broken {
      for part in parts_of(word) { add(edit pieces, part, @setting(part)) }
    } else if setting == :whole(100) and is_unbreakable(word) {
      add(edit pieces, word, :plain)
    } else {
      add(edit pieces, word, setting)
    }
  }

  pieces
}

fn Fit.setting(self, word: Str) -> Setting {
  width = width_of(word)
  if width > @widest_whole and not is_short(word) { return :broken }
  :whole(if width > @room { @room * 100 / width } else { 100 })
}

const outer_marks = ",.()«»№☐".char_list()

// Whether no browser would end a line inside this, as one would at a hyphen.
fn is_unbreakable(word: Str) -> Bool {
  inside = unicode.trim_where(word, char => outer_marks.has(char)).char_list()
  inside.all(char => char < past_cyrillic and (unicode.is_word_char(char) or char == '\''))
}

// Plain pieces run together, so that most cells are just one.
fn add(edit pieces: List<Piece>, text: Str, setting: Setting) {
  if setting == :plain and pieces.last()?.setting == :plain {
    pieces[pieces.size - 1].text.add(text)
  } else {
    pieces.push(Piece { text, setting })
  }
}
