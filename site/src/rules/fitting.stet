// Fits a table's words across a sheet of A4. The browser makes each column as wide as its widest
// unbroken word, so this only has to choose the few words to set smaller, or to let break.
import unicode
import ./widths { HundredthsOfAnEm, past_cyrillic }

// The type is 10 points, and the sheet has 182 mm between its margins.
const sheet_width: HundredthsOfAnEm = 5159
const cell_padding: HundredthsOfAnEm = 120

// Text this short is never broken, even at a space.
const short = 12

// A longer word is broken sooner than set below 7 points.
const smallest_percent = 70

fn is_short(text: Str) -> Bool { text.char_count() <= short }

// What a line should end between.
fn words_of(cell: Str) -> List<Str> {
  if is_short(cell) { [cell] } else { cell.words().list() }
}

// Where a line may end in a word that has no room: at each mark, such as a slash between numbers.
fn parts_of(word: Str) -> List<Text> {
  var parts = List<Text>(), is_open = false
  for char in word.chars {
    is_inside = unicode.is_word_char(char) or char is '\'' | '’' | '\u{ad}'
    if not (is_open and is_inside) { parts.push("") }
    parts[parts.size - 1].push_char(char)
    is_open = is_inside
  }

  parts
}

// How wide a column's words are. It always needs room for its short ones, which are never broken.
data WordWidths { widest_short: HundredthsOfAnEm, long: List<HundredthsOfAnEm> }

// A long word's parts count too, since it may come to be broken into them.
fn measure(cells: [Text]) -> WordWidths {
  var widest_short = 0, long = Set<Int>(), seen = Set<Text>()
  for cell in cells {
    for word in words_of(cell) {
      if is_short(word) {
        widest_short = max(widest_short, widths.in_table(word))
      } else if not seen.has(word) {
        seen.add(word)
        long.add(widths.in_table(word))
        for part in parts_of(word) {
          width = widths.in_table(part)
          if is_short(part) { widest_short = max(widest_short, width) } else { long.add(width) }
        }
      }
    }
  }

  WordWidths { widest_short, long: long.keys() }
}

// The room for a word if long ones stay whole up to this width. Each column takes what it needs, or
// else an equal share of what the narrower ones have left.
fn room_for(columns: [WordWidths], widest_whole: HundredthsOfAnEm) -> HundredthsOfAnEm {
  needed = columns.map(column => {
    max(column.widest_short, column.long.filter(width => width <= widest_whole).max() else 0)
  })

  var left = sheet_width - cell_padding * columns.size
  for at, width in needed.sorted() {
    share = left / (needed.size - at)
    if width > share { return share }
    left -= width
  }

  sheet_width
}

// A long word stays whole up to `widest_whole`. One that's wider than `room` is set smaller.
pub type Fit { widest_whole: HundredthsOfAnEm, room: HundredthsOfAnEm }

// Each column is the texts of its heading and its cells.
pub fn Fit.new(columns: [List<Text>]) -> Fit {
  measured = columns.map(cells => measure(cells))
  long = measured.flat_map(column => column.long).sorted()
  whole = long.partition_point(it => it * smallest_percent <= room_for(measured, it) * 100)
  widest_whole = long[..whole].last() else 0
  Fit { widest_whole, room: room_for(measured, widest_whole) }
}

// `plain` has spaces at which to end a line, and nowhere else that a browser would.
pub type Setting = plain | whole(percent: Int) | broken
pub data Piece { text: Text, setting: Setting }

pub fn Fit.pieces(self, cell: Str) -> List<Piece> {
  var pieces = List<Piece>()
  for at, word in words_of(cell) {
    if at > 0 { add(edit pieces, " ", :plain) }
    setting = @setting(word)
    if setting == :broken {
      for part in parts_of(word) { add(edit pieces, part, @setting(part)) }
    } else if setting == :whole(100) and is_unbreakable(word) {
      add(edit pieces, word, :plain)
    } else {
      add(edit pieces, word, setting)
    }
  }

  pieces
}

fn Fit.setting(self, word: Str) -> Setting {
  width = widths.in_table(word)
  if width > @widest_whole and not is_short(word) { return :broken }
  :whole(if width > @room { @room * 100 / width } else { 100 })
}

const outer_marks = ",.()«»№☐".char_list()

// Whether no browser would end a line inside this, as one would at a hyphen.
fn is_unbreakable(word: Str) -> Bool {
  inside = unicode.trim_where(word, char => outer_marks.has(char)).char_list()
  inside.all(char => char < past_cyrillic and (unicode.is_word_char(char) or char == '\''))
}

// Plain pieces run together, so that most cells are just one.
fn add(edit pieces: List<Piece>, text: Str, setting: Setting) {
  if setting == :plain and pieces.last()?.setting == :plain {
    pieces[pieces.size - 1].text.add(text)
  } else {
    pieces.push(Piece { text, setting })
  }
}
