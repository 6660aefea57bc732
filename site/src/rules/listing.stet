// Reads a list of files that was typed, pasted from a spreadsheet or saved as CSV. Each line has a
// title, a thickness in millimeters and perhaps the drawer that the file is in today.
import csv
import ./archive { DrawerNumber, Entry, Thickness, Title, tidy }

pub data Listing { entries: List<Entry>, has_headings: Bool }

// Rows are counted from 1, and blank ones count.
pub data BadRow { row: Int, reason: Text }

pub fn BadRow.message(self) -> Text { "Row {@row}: {@reason}" }

pub fn read(text: Str) -> Listing fails BadRow {
  var entries = List<Entry>(), has_headings = false
  for at, cells in rows_of(text) {
    if cells.all(cell => cell.is_empty()) { continue }
    if entries.is_empty() and not has_headings and are_headings(cells) {
      has_headings = true
      continue
    }

    entries.push(read_row(cells, at + 1))
  }

  Listing { entries, has_headings }
}

const unclosed_quote = "a quotation mark isn't closed."

fn rows_of(text: Str) -> List<List<Text>> fails BadRow {
  separator = separator_of(text)

  // Titles often have quotation marks in them, which strict CSV doesn't allow.
  repaired = csv.repair(text, separator, csv.Leniency { quotes: :allow_stray })
  var reader = csv.reader_with_blank_lines(repaired, separator)
  rows = reader.read_all() catch error { fail BadRow { row: error.line, reason: unclosed_quote } }

  for at, cells in rows {
    if cells.any(cell => has_swallowed_a_row(cell, separator)) {
      fail BadRow { row: at + 1, reason: unclosed_quote }
    }

    if separator == ',' and may_have_decimal_comma(cells) {
      fail BadRow {
        row: at + 1,
        reason: "write a fraction with a point, as in 2.5, and put a space before a drawer's number.",
      }
    }
  }

  rows.map(cells => cells.map(cell => tidy(cell)))
}

// The library's guess takes the first row to be the longest. Where that has no drawer, decimal
// commas can outvote the semicolons.
fn separator_of(text: Str) -> csv.Separator {
  if text.has('\t') { return '\t' }
  lines = text.replace("\r", "\n").lines().filter(line => not line.is_blank())
  by_semicolons = lines.count(line => ends_as_a_row(line, ';'))
  if by_semicolons * 2 > lines.size { ';' } else { csv.guess_separator(text) }
}

fn ends_as_a_row(line: Str, separator: csv.Separator) -> Bool {
  has_number(line.split(separator).list()[1..])
}

// A quoted title may have several lines. But if one ends as a row does, the quotation mark was a
// stray one, and a later title's has closed it.
fn has_swallowed_a_row(cell: Str, separator: csv.Separator) -> Bool {
  text = cell.replace("\r", "\n")
  (all_but_the_last, some(_)) = text.cut_last('\n') else return false
  all_but_the_last.lines().any(line => ends_as_a_row(line, separator))
}

// "Шу,2,5" and "Шу, 2, 5" are in drawer 5, but "Шу, 2,5" is more likely 2.5 mm thick.
fn may_have_decimal_comma(cells: [Text]) -> Bool {
  cells is [_, thickness, drawer, ..]
    and thickness.starts_with(" ")
    and drawer.bytes.first() is some('0'..='9')
}

fn has_number(cells: [Str]) -> Bool { cells.any(cell => read_thickness(cell) is not none) }

// A number further along means that this is a file whose title has a separator in it.
fn are_headings(cells: [Text]) -> Bool {
  cells.get(1) is some(second)
    and not second.is_empty()
    and not second.char_list().any(char => char.is_digit())
    and not has_number(cells[2..])
}

fn read_row(cells: [Text], row: Int) -> Entry fails BadRow {
  if cells.size > 3 and cells[3..].any(cell => not cell.is_empty()) {
    fail BadRow {
      row,
      reason: "there are more than three columns. Quote a title that has a comma.",
    }
  }

  title = Title.of(cells[0])
    else fail BadRow { row, reason: "a title needs 1 to {archive.max_title_length} characters." }
  thickness = read_thickness(cells.get(1) else "")
    else fail BadRow { row, reason: "“{title}” needs a thickness from 1 to 2000 mm after it." }
  drawer = cells.get(2) else ""
  if drawer.is_empty() { return Entry { title, thickness } }
  drawer_today = read_drawer(drawer)
    else fail BadRow { row, reason: "“{drawer}” isn't a drawer's number, from 1 to 9999." }
  Entry { title, thickness, drawer_today }
}

// A fraction is rounded up, since a folder that's counted too thin might not fit.
pub fn read_thickness(text: Str) -> Thickness? {
  number = try text.trim().trim_suffix("mm").trim_suffix("мм").trim().replace(",", ".").to_float()
  Thickness.of(try number.ceil().to_int())
}

pub fn read_drawer(text: Str) -> DrawerNumber? { DrawerNumber.of(try text.trim().to_int()) }
