// Reads a list of files that was typed, pasted from a spreadsheet or saved as CSV. Each line has a
// title, a thickness in millimeters and perhaps the drawer that the file is in today.
import csv
import ./archive { DrawerNumber, Entry, Thickness, Title, tidy }

pub data Listing { entries: List<Entry>, has_headings: Bool }

// Rows are counted from 1, and blank ones count.
pub data BadRow { row: Int, reason: Text }

pub fn BadRow.message(self) -> Text { "Row {@row}: {@reason}" }

pub fn read(text: Str) -> Listing fails BadRow {
  var entries = List<Entry>(), has_headings = false
  for at, cells in rows_of(text) {
    if cells.all(cell => cell.is_empty()) { continue }
    if entries.is_empty() and not has_headings and are_headings(cells) {
      has_headings = true
      continue
    }

    entries.push(read_row(cells, at + 1))
  }

  Listing { entries, has_headings }
}

fn rows_of(text: Str) -> List<List<Text>> fails BadRow {
  separator: csv.Separator = if text.has('\t') { '\t' } else { csv.guess_separator(text) }

  // Titles often have quotation marks in them, which strict CSV doesn't allow.
  repaired = csv.repair(text, separator, csv.Leniency { quotes: :allow_stray })
  var reader = csv.reader_with_blank_lines(repaired, separator)
  rows = reader.read_all() catch error {
    fail BadRow { row: error.line, reason: "a quotation mark isn't closed." }
  }

  rows.map(cells => cells.map(cell => tidy(cell)))
}

fn are_headings(cells: [Text]) -> Bool {
  cells.get(1) is some(second)
    and not second.is_empty()
    and not second.char_list().any(char => char.is_digit())
}

fn read_row(cells: [Text], row: Int) -> Entry fails BadRow {
  if cells.size > 3 and cells[3..].any(cell => not cell.is_empty()) {
    fail BadRow {
      row,
      reason: "there are more than three columns. Quote a title that has a comma.",
    }
  }

  title = Title.of(cells[0])
    else fail BadRow { row, reason: "a title needs 1 to {archive.max_title_length} characters." }
  thickness = read_thickness(cells.get(1) else "")
    else fail BadRow { row, reason: "“{title}” needs a thickness from 1 to 2000 mm after it." }
  drawer = cells.get(2) else ""
  if drawer.is_empty() { return Entry { title, thickness } }
  drawer_today = read_drawer(drawer)
    else fail BadRow { row, reason: "“{drawer}” isn't a drawer's number, from 1 to 9999." }
  Entry { title, thickness, drawer_today }
}

// A fraction is rounded up, since a folder that's counted too thin might not fit.
pub fn read_thickness(text: Str) -> Thickness? {
  number = try text.trim().trim_suffix("mm").trim_suffix("мм").trim().replace(",", ".").to_float()
  Thickness.of(try number.ceil().to_int())
}

pub fn read_drawer(text: Str) -> DrawerNumber? { DrawerNumber.of(try text.trim().to_int()) }
