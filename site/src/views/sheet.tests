// How the index and the moving list are laid out on A4, between its margins.
import test_tabs { BrowserTab, css }
import ../helpers { open_paper, refilled }
import ../rules/archive { Trolley }

with test_tabs

const sheet_width = 688

fn print_on_a4(tab: BrowserTab) {
  tab.resize(sheet_width, 900)
  tab.set_printing(true)
}

// A row's cells, and how many lines of type it takes.
data Printed { cells: List<Text>, lines: Int }

fn printed_rows(tab: BrowserTab, columns: Int) -> List<Printed> {
  cells = tab.texts(css(".sheet tbody td")).chunks(columns).map(row => List<Text>() + row)
  boxes = tab.bounding_boxes(css(".sheet tbody td:first-child"))
  List.filled_by(boxes.size, at => Printed {
    cells: cells[at],
    lines: (boxes[at].height / 19.0).to_int() else panic("that's no height"),
  })
}

fn expect_nothing_cut_off(tab: BrowserTab) {
  expect not tab.overflows_horizontally(css(".sheet td, .sheet th"))
  for box in tab.bounding_boxes(css(".sheet table")) {
    expect box.x >= 0.0 and box.x + box.width <= F64(sheet_width)
  }
}

const long_title = "Қазақстан_Республикасы_Үкіметінің_қаулыларын_орындау_мәселелері_бойынша_"
  + "жергілікті_атқарушы_органдармен_және_ведомстволық_бағынысты_ұйымдармен_хат_алмасу"

fn with_a_long_title(has_long_word: Bool) -> List<Text> {
  lines: List<Text> = [
    "БСН_990140000123 300 2", "БСН_990140000124 300 3", "Шаруашылық,_2001 300 6",
    "Шаруашылық,_2002 300 7", "{long_title} 300 1",
  ]

  if has_long_word { lines + ["{"а".repeat(200)} 300 8"] } else { lines }
}

test "a long title or a long word chops no divider's name in the index" {
  set_time_limit(120s)
  (has_long_word, trolley) = (each(false, true), each(none, some(Trolley(600))))
  made = refilled(with_a_long_title(has_long_word), depth: 400, trolley: trolley)
  tab = open_paper(made, "Index")
  print_on_a4(tab)
  expect_nothing_cut_off(tab)
  rows = printed_rows(tab, if trolley is none { 6 } else { 7 })
  for divider in ["BSN 990140000124", "Şaruaşylyq, 2002"] {
    expect rows.count(row => row.cells[5] == divider and row.lines <= 2) == 1
  }

  expect rows.any(row => row.cells[..2] == ["а".repeat(200), "a".repeat(200)]) == has_long_word
}

test "a long title or a long word chops no drawer's name in the moving list" {
  set_time_limit(120s)
  (has_long_word, trolley) = (each(false, true), each(none, some(Trolley(600))))
  made = refilled(with_a_long_title(has_long_word), depth: 400, trolley: trolley)
  tab = open_paper(made, "Moving list")
  print_on_a4(tab)
  expect_nothing_cut_off(tab)
  rows = printed_rows(tab, 5).filter(row => row.cells[4].starts_with("Drawer"))
  short = rows.filter(row => row.cells[2].char_count() <= 16)
  expect not short.is_empty() and short.filter(row => row.lines > 1) == []
}

// Two titles are the word, and differ only at its end, so it's on a divider too. No cell of theirs
// then needs a second line, except to break that word or the number after it.
test "a word is whole if it's short or there's room for it, whatever else is on the sheet" {
  set_time_limit(120s)
  word = each(
    "Шаруашылық",
    "99014000012",
    "М".repeat(11),
    "Ж".repeat(11),
    "Нұр-Сұлтан",
    "2019/2020",
    "中".repeat(11),
    "Ауылшаруашылықтар",
    "9".repeat(20),
  )
  neighbor = each(long_title, "Щ".repeat(200), "770140000124/".repeat(15))
  lines: List<Text> = ["{word}1 300 9", "{word}2 300 9999", "{neighbor} 300 1"]
  tab = open_paper(refilled(lines, depth: 400, trolley: 5000), "Index")
  print_on_a4(tab)
  expect_nothing_cut_off(tab)
  rows = printed_rows(tab, 7).filter(row => row.cells[0].starts_with(word))
  expect rows.map(row => row.lines) == [1, 1]
  expect rows.any(row => row.cells[5] == row.cells[1].replace("-", " "))

  tab.set_printing(false)
  tab.click("Moving list")
  tab.set_printing(true)
  expect_nothing_cut_off(tab)
  taken_out = printed_rows(tab, 5).filter(row => row.cells[4].starts_with("Drawer"))
  expect taken_out.filter(row => row.cells[2].starts_with(word)).map(row => row.lines) == [1, 1]
}
