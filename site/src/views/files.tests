import test_tabs { BrowserTab, css, in_row, role }
import ../helpers {
  add, correct_cell, loads, open_small, open_with, refilled, rows, spines, start_the_example, tick,
  type_in_cell,
}

with test_tabs

test "the files are listed newest first, with what becomes of them" {
  tab = open_small("Files")
  expect tab.is_visible("8 files on record")
  expect rows(tab, "main", 6)[..3]
    == ["8|Ақсу|20|1|Aqsu|1", "7|Зайсан|45|2|Zaisan|3", "6|Елтай|20|2|Eltai|2"]
}

test "a new file is respelled and placed, and the form is ready for the next" {
  tab = open_small("Files")
  add(tab, "  Әулие   ата ", "4,2")
  expect tab.is_visible("Әулие ата becomes Äulie ata, in cabinet 1, drawer 1.")
  expect rows(tab, "main", 6)[0] == "9|Әулие ата|5|≈ 1|Äulie ata|1"
  expect tab.value("Thickness in mm") == "" and tab.is_focused("Title in the old spelling")
  tab.click("Add file")
  expect tab.is_visible("9 files on record")
  add(tab, "Әже", "1", "12")
  expect rows(tab, "main", 6)[0] == "10|Әже|1|12|Äje|1"
}

test "a form with a mistake keeps what was typed, and says what's wrong" {
  tab = open_small("Files")
  add(tab, " ", "5")
  expect tab.texts(role(:alert)) == ["Give the file a title, of up to 200 characters."]
  add(tab, "Шу", "thin")
  expect tab.texts(role(:alert)) == ["Give its thickness in millimeters, from 1 to 100."]
  add(tab, "Шу", "5", "0")
  expect tab.texts(role(:alert)) == ["A drawer's number is from 1 to 9999. It can be left blank."]
  add(tab, "Шу", "101")
  expect tab.texts(role(:alert)) == ["“Шу” is 101 mm thick, which won't fit in a drawer of 100 mm."]
  expect tab.value("Title in the old spelling") == "Шу" and tab.is_disabled("Undo")
}

test "a cell is corrected in place, unless the file would no longer fit" {
  tab = open_small("Files")
  correct_cell(tab, "45", "120")
  expect tab.is_visible("“Зайсан” is 120 mm thick, which won't fit in a drawer of 100 mm.")
  expect tab.is_disabled("Undo")
  correct_cell(tab, "Зайсан", "Ізбасар")
  expect rows(tab, "main", 6)[1] == "7|Ізбасар|45|2|Izbasar|3"
  tab.click("Cabinets")
  expect spines(tab, 3) == ["Izbasar", "Jem"]
}

test "a pasted block is one step for Undo, and changes nothing if any of its rows is refused" {
  tab = start_the_example()
  thicknesses = css("tbody td:nth-child(4)")
  tab.click(in_row("Эльтай", css("td:nth-child(4)")))
  tab.paste(css(":focus"), "20\n401")
  expect tab.is_visible("“Шу” is 401 mm thick, which won't fit in a drawer of 400 mm.")
  expect tab.texts(thicknesses)[..2] == ["70", "150"]
  tab.paste(css(":focus"), "20\n30")
  expect tab.texts(thicknesses)[..2] == ["20", "30"]
  tab.click("Undo")
  expect tab.texts(thicknesses)[..2] == ["70", "150"]
}

test "ticked files are removed together" {
  tab = open_small("Files")
  expect tab.is_disabled("Remove ticked")
  tick(tab, "Зайсан")
  tick(tab, "Жем")
  tab.click("Remove ticked")
  expect tab.is_visible("6 files on record") and tab.is_disabled("Remove ticked")
  tab.click("Cabinets")
  expect loads(tab) == ["75 of 100 mm", "75 of 100 mm"]
}

// Each file's drawer today, in the order that the files were added.
fn drawers_today(tab: BrowserTab) -> List<Text> {
  rows(tab, "main", 6).reversed().map(row => row.split('|').list()[3])
}

test "what's left of a crammed drawer is guessed to be in it, and is moved" {
  made = refilled(["Абай 200 1", "Ақсу 190", "Арал 20", "Балқаш 200 2", "Бейнеу 100"], depth: 400)
  tab = open_with(made)
  expect tab.texts(css(".overview h2")) == ["4 of 5 files change drawers"]
  tab.click("Files")
  expect drawers_today(tab) == ["1", "≈ 1", "≈ 1", "2", "≈ 2"]
  tab.click("Print")
  tab.click("Moving list")
  expect rows(tab, "#take-out", 5)[..2] == ["☐|≈ 1|Ақсу|2|Drawer 2", "☐|≈ 1|Арал|3|Drawer 2"]
}

test "guesses stop short of the next drawer that's entered, and go on after the last" {
  made = refilled(["Абай 300 1", "Ақсу 300", "Арал 300", "Балқаш 100 3", "Бейнеу 350"], depth: 400)
  tab = open_with(made, "Files")
  expect drawers_today(tab) == ["1", "≈ 2", "≈ 2", "3", "≈ 4"]
  expect tab.has_text(css(".intro"), "first file of each drawer, and for the very last file too.")
}

test "a title that's being corrected doesn't put back a thickness that has changed meanwhile" {
  (tab, other) = (open_small("Files"), test_tabs.open_tab("/"))
  other.click("Files")
  type_in_cell(tab, css("td", text: "Зайсан"), "Шу")
  correct_cell(other, "45", "77")
  tab.press("enter")
  expect rows(tab, "main", 6)[1] == "7|Шу|77|2|Şu|4"
}

test "a correction changes its own cell, and leaves the others as they are by then" {
  set_time_limit(120s)
  cells: List<(Text, Text)> = [("Зайсан", "Шу"), ("45", "77"), ("12", "13")]
  (ours, theirs) = (each(0..3), each(0..3))
  if ours == theirs { return }
  (tab, other) = (open_with(refilled(["Зайсан 45 12"], depth: 400)), test_tabs.open_tab("/"))
  tab.click("Files")
  other.click("Files")
  type_in_cell(tab, css("td", text: cells[ours].0), cells[ours].1)
  correct_cell(other, cells[theirs].0, cells[theirs].1)
  tab.press("enter")
  expect tab.texts(css("tbody td"))[2..5]
    == List.filled_by(3, at => if at == ours or at == theirs { cells[at].1 } else { cells[at].0 })
}
