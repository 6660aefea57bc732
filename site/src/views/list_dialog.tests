import test_tabs { BrowserTab, css }
import ../helpers { open_small, rows }

with test_tabs

fn open_dialog() -> BrowserTab {
  tab = open_small("Files")
  tab.click("Add a list…")
  tab
}

test "a list is added as one step" {
  tab = open_dialog()
  expect tab.is_disabled("Add 0 files")
  tab.type(css("textarea"), "Title\tmm\nШу\t7\t3\nЯссы\t2")
  expect tab.is_visible("The first row is taken as headings.")
  tab.click("Add 2 files")
  expect rows(tab, "main", 6)[..2] == ["10|Яссы|2|≈ 3|İassy|3", "9|Шу|7|3|Şu|3"]
  tab.click("Undo")
  expect tab.is_visible("8 files on record")
  tab.click("Add a list…")
  expect tab.value(css("textarea")) == ""
}

test "nothing is added while any row is wrong, or too thick" {
  tab = open_dialog()
  tab.type(css("textarea"), "Шу, 7\nЯссы")
  expect tab.is_visible("Row 2: “Яссы” needs a thickness from 1 to 2000 mm after it.")
  expect tab.is_disabled("Add 0 files")
  tab.type(css("textarea"), "Шу, 7\nЯссы, 101")
  tab.click("Add 2 files")
  expect tab.is_visible("“Яссы” is 101 mm thick, which won't fit in a drawer of 100 mm.")
  tab.click("Close")
  expect tab.is_visible("8 files on record")
}

test "a CSV file is read into the box, if it's UTF-8" {
  tab = open_dialog()
  tab.add_file("old.csv", "text/csv", [0xd8, 0xf3, ',', '7'])
  tab.type(css("input[type=file]"), "old.csv")
  expect tab.is_visible("That file isn't UTF-8 text. In a spreadsheet, save it as “CSV UTF-8”.")
  tab.add_file("new.csv", "text/csv", "Шу;7".bytes)
  tab.type(css("input[type=file]"), "new.csv")
  tab.click("Add 1 file")
  expect tab.is_visible("9 files on record")
}

test "a list is still there after Escape" {
  tab = open_dialog()
  tab.type(css("textarea"), "Шу, 7\nЯссы, 101")
  tab.press("escape")
  tab.click("Add a list…")
  expect tab.value(css("textarea")) == "Шу, 7\nЯссы, 101"
}

test "a CSV file replaces a typed list only after a yes" {
  tab = open_dialog()
  tab.type(css("textarea"), "Яссы, 2")
  tab.add_file("new.csv", "text/csv", "Шу;7".bytes)
  tab.type(css("input[type=file]"), "new.csv")
  expect tab.value(css("textarea")) == "Яссы, 2"
  tab.click("Keep it")
  expect tab.value(css("textarea")) == "Яссы, 2"
  tab.type(css("input[type=file]"), "new.csv")
  tab.click("Replace")
  expect tab.value(css("textarea")) == "Шу;7"
}
