// A tick, an open cell and a picked file each stay with the file that the clerk chose.
import test_tabs { BrowserTab, css, in_row, open_tab, role }
import ../helpers { add, choose, open_files, retype }

with test_tabs

fn tick(tab: BrowserTab, title: Str) { tab.click(in_row(title, role(:checkbox))) }

fn save_copy(tab: BrowserTab) {
  choose(tab, "Save a copy")
  tab.add_file("copy.json", "application/json", (tab.downloads().last() else panic("no copy")).body)
}

fn open_copy(tab: BrowserTab) {
  choose(tab, "Open a copy…")
  tab.type(css("input[type=file]"), "copy.json")
}

fn return_to_sample(tab: BrowserTab) {
  choose(tab, "Return to the sample…")
  tab.click("Replace")
}

fn start_over(tab: BrowserTab) {
  choose(tab, "Start with no files…")
  tab.click("Remove all")
}

fn titles(tab: BrowserTab) -> List<Text> { tab.texts(css("tbody td:nth-child(3)")) }

test "ticks don't pass to the files of a copy or the sample, whichever tab opens it" {
  set_time_limit(120s)
  (tab, other) = (open_tab("/"), open_tab("/"))
  opener = if each(true, false) { tab } else { other }
  save_copy(opener)
  start_over(tab)
  for title in ["Абай", "Бюджет"] {
    add(tab, title, "10")
    tick(tab, title)
  }

  if each(true, false) { open_copy(opener) } else { return_to_sample(opener) }
  expect tab.count(css("input:checked")) == 0 and tab.is_disabled("Remove ticked")
  tick(tab, "Ясауи кесенесі")
  tab.click("Remove ticked")
  expect tab.is_visible("Removed 1 file.") and tab.is_visible("136 files on record")
  tab.click(css("th button", text: "№"))
  expect titles(tab)[..2] == ["Абай ауданы", "Ақмола облысы"]
}

test "a tick outlasts a correction and a sort" {
  tab = open_files(["Абай 10", "Бюджет 15", "Вагон 10"])
  tab.click("Files")
  tick(tab, "Абай")
  retype(tab, "15", "20")
  tab.click(css("th button", text: "Thickness, mm"))
  tab.click("Remove ticked")
  expect titles(tab) == ["Вагон", "Бюджет"]
}
