// A tick, an open cell and a picked file each stay with the file that the clerk chose.
import json
import test_tabs { BrowserTab, css, open_tab, wait }
import ../helpers {
  add, correct_cell, open_a_copy, open_with, picked, refilled, return_to_the_sample, save_a_copy,
  start_over, start_the_example, tick, type_in_cell,
}
import ../rules/examples { archive_of }

with test_tabs

fn titles(tab: BrowserTab) -> List<Text> { tab.texts(css("tbody td:nth-child(3)")) }

test "ticks don't pass to the files of a copy or the sample, whichever tab opens it" {
  set_time_limit(120s)
  (tab, other) = (open_tab("/"), open_tab("/"))
  opener = if each(true, false) { tab } else { other }
  save_a_copy(opener)
  start_over(tab)
  for title in ["Абай", "Бюджет"] {
    add(tab, title, "10")
    tick(tab, title)
  }

  if each(true, false) { open_a_copy(opener) } else { return_to_the_sample(opener) }
  expect tab.count(css("input:checked")) == 0 and tab.is_disabled("Remove ticked")
  tick(tab, "Ясауи кесенесі")
  tab.click("Remove ticked")
  expect tab.is_visible("Removed 1 file.") and tab.is_visible("136 files on record")
  tab.click(css("th button", text: "№"))
  expect titles(tab)[..2] == ["Абай ауданы", "Ақмола облысы"]
}

test "a tick outlasts a correction and a sort" {
  tab = open_with(refilled(["Абай 10", "Бюджет 15", "Вагон 10"], depth: 400), "Files")
  tick(tab, "Абай")
  correct_cell(tab, "15", "20")
  tab.click(css("th button", text: "Thickness, mm"))
  tab.click("Remove ticked")
  expect titles(tab) == ["Вагон", "Бюджет"]
}

test "a search finds either title but no thickness, and clears the ticks" {
  tab = start_the_example()
  tick(tab, "Абай")
  expect tab.is_enabled("Remove ticked")
  tab.type("Search the files", "eltai")
  wait(1s)
  expect titles(tab) == ["Эльтай", "Елтай"] and tab.is_disabled("Remove ticked")
  tab.type("Search the files", "Вагон")
  wait(1s)
  expect titles(tab) == ["Вагон"]
  tab.type("Search the files", "150")
  wait(1s)
  expect titles(tab) == []
  tab.type("Search the files", "")
  wait(1s)
  expect titles(tab).size == 6
  expect tab.count(css("input:checked")) == 0 and tab.is_disabled("Remove ticked")
}

// Every way in which file № 2 can give way to another of that number, even one that's just like it.
type Swap =
  | copy_opened
  | own_copy_opened
  | sample
  | started_over
  | opening_undone
  | opening_redone
  | adding_undone

// A tab that's frozen misses the steps of a change, and hears only how it ended.
type Place = here | another_tab | while_frozen

fn hand_over(from: BrowserTab, to: BrowserTab) {
  to.store(:unsent, "archive", from.stored(:unsent, "archive"))
}

// Has the clerk choose file № 2 in a tab, and then swaps it. Returns that tab.
fn swapped(swap: Swap, place: Place, choose_it: fn(BrowserTab)) -> BrowserTab {
  swapper = open_with(refilled(["Абай 11"], depth: 400), "Files")
  add(swapper, "Бюджет", "12")
  theirs = archive_of(["Вагон 21", "Дала 22"], depth: 100)
  swapper.add_file("copy.json", "application/json", json.encode(theirs).bytes)
  if swap is :opening_undone | :opening_redone { open_a_copy(swapper) }
  if swap == :opening_redone { swapper.click("Undo") }

  tab = match place {
    :here => swapper
    :another_tab => open_tab("/")
    :while_frozen => open_tab("/", browser: "frozen")
  }

  if place == :while_frozen { hand_over(swapper, tab) }
  choose_it(tab)
  match swap {
    :copy_opened => open_a_copy(swapper)
    :own_copy_opened => {
      save_a_copy(swapper, "own.json")
      open_a_copy(swapper, "own.json")
    }
    :sample => return_to_the_sample(swapper)
    :started_over => {
      start_over(swapper)
      add(swapper, "Абай", "11")
      add(swapper, "Бюджет", "12")
    }
    :opening_undone => swapper.click("Undo")
    :opening_redone => swapper.click("Redo")
    :adding_undone => {
      swapper.click("Undo")
      swapper.click("Files")
      add(swapper, "Есіл", "12")
    }
  }

  if place == :while_frozen { hand_over(swapper, tab) }
  tab
}

// The newest file is in the top row.
const drawer_today = "tbody tr:first-of-type td:nth-child(5)"

test "no tick passes to another file, however that comes by its number" {
  set_time_limit(120s)
  tab = swapped(each(Swap.all), each(Place.all), it => {
    it.click("Files")
    it.click("Select 2")
    expect it.is_enabled("Remove ticked")
  })

  expect tab.is_disabled("Remove ticked")
}

test "no half-typed correction passes to another file, however that comes by its number" {
  set_time_limit(120s)
  tab = swapped(each(Swap.all), each(Place.another_tab, :while_frozen), it => {
    it.click("Files")
    type_in_cell(it, css(drawer_today), "77")
  })

  tab.press("enter")
  expect tab.is_disabled("Undo")
}

test "a picked file's buttons don't pass to another file, however that comes by its number" {
  set_time_limit(120s)
  tab = swapped(each(Swap.all), each(Place.here, :while_frozen), it => {
    it.click("Cabinets")
    it.click(css("#spine-1"))
    expect picked(it) != []
  })

  expect picked(tab) == []
}

type Change = added | add_undone | corrected | removed | respelled

test "a tick stays through any change that leaves its file, in this tab or another" {
  set_time_limit(120s)
  (tab, other) = (open_with(refilled(["Абай 11", "Бюджет 12"], depth: 400)), open_tab("/"))
  for it in [tab, other] { it.click("Files") }
  add(tab, "Вагон", "13")
  tick(tab, "Абай")
  tick(tab, "Вагон")
  change = each(Change.all)

  // Only the other tab can remove a file or leave the Files screen, and not clear these ticks.
  changer = if change is :removed | :respelled or each(true, false) { other } else { tab }
  match change {
    :added => add(changer, "Дала", "14")
    :add_undone => {
      add(changer, "Дала", "14")
      changer.click("Undo")
      add(changer, "Есіл", "15")
    }
    :corrected => {
      correct_cell(changer, "Абай", "Шу")
      correct_cell(changer, "Вагон", "Іле")
    }
    :removed => {
      tick(changer, "Бюджет")
      changer.click("Remove ticked")
    }
    :respelled => {
      changer.click("Alphabets")
      changer.click("2018, with acutes: á ǵ sh")
    }
  }

  expect tab.texts(css("tbody tr:has(input:checked) td:nth-child(2)")) == ["3", "1"]
}

test "a block of cells doesn't pass to another archive, where Delete would clear it" {
  tab = open_with(refilled(["Абай 11 1", "Бюджет 12 1", "Вагон 13 1"], depth: 400), "Files")
  tab.click(css(drawer_today))
  tab.press("shift+down")
  tab.press("shift+down")
  expect tab.count(css("td[aria-selected=true]")) == 3
  return_to_the_sample(tab)
  expect tab.count(css("td[aria-selected=true]")) <= 1
}

test "replacing an archive with one just like it clears the ticks, and leaves nothing to undo" {
  tab = open_tab("/")
  tab.click("Files")
  tick(tab, "Ясауи кесенесі")
  return_to_the_sample(tab)
  expect tab.is_disabled("Remove ticked") and tab.is_disabled("Undo")
  expect tab.is_visible("Start your own")
}
