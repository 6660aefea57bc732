import json
import test_tabs { BrowserTab, css }
import ../helpers {
  add, choose, enter, open_a_copy, open_small, plates, return_to_the_sample, retype_order, rows,
  save_a_copy, start_over, start_the_example, start_your_own, tick,
}
import ../rules/alphabet { Alphabet, Letter }
import ../rules/examples { archive_of }

with test_tabs

test "a saved copy brings back the files and the pins" {
  tab = open_small()
  tab.press_in("Divider E", "left")
  save_a_copy(tab)
  return_to_the_sample(tab)
  expect tab.count(css(".spine")) == 137
  open_a_copy(tab)
  expect plates(tab) == ["A – Aqs", "Aqt – H", "J – Z"] and tab.is_visible("Divider Aqt, pinned")
}

test "a file that isn't a copy changes nothing" {
  tab = open_small()
  tab.add_file("other.json", "application/json", "\{}".bytes)
  open_a_copy(tab, "other.json")
  expect tab.is_visible("That isn't a copy that this page saved, so nothing has changed.")
  tab.click("Cancel")
  expect tab.count(css(".spine")) == 8
}

test "starting empty asks first, and can be undone" {
  tab = open_small()
  choose(tab, "Start with no files…")
  tab.click("Cancel")
  expect tab.count(css(".spine")) == 8
  start_over(tab)
  expect tab.is_visible("0 files on record")
  tab.click("Undo")
  expect tab.is_visible("8 files on record")
}

test "a no to the sample leaves the clerk's archive as it is" {
  tab = open_small()
  choose(tab, "Return to the sample…")
  tab.click("Cancel")
  expect tab.count(css(".spine")) == 8 and tab.is_disabled("Undo")
}

// How many files there are, the depth, the alphabet and the trolley.
fn settings(tab: BrowserTab) -> (Int, Text, List<Text>, Text) {
  tab.click("Cabinets")
  (files, depth) = (tab.count(css(".spine")), tab.value("Drawer depth"))
  alphabet = tab.texts(css(".presets [aria-pressed=true]"))
  tab.click("Print")
  (files, depth, alphabet, tab.value("The trolley holds"))
}

test "returning to the sample resets the files and each setting, as one step for Undo" {
  tab = start_the_example()
  tab.click("Cabinets")
  enter(tab, "Drawer depth", "500")
  tab.click("2018, with acutes: á ǵ sh")
  tab.click("Print")
  enter(tab, "The trolley holds", "600")
  return_to_the_sample(tab)
  expect settings(tab) == (137, "400", ["2021"], "")
  tab.click("Undo")
  expect settings(tab) == (6, "500", ["2018"], "600")
}

test "the sample says that it's made up, until it's replaced" {
  tab = start_your_own()
  expect tab.is_visible("0 files on record") and not tab.is_visible("Start your own")
}

// The number and the title of each file on the Files screen, newest first.
fn numbered(tab: BrowserTab) -> List<Text> {
  rows(tab, "main", 6).map(row => row.split('|').list()[..2].join(" "))
}

test "starting your own begins the numbers again, and removing files doesn't" {
  tab = start_your_own()
  add(tab, "Абай", "20")
  add(tab, "Вагон", "20")
  expect numbered(tab) == ["2 Вагон", "1 Абай"]
  tick(tab, "Абай")
  tick(tab, "Вагон")
  tab.click("Remove ticked")
  add(tab, "Есіл", "20")
  expect numbered(tab) == ["3 Есіл"]
  for _ in 0..5 { tab.click("Undo") }
  expect tab.is_visible("137 files on record")
  add(tab, "Жем", "20")
  expect numbered(tab)[0] == "138 Жем"
}

type Before = sample | own_files | some_ticked | all_removed

test "a fresh start keeps the settings, and nothing of the files that were there" {
  before = each(Before.all)
  tab = if before == :sample { test_tabs.open_tab("/") } else { open_small() }
  tab.click("Files")
  if before == :some_ticked { tick(tab, "Хромтау") }
  if before == :all_removed {
    tab.click(css("thead input[type=checkbox]"))
    tab.click("Remove ticked")
  }

  start_over(tab)
  add(tab, "Шу", "20")
  expect numbered(tab) == ["1 Шу"] and tab.is_disabled("Remove ticked")
  tab.reload()
  expect tab.texts(css(".load"))
    == [if before == :sample { "20 of 400 mm" } else { "20 of 100 mm" }]
  tab.click("Files")
  add(tab, "Жем", "20")
  expect numbered(tab) == ["2 Жем", "1 Шу"]
}

test "a copy whose alphabet makes the labels mislead is opened with a warning, until it's retyped" {
  var made = archive_of(["А_–_А 100", "А_–_Б 100", "Б 100"], depth: 100)
  made.new_alphabet = Alphabet { letters: made.new_alphabet.letters + [Letter.usual("–")] }
  tab = open_small()
  tab.add_file("copy.json", "application/json", json.encode(made).bytes)
  open_a_copy(tab)
  expect plates(tab) == ["A – A – A", "A – B", "B"]
  expect tab.texts(css(".alert")) == [
    "The labels may mislead until the new order is retyped. The mark – has its own meaning on labels, so it can't be in a letter.",
  ]

  tab.click("Alphabets")
  retype_order(tab, :new, "a b")
  expect tab.texts(css(".alert")) == []
}

test "the trolley outlasts starting over, and comes back with a saved copy" {
  tab = open_small("Print")
  enter(tab, "The trolley holds", "60")
  save_a_copy(tab)
  start_over(tab)
  tab.click("Print")
  expect tab.value("The trolley holds") == "60"
  enter(tab, "The trolley holds", "70")
  open_a_copy(tab)
  expect tab.value("The trolley holds") == "60"
}
