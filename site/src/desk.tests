import test_tabs { css, open_blank_tab, open_tab }
import ./helpers { add, enter, open_small, open_with, plates, spines, start_the_example }
import ./rules/archive { Divider }
import ./rules/examples { archive_of }

with test_tabs

// A test can't kill the browser, so this takes away what a killed one may not have written yet.
test "a file that was just added outlasts a killed browser" {
  tab = open_tab("/")
  tab.click("Files")
  add(tab, "Шу", "5")
  tab.store(:local, "archive", none, is_heard: false)
  tab.reload()
  expect tab.count(css(".spine")) == 138
}

test "an archive that an earlier version saved is opened, and carried on from" {
  tab = open_small("Files")
  add(tab, "Шу", "5")
  tab.click("Undo")
  expect tab.is_visible("8 files on record")
  tab.click("Redo")
  tab.reload()
  expect tab.count(css(".spine")) == 9
}

// An earlier version filed these as 4, 3, 1, 2, 5, and saved these dividers for them.
test "an archive that was saved in a wrong order opens in the right one, with its pins" {
  var made = archive_of(
    ["БСН_1000000000 45", "БСН_999999999 45", "Әл\u{2011}Фараби 45", "Әлем 45", "Шу 10"],
    depth: 100,
    growth: 20,
  )
  made.dividers = [
    Divider { kind: :card, before: 3, is_pinned: true },
    Divider { kind: :drawer, before: 2, is_pinned: true },
    Divider { kind: :drawer, before: 3 },
    Divider { kind: :drawer, before: 1 },
  ]

  tab = open_with(made)
  expect tab.texts(css(".spine"))
    == ["Äl\u{2011}Farabi", "Älem", "BSN 999999999", "BSN 1000000000", "Şu"]
  expect plates(tab) == ["Ä", "B – BSN 999999999", "BSN 1000000000 – Ş"]
  expect tab.is_visible("Divider Ä, with a pinned card") and tab.is_visible("Divider B, pinned")
}

test "the clerk is told if an earlier version's archive stands in for one that can't be read" {
  tab = open_small()
  tab.store(:unsent, "archive", "\{")
  tab.reload()
  expect tab.is_visible("What this browser had saved can't be read, so this is an older archive.")
  expect tab.count(css(".spine")) == 8
}

test "changes that can't be saved are kept in the page, and saved when there's room" {
  tab = open_small("Files")
  tab.set_storage_full(true)
  add(tab, "Шу", "5")
  add(tab, "Әуе", "5")
  expect tab.is_visible("Your changes couldn't be saved on this device.")
  tab.set_storage_full(false)
  add(tab, "Іле", "5")
  tab.reload()
  expect tab.count(css(".spine")) == 11
}

test "the clerk is told if what was saved can't be read" {
  tab = open_blank_tab()
  tab.store(:local, "archive", "\{")
  tab.visit("/")
  expect tab.is_visible("What this browser had saved can't be read, so this is the sample.")
}

test "a change is undone, redone and kept after a reload" {
  tab = open_small()
  tab.press_in("Divider E", "left")
  tab.press("ctrl+z")
  expect spines(tab, 1) == ["Abai", "Aqsu", "Aqtau"] and tab.is_disabled("Undo")
  tab.click("Redo")
  tab.reload()
  expect spines(tab, 1) == ["Abai", "Aqsu"]
}

test "Undo takes back the last 100 changes, and either shortcut redoes one" {
  set_time_limit(120s)
  trolley = "The trolley holds"
  tab = start_the_example()
  tab.click("Print")
  for size in 101..=201 { enter(tab, trolley, "{size}") }
  for _ in 0..100 { tab.click("Undo") }
  expect tab.value(trolley) == "101" and tab.is_disabled("Undo")
  tab.press("ctrl+y")
  expect tab.value(trolley) == "102"
  tab.press("ctrl+shift+z")
  expect tab.value(trolley) == "103"
}

test "two tabs follow each other, and neither undoes the other's work" {
  (first, second) = (open_small(), open_tab("/"))
  first.press_in("Divider E", "left")
  second.click("Divider J")
  second.click("Pin")
  expect first.is_disabled("Undo")
  expect first.is_visible("Divider J, pinned") and second.is_visible("Divider Aqt, pinned")
}
