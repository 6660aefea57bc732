import test_tabs { css, open_tab }
import ./helpers { add, open_screen, open_small }

with test_tabs

// A test can't kill the browser, so this takes away what a killed one may not have written yet.
test "a file that was just added outlasts a killed browser" {
  tab = open_tab("/")
  tab.click("Files")
  add(tab, "Шу", "5")
  tab.store(:local, "archive", none, is_heard: false)
  tab.reload()
  expect tab.count(css(".spine")) == 138
}

test "an archive that an earlier version saved is opened, and carried on from" {
  tab = open_screen("Files")
  add(tab, "Шу", "5")
  tab.click("Undo")
  expect tab.is_visible("8 files on record")
  tab.click("Redo")
  tab.reload()
  expect tab.count(css(".spine")) == 9
}

test "the clerk is told if an earlier version's archive stands in for one that can't be read" {
  tab = open_small()
  tab.store(:unsent, "archive", "\{")
  tab.reload()
  expect tab.is_visible("What this browser had saved can't be read, so this is an older archive.")
  expect tab.count(css(".spine")) == 8
}

test "changes that can't be saved are kept in the page, and saved when there's room" {
  tab = open_screen("Files")
  tab.set_storage_full(true)
  add(tab, "Шу", "5")
  add(tab, "Әуе", "5")
  expect tab.is_visible("Your changes couldn't be saved on this device.")
  tab.set_storage_full(false)
  add(tab, "Іле", "5")
  tab.reload()
  expect tab.count(css(".spine")) == 11
}
