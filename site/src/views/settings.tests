import test_tabs { css }
import ../helpers { enter, loads, open_small, open_with, plates, tabs_of }
import ../rules/examples { archive_of }

with test_tabs

test "each setting refills the cabinets, and is undone in one step" {
  tab = open_small()
  enter(tab, "Drawer depth", "200")
  expect loads(tab) == ["110 of 200 mm", "120 of 200 mm"]
  enter(tab, "Room for growth", "60")
  expect loads(tab) == ["75 of 200 mm", "75 of 200 mm", "80 of 200 mm"]
  enter(tab, "Dividers at most", "80")
  expect tabs_of(tab) == ["A", "E", "J"]
  enter(tab, "Drawers per cabinet", "3")
  expect tab.texts(css(".cabinet h3")) == ["Cabinet 1 A – Z"]
  for _ in 0..4 { tab.click("Undo") }
  expect tab.value("Drawer depth") == "100" and tab.is_disabled("Undo")
}

test "a drawer can't be made too small for a file" {
  tab = open_small()
  enter(tab, "Drawer depth", "49")
  expect tab.value("Drawer depth") == "100" and tab.is_disabled("Undo")
  expect tab.is_visible("Drawer depth has to be from 50 to 2000.")

  other = open_with(archive_of(["Шу 70"], depth: 100))
  enter(other, "Drawer depth", "69")
  expect other.is_visible("“Шу” is 70 mm thick, which won't fit in a drawer of 69 mm.")
  expect other.value("Drawer depth") == "100"
}

test "a refill works around a pin, until it's unpinned" {
  tab = open_small()
  tab.press_in("Divider E", "left")
  tab.click("Refill")
  expect tab.is_visible("Refilled around 1 pin.")
  expect plates(tab) == ["A – Aqs", "Aqt – E", "H – J", "Z"]
  tab.click("Unpin all")
  expect plates(tab) == ["A", "E – H", "J – Z"] and tab.is_disabled("Unpin all")
}
