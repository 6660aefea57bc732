import test_tabs { BrowserTab, css, open_tab, wait }
import ./helpers { loads, open_small, picked, plates, tabs_of }

with test_tabs

// Points at a place that's so many millimeters into a drawer of 100.
fn point_into(tab: BrowserTab, drawer: Int, millimeters: F64) {
  tray = css("#tray-{drawer - 1}")
  tab.point_at(tray, tab.bounding_box(tray).width * millimeters / 100.0, 60.0)
}

fn open_and_lift(divider: Str) -> BrowserTab {
  tab = open_small()
  tab.resize(1280, 1400)
  tab.point_at(divider, 8.0, 8.0)
  tab.pointer_down()
  tab
}

test "a drawer's divider is dragged into the drawer above, and says what that would do" {
  tab = open_and_lift("Divider E")
  point_into(tab, 1, 55.0)
  expect tab.texts(css(".marker")) == ["Drawer 1: 50 mm · Drawer 2: 100 mm"]
  tray = tab.bounding_box(css("#tray-0"))
  expect (tab.bounding_box(css(".marker")).x - (tray.x + tray.width / 2.0)).abs() < 2.0
  expect plates(tab) == ["A", "E – H", "J – Z"]
  tab.pointer_up()
  expect plates(tab) == ["A – Aqs", "Aqt – H", "J – Z"]
  expect tab.is_visible("Divider Aqt, pinned") and picked(tab)[0] == "Divider Aqt"
  expect tab.count(css(".marker")) == 0
}

test "a drop that would overfill a drawer is refused" {
  tab = open_and_lift("Divider E")
  point_into(tab, 2, 36.0)
  expect tab.texts(css(".marker.refused")) == ["Drawer 1 would hold 110 mm, and has room for 100."]
  tab.pointer_up()
  expect loads(tab) == ["75 of 100 mm", "75 of 100 mm", "80 of 100 mm"] and tab.is_disabled("Undo")
}

test "a card is dragged to another drawer" {
  tab = open_and_lift("Divider Z")
  point_into(tab, 1, 48.0)
  expect tab.texts(css(".marker")) == ["In front of Aqtau"]
  tab.pointer_up()
  expect tabs_of(tab) == ["A", "Aq", "Aqt", "E", "H", "J"]
}

test "a drag comes to nothing if it's canceled, or ends where it began or outside the drawers" {
  ending = each("escape", "home", "outside")
  tab = open_and_lift("Divider E")
  point_into(tab, 1, 55.0)
  match ending {
    "escape" => tab.press("escape")
    "home" => point_into(tab, 1, 95.0)
    else => tab.point_at(css("h1"), 5.0, 5.0)
  }

  tab.pointer_up()
  expect tab.is_disabled("Undo") and tab.count(css(".marker, .lifted")) == 0
}

test "Undo in the middle of a drag ends the drag" {
  tab = open_small()
  tab.resize(1280, 1400)
  tab.press_in("Divider E", "left")
  tab.point_at("Divider Aqt, pinned", 8.0, 8.0)
  tab.pointer_down()
  point_into(tab, 2, 44.0)
  tab.press("ctrl+z")
  tab.pointer_up()
  expect plates(tab) == ["A", "E – H", "J – Z"]
}

test "the page scrolls while a divider is held at the edge of the window" {
  tab = open_tab("/")
  tab.point_at("Divider Aqt", 8.0, 8.0)
  tab.pointer_down()
  before = tab.bounding_box(css("#cabinets")).y
  tab.point_at(css("#cabinets"), 400.0, 795.0 - before)
  wait(500ms)
  expect tab.bounding_box(css("#cabinets")).y < before - 50.0
}

test "a finger drags a divider, and a touch that's taken away moves nothing" {
  is_canceled = each(false, true)
  tab = open_small()
  tab.resize(1280, 1400)
  tab.finger_down("Divider E", 8.0, 8.0)
  tray = css("#tray-0")
  tab.finger_move(tray, tab.bounding_box(tray).width * 0.55, 60.0)
  if is_canceled { tab.cancel_touch() } else { tab.finger_up() }
  expect plates(tab)[0] == if is_canceled { "A" } else { "A – Aqs" }
  expect tab.count(css(".marker, .lifted")) == 0
}
