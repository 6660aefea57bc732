import test_tabs { BoundingBox, BrowserTab, css, in_row, open_blank_tab, open_tab, role }
import ../helpers { type_in_cell }

with test_tabs

test "a press doesn't move a row of a grid whose bottom is out of the window" {
  tab = open_tab("/")
  tab.resize(1280, 650)
  tab.click("Files")
  tab.scroll_by(css("table"), 0.0, 1500.0)
  cell = css("td", text: "Рудный")
  tab.hover(cell)
  before = tab.bounding_box(cell)
  tab.pointer_down()
  expect tab.bounding_box(cell) == before
}

test "a button is clicked in a grid whose top is out of the window" {
  tab = open_tab("/")
  tab.resize(760, 748)
  tab.click("Alphabets")
  tab.hover("Retype the old order")
  expect tab.is_visible("Remove the spelling of ия")
  tab.click("Remove the spelling of ия")
  expect not tab.is_visible("Remove the spelling of ия")
}

fn open_by_touch(width: Int, height: Int, screen: Str = "Files") -> BrowserTab {
  tab = open_blank_tab()
  tab.add_touch_screen()
  tab.resize(width, height)
  tab.visit("/")
  tab.tap(screen)
  tab
}

test "a tap moves no row, so a double tap corrects the file that's under it" {
  tab = open_by_touch(1024, 768)
  thickness = in_row("Ясауи кесенесі", css("td:nth-child(4)"))
  before = tab.bounding_box(thickness)
  tab.tap(thickness)
  expect tab.bounding_box(thickness) == before

  // A test's two taps never make a double one.
  type_in_cell(tab, thickness, "99")
  tab.press("enter")
  expect tab.texts(thickness) == ["99"]
  expect tab.texts(in_row("Энергетика", css("td:nth-child(4)"))) == ["30"]
}

test "the first tap on a tick box ticks it" {
  (width, height) = each((1024, 768), (390, 800))
  tab = open_by_touch(width, height)
  box = in_row("Ясауи кесенесі", role(:checkbox))
  before = tab.bounding_box(box)
  tab.tap(box)
  expect tab.is_checked(box) and tab.bounding_box(box) == before
}

// A step would first scroll the grid into view, so these go by points in the window.
fn touch(tab: BrowserTab, x: F64, y: F64, slide: F64 = 0.0) {
  down = y - tab.bounding_box(css("html")).y
  tab.finger_down(css("html"), x, down)
  if slide != 0.0 { tab.finger_move(css("html"), x, down + slide) }
  tab.finger_up()
}

fn click_at(tab: BrowserTab, x: F64, y: F64) {
  tab.point_at(css("html"), x, y - tab.bounding_box(css("html")).y)
  tab.pointer_down()
  tab.pointer_up()
}

// The cell at each corner is partly out of sight, under the headings or past an edge.
test "a finger or a mouse moves no row of either grid, at any corner of any window" {
  set_time_limit(120s)
  (width, height) = each((1024, 768), (390, 800), (800, 390), (820, 1180))
  (screen, is_finger) = (each("Files", "Alphabets"), each(true, false))
  tab = open_by_touch(width, height, screen)
  (grid, rows) = (css(".data-grid"), css(".data-grid tbody"))
  tab.scroll_by(css("h1"), 0.0, max(tab.bounding_box(grid).y + 200.0 - F64(height), 0.0))
  box = tab.bounding_box(grid)
  touch(tab, box.x + 150.0, box.y + 180.0, slide: -120.0)
  before = tab.bounding_box(rows)
  expect before.y < box.y

  (left, right) = (box.x + 80.0, box.x + box.width - 90.0)
  top = box.y + tab.bounding_box(css(".data-grid th:first-child")).height + 4.0
  bottom = min(box.y + box.height, F64(height)) - 4.0
  for (x, y) in [(left, bottom), (right, top), (right, bottom), (left, top)] {
    if is_finger { touch(tab, x, y) } else { click_at(tab, x, y) }
    expect tab.bounding_box(rows) == before
    point = BoundingBox { x, y, width: 1.0, height: 1.0 }
    expect tab.bounding_box(css("td[aria-selected=true]")).overlaps(point)
  }
}

test "a swipe after a tap scrolls the grid, and selects no more cells" {
  tab = open_by_touch(820, 1180, each("Files", "Alphabets"))
  box = tab.bounding_box(css(".data-grid"))
  touch(tab, box.x + 150.0, box.y + 180.0)
  touch(tab, box.x + 150.0, box.y + 400.0, slide: -60.0)
  expect tab.count(css("td[aria-selected=true]")) == 1
}
