import test_tabs { BrowserTab, css, in_row, open_blank_tab, open_tab, role }

with test_tabs

test "a press doesn't move a row of a grid whose bottom is out of the window" {
  tab = open_tab("/")
  tab.resize(1280, 650)
  tab.click("Files")
  tab.scroll_by(css("table"), 0.0, 1500.0)
  cell = css("td", text: "Рудный")
  tab.hover(cell)
  before = tab.bounding_box(cell)
  tab.pointer_down()
  expect tab.bounding_box(cell) == before
}

test "a button is clicked in a grid whose top is out of the window" {
  tab = open_tab("/")
  tab.resize(760, 748)
  tab.click("Alphabets")
  tab.hover("Retype the old order")
  expect tab.is_visible("Remove the spelling of ия")
  tab.click("Remove the spelling of ия")
  expect not tab.is_visible("Remove the spelling of ия")
}

fn open_by_touch(width: Int, height: Int, screen: Str = "Files") -> BrowserTab {
  tab = open_blank_tab()
  tab.add_touch_screen()
  tab.resize(width, height)
  tab.visit("/")
  tab.tap(screen)
  tab
}

test "a tap moves no row, so a double tap corrects the file that's under it" {
  tab = open_by_touch(1024, 768)
  thickness = in_row("Ясауи кесенесі", css("td:nth-child(4)"))
  before = tab.bounding_box(thickness)
  tab.tap(thickness)
  expect tab.bounding_box(thickness) == before
  tab.tap(thickness)
  tab.type(css("td input:not([type=checkbox])"), "99")
  tab.press("enter")
  expect tab.texts(thickness) == ["99"]
  expect tab.texts(in_row("Энергетика", css("td:nth-child(4)"))) == ["30"]
}

test "the first tap on a tick box ticks it" {
  (width, height) = each((1024, 768), (390, 800))
  tab = open_by_touch(width, height)
  box = in_row("Ясауи кесенесі", role(:checkbox))
  before = tab.bounding_box(box)
  tab.tap(box)
  expect tab.is_checked(box) and tab.bounding_box(box) == before
}
