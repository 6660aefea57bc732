import test_tabs { css, open_tab }

with test_tabs

test "a press doesn't move a row of a grid whose bottom is out of the window" {
  tab = open_tab("/")
  tab.resize(1280, 650)
  tab.click("Files")
  tab.scroll_by(css("table"), 0.0, 1500.0)
  cell = css("td", text: "Рудный")
  tab.hover(cell)
  before = tab.bounding_box(cell)
  tab.pointer_down()
  expect tab.bounding_box(cell) == before
}

test "a button is clicked in a grid whose top is out of the window" {
  tab = open_tab("/")
  tab.resize(760, 748)
  tab.click("Alphabets")
  tab.hover("Retype the old order")
  expect tab.is_visible("Remove the spelling of ия")
  tab.click("Remove the spelling of ия")
  expect not tab.is_visible("Remove the spelling of ия")
}
