import test_tabs { BrowserTab, css }
import ./helpers { enter, open_small, open_with, picked, refilled }

with test_tabs

test "in an archive of 1,000 files, Tab goes from a picked divider to its buttons and Escape back" {
  set_time_limit(120s)
  tab = open_with(refilled(List.filled_by(1000, n => "Іс_{n} 10"), depth: 400))
  divider = css("#drawer-1 .begins-drawer .tab")
  tab.press_in(divider, "enter")
  expect picked(tab)[1].starts_with("Begins drawer 2,")
  tab.press("tab")
  expect tab.is_focused("Move one file earlier")
  tab.press("escape")
  expect tab.is_focused(divider)
}

// Presses keys that are separated by spaces.
fn press_all(tab: BrowserTab, keys: Str) {
  for key in keys.words() { tab.press(key) }
}

// The words of what has the focus, or of the row that the keys are on if that's the outline.
fn whereabouts(tab: BrowserTab) -> List<Text> {
  if tab.is_focused("Find a title") { return ["the finder"] }
  row = tab.attribute(css("[role=tree]"), "aria-activedescendant") else ""
  tab.texts(css(if tab.is_focused(css("[role=tree]")) { "#{row}" } else { ":focus" }))
}

// Every way to pick by keyboard, with the first button that can then be pressed.
table Way       | first_button: Str        | source: Str {
  enter_on_tab  | "Move one file earlier"  | "Aq"
  space_on_tab  | "Move one file earlier"  | "Aq"
  arrow_on_tab  | "Move one file earlier"  | "Aqt"
  first_tab     | "Close"                  | "A"
  divider_row   | "Move one file earlier"  | "Aq 2 files"
  file_row      | "Put a divider in front" | "Aqtau Ақтау"
  finder        | "Start a drawer here"    | "the finder"
  parting_link  | "Close"                  | "Жем"
  namesake_link | "Put a divider in front" | "Эльтай"
  spine         | "Put a divider in front" | "Aqtau"
}

// The outline is beside the drawers in a wide window, and above them in a narrow one.
fn open_and_pick(way: Way) -> BrowserTab {
  tab = open_small()
  tab.resize(each(1280, 700), 800)
  if way is :divider_row | :file_row { tab.focus(css("[role=tree]")) }
  match way {
    :enter_on_tab => tab.press_in("Divider Aq", "enter")
    :space_on_tab => tab.press_in("Divider Aq", "space")
    :arrow_on_tab => tab.press_in("Divider Aq", "right")
    :first_tab => tab.press_in("Divider A", "enter")
    :divider_row => press_all(tab, "down enter down down enter")
    :file_row => press_all(tab, "down enter down down enter down down enter")
    :finder => enter(tab, "Find a title", "зай")
    :parting_link => tab.press_in(css("#parting button", text: "Жем"), "enter")
    :namesake_link => {
      tab.click(css("summary"))
      tab.press_in(css("#namesakes button", text: "Эльтай"), "enter")
    }
    :spine => tab.press_in(css(".spine", text: "Aqtau"), "enter")
  }

  tab
}

test "however a thing is picked, Tab goes to its first button, and Shift+Tab or Escape goes back" {
  set_time_limit(120s)
  way = each(Way.all)
  tab = open_and_pick(way)
  tab.press("tab")
  expect tab.is_focused(way.first_button)
  tab.press("shift+tab")
  expect whereabouts(tab) == [Text(way.source)]
  press_all(tab, "tab escape")
  expect whereabouts(tab) == [Text(way.source)] and picked(tab) == []
}

test "the way back is still there after any of the buttons" {
  set_time_limit(120s)
  (way, keys, expected): (Way, Text, Text) = each(
    (:enter_on_tab, "tab tab enter escape", "Aqt"),      // Move one file later
    (:enter_on_tab, "tab tab tab enter escape", "Aq"),   // Pin
    (:enter_on_tab, "tab tab tab tab enter", "A"),       // Take out
    (:enter_on_tab, "tab tab tab tab tab enter", "Aq"),  // Close
    (:enter_on_tab, "tab tab enter ctrl+z escape", "Aq"),
    (:divider_row, "tab tab enter escape", "Aqt 1 file"),
    (:divider_row, "tab tab tab tab enter", "A 3 files"),
    (:file_row, "tab enter escape", "Aqtau Ақтау"),      // Put a divider in front
    (:file_row, "tab tab enter escape", "Aqtau Ақтау"),  // Start a drawer here
    (:finder, "tab enter escape", "the finder"),
    (:parting_link, "tab enter", "Жем"),
  )

  tab = open_and_pick(way)
  press_all(tab, keys)
  expect whereabouts(tab) == [expected] and picked(tab) == []
}

test "Tab goes to the first button of a divider that a file's button has put in" {
  tab = open_and_pick(:file_row)
  press_all(tab, each("tab enter tab", "tab tab enter tab"))
  expect tab.is_focused("Move one file earlier")
}

test "the arrow keys move a divider press after press, before a visit to its buttons and after" {
  tab = open_with(refilled(List.filled_by(6, n => "Іс_{n} 40"), depth: 400))
  tab.press_in(css("#tab-3"), "enter")
  press_all(tab, "left left")
  expect whereabouts(tab) == ["Is 1"]
  press_all(tab, "tab escape right right right")
  expect whereabouts(tab) == ["Is 4"]
}

test "Tab goes on as usual from anywhere but where the thing was picked" {
  tab = open_and_pick(:enter_on_tab)
  tab.press_in("Divider E", "tab")
  expect tab.is_focused("Divider H")
  tab.press_in("Divider Aq", "tab")
  press_all(tab, "escape tab")
  expect tab.is_focused("Divider E")
}

test "Escape goes to a file's folder if the link that it was picked from has gone" {
  tab = open_with(refilled(["Абай 10 1", "Шу 10 1", "Тараз 300 2", "Ясы 10 2"], depth: 400))
  tab.press_in(css("#parting button", text: "Ясы"), "enter")
  press_all(tab, "tab tab enter escape")
  expect tab.texts(css("#parting button")) == ["Абай", "Шу"] and whereabouts(tab) == ["İasy"]
}

test "a row that's selected already becomes the way back when it's picked again" {
  tab = open_small()
  tab.press_in("Divider Aq", "enter")
  tab.press_in(css("[role=tree]"), "enter")
  tab.press("tab")
  expect tab.is_focused("Move one file earlier")
  tab.press("escape")
  expect whereabouts(tab) == ["Aq 2 files"]
}

test "nothing is picked after a visit to another screen" {
  tab = open_small()
  tab.click("Divider E")
  tab.click("Files")
  tab.click("Cabinets")
  expect picked(tab) == []
}
