import test_tabs { css }
import ../helpers { enter, open_small, open_with }
import ../rules/archive { Divider }
import ../rules/examples { archive_of }

with test_tabs

test "only the paper is printed" {
  tab = open_small("Print")
  expect tab.is_visible("Print this") and tab.is_visible("Undo")
  tab.set_printing(true)
  expect tab.is_visible("For the drawers")
  expect not tab.is_visible("Print this") and not tab.is_visible("Undo")
}

test "the screen says that papers can go out of date, and the papers don't" {
  caution = "A later change can move dividers and put printed papers out of date."
  tab = open_small("Print")
  expect tab.is_visible(caution)
  tab.set_printing(true)
  expect not tab.is_visible(caution)
}

test "an empty archive has nothing to print" {
  tab = open_with(archive_of([]), "Print")
  expect tab.is_visible("There's nothing to print until there are files.")
    and tab.is_disabled("Print this")
}

const trolley = "The trolley holds"

test "the trolley takes whole millimeters from 50 to 5000, and nothing else" {
  set_time_limit(120s)
  tab = open_small("Print")
  expect tab.value(trolley) == ""
  for size in ["50", "5000", "60"] {
    enter(tab, trolley, " {size} ")
    expect tab.value(trolley) == size
  }

  refusal = "The trolley has to hold from 50 to 5000 whole millimeters."
  expect not tab.is_visible(refusal)
  for slip in ["49", "5001", "60.5", "70,5", "0", "-70", "7e1", "70 mm", "abc", "9".repeat(30)] {
    enter(tab, trolley, slip)
    expect tab.value(trolley) == "60" and tab.is_visible(refusal)
  }

  tab.click("Undo")
  expect tab.value(trolley) == "5000"
}

test "the trolley can be cleared, and outlasts a reload" {
  tab = open_small("Print")
  enter(tab, trolley, "60")
  enter(tab, trolley, "")
  expect tab.value(trolley) == ""
  tab.click("Undo")
  tab.reload()
  tab.click("Print")
  expect tab.value(trolley) == "60"
}

test "changing the trolley moves no divider, not even one that a refill would" {
  var made = archive_of(["Абай 10", "Бюджет 10"], depth: 100)
  made.dividers = [Divider { kind: :drawer, before: 2 }]
  tab = open_with(made, "Print")
  enter(tab, trolley, "60")
  expect tab.value(trolley) == "60" and tab.texts(css("#drawer-labels strong")) == ["A", "B"]
}
