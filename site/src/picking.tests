import test_tabs { css }
import ./helpers { open_files, picked }

with test_tabs

test "in an archive of 1,000 files, Tab goes from a picked divider to its buttons and Escape back" {
  set_time_limit(120s)
  tab = open_files(List.filled_by(1000, n => "Іс_{n} 10"))
  divider = css("#drawer-1 .begins-drawer .tab")
  tab.press_in(divider, "enter")
  expect picked(tab)[1].starts_with("Begins drawer 2,")
  tab.press("tab")
  expect tab.is_focused("Move one file earlier")
  tab.press("escape")
  expect tab.is_focused(divider)
}
