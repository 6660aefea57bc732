import test_tabs { css, open_tab }
import ./helpers { add }

with test_tabs

// A test can't kill the browser, so this takes away what a killed one may not have written yet.
test "a file that was just added outlasts a killed browser" {
  tab = open_tab("/")
  tab.click("Files")
  add(tab, "Шу", "5")
  tab.store(:local, "archive", none, is_heard: false)
  tab.reload()
  expect tab.count(css(".spine")) == 138
}
