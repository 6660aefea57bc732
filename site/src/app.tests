import test_tabs { css }
import ./helpers { open_small, open_with }
import ./rules/archive { Archive, Entry }
import ./rules/sample

with test_tabs

test "nothing that's clicked or typed at random makes the page fail" {
  set_time_limit(120s)
  screen = each(Screen.all)
  tab = open_small()
  tab.click(screen.title)
  tab.run_random_steps(60)
}

test "every screen fits a phone" {
  tab = test_tabs.open_tab("/")
  tab.resize(360, 700)
  for screen in Screen.all {
    tab.click(screen.title)
    expect not tab.overflows_horizontally(css("html"))
  }
}

test "the largest archive is refilled, drawn and indexed" {
  set_time_limit(120s)
  words = sample.ministry().files.map(file => file.title)
  var made = Archive()
  for n in 0..archive.max_files {
    made.add(Entry { title: "{words[n % words.size]} {n / words.size}", thickness: 1 + n % 9 })
  }

  tab = open_with(made)
  tab.click(css(".settings button", text: "Refill"))
  expect tab.count(css(".spine")) == 5000 and tab.count(css(".load.tight")) == 0
  tab.click(css("[role=tab]", text: "Print"))
  tab.click("Index")
  tab.set_printing(true)
  expect tab.count(css("#index tbody tr:has(td:nth-child(6))")) == 5000
}
