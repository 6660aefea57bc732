import test_tabs { BrowserTab, css }
import ./helpers { open_small, open_with }
import ./rules/archive { Archive, Entry }
import ./rules/sample

with test_tabs

test "nothing that's clicked or typed at random makes the page fail" {
  set_time_limit(120s)
  screen = each(Screen.all)
  tab = open_small()
  tab.click(screen.title)
  tab.run_random_steps(60)
}

// The screens are at the top of the page, and a dialog has to be left to reach them.
fn visit(tab: BrowserTab, screen: Screen) {
  if tab.count(css("dialog")) > 0 { tab.press("escape") }
  tab.click(css("[role=tab]", text: screen.title))
}

test "what's typed and not yet added is kept through a visit to the cabinets" {
  set_time_limit(120s)
  (screen, opener, field): (Screen, Text?, Text) = each(
    (:files, none, "Title in the old spelling"),
    (:files, none, "Thickness in mm"),
    (:files, none, "Its drawer today"),
    (:files, "Add a list…", css("textarea")),
    (:alphabets, none, "Old letters"),
    (:alphabets, none, "New letters"),
  )

  tab = open_small()
  visit(tab, screen)
  if opener is some(button) { tab.click(button) }
  tab.type(field, "12")
  visit(tab, :cabinets)
  visit(tab, screen)
  if opener is some(button) { tab.click(button) }
  expect tab.value(field) == "12"
}

test "every screen fits a phone" {
  tab = test_tabs.open_tab("/")
  tab.resize(360, 700)
  for screen in Screen.all {
    tab.click(screen.title)
    expect not tab.overflows_horizontally(css("html"))
  }
}

test "the largest archive is refilled, drawn and indexed" {
  set_time_limit(120s)
  words = sample.ministry().files.map(file => file.title)
  var made = Archive()
  for n in 0..archive.max_files {
    made.add(Entry { title: "{words[n % words.size]} {n / words.size}", thickness: 1 + n % 9 })
  }

  tab = open_with(made)
  tab.click(css(".settings button", text: "Refill"))
  expect tab.count(css(".spine")) == 5000 and tab.count(css(".load.tight")) == 0
  tab.click(css("[role=tab]", text: "Print"))
  tab.click("Index")
  tab.set_printing(true)
  expect tab.count(css("#index tbody tr:has(td:nth-child(6))")) == 5000
}
