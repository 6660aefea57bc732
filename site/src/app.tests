import test_tabs { BrowserTab, css }
import ./helpers { loads, open_small, open_with, plates, rows, start_the_example }
import ./rules/alphabet { Alphabet, Letter }
import ./rules/archive { Archive, Entry }
import ./rules/examples { archive_of }
import ./rules/moving { Moving }
import ./rules/plan { Plan }
import ./rules/sample

with test_tabs

test "README.md's example gives the drawers and the papers that it shows" {
  tab = start_the_example()
  tab.click("Cabinets")
  expect tab.texts(css(".overview h2")) == ["4 of 6 files change drawers"]
  expect plates(tab) == ["A – D", "E – Ş", "V"]
  expect loads(tab) == ["300 of 400 mm", "290 of 400 mm", "150 of 400 mm"]
  tab.click("Print")
  expect tab.texts(css("#drawer-labels strong")) == ["A – D", "E – Ş", "V"]
  tab.click("Moving list")
  expect rows(tab, "#take-out", 5)
    == ["☐|1|Вагон|2|Drawer 3", "☐|2|Дала|3|Drawer 1", "☐|3|Шу|5|Drawer 2", "☐|3|Эльтай|6|Drawer 2"]
  expect rows(tab, "#put-in", 5) == [
    "☐|1|Dala|3|Behind Abai (№ 1)",
    "☐|2|Eltai|6|Behind Eltai (№ 4)",
    "☐|2|Şu|5|Behind Eltai (№ 6)",
    "☐|3|Vagon|2|At the front",
  ]
  tab.click("Index")
  expect rows(tab, "#index", 6).last() == "Эльтай|Eltai|6|1|2|E"
}

test "nothing that's clicked or typed at random makes the page fail" {
  set_time_limit(120s)
  screen = each(Screen.all)
  tab = open_small()
  tab.click(screen.title)
  tab.run_random_steps(60)
}

// The screens are at the top of the page, and a dialog has to be left to reach them.
fn visit(tab: BrowserTab, screen: Screen) {
  if tab.count(css("dialog")) > 0 { tab.press("escape") }
  tab.click(css("[role=tab]", text: screen.title))
}

test "what's typed and not yet added is kept through a visit to the cabinets" {
  set_time_limit(120s)
  (screen, opener, field): (Screen, Text?, Text) = each(
    (:files, none, "Title in the old spelling"),
    (:files, none, "Thickness in mm"),
    (:files, none, "Its drawer today"),
    (:files, "Add a list…", css("textarea")),
    (:alphabets, none, "Old letters"),
    (:alphabets, none, "New letters"),
  )

  tab = open_small()
  visit(tab, screen)
  if opener is some(button) { tab.click(button) }
  tab.type(field, "12")
  visit(tab, :cabinets)
  visit(tab, screen)
  if opener is some(button) { tab.click(button) }
  expect tab.value(field) == "12"
}

test "every screen fits a phone" {
  tab = test_tabs.open_tab("/")
  tab.resize(360, 700)
  for screen in Screen.all {
    tab.click(screen.title)
    expect not tab.overflows_horizontally(css("html"))
  }
}

fn largest_archive() -> Archive {
  words = sample.ministry().files.map(file => file.title)
  var made = Archive()
  for n in 0..archive.max_files {
    made.add(Entry { title: "{words[n % words.size]} {n / words.size}", thickness: 1 + n % 9 })
  }

  made
}

test "the largest archive is refilled, drawn and indexed" {
  set_time_limit(120s)
  tab = open_with(largest_archive())
  tab.click(css(".settings button", text: "Refill"))
  expect tab.count(css(".spine")) == 5000 and tab.count(css(".load.tight")) == 0
  tab.click(css("[role=tab]", text: "Print"))
  tab.click("Index")
  tab.set_printing(true)
  expect tab.count(css("#index tbody tr:has(td:nth-child(6))")) == 5000
}

test "the largest archive's trips are all printed, though the screen draws only a few" {
  set_time_limit(240s)
  var made = largest_archive()
  made.trolley = 800
  lifted = Moving(Plan(made)).to_take_out().size
  tab = open_with(made)
  tab.click(css("[role=tab]", text: "Print"))
  tab.click("Moving list")
  expect 0 < tab.count(css(".trip")) < 10
  expect tab.has_text(css("#trips-summary"), "No table is needed.")
  tab.set_printing(true)
  expect tab.has_text(css("#trips-summary"), "Trips: {tab.count(css(".trip"))}.")
  expect tab.count(css(".trip tbody tr:has(td:nth-child(5))")) == 2 * lifted
}

test "any saved order that couldn't be typed is warned of on the printed labels" {
  set_time_limit(120s)
  letter = each(Letter.usual("…"), Letter.usual("l·l"), Letter { small: "w", capital: "ı" })
  age = each(Age.all)
  var made = archive_of(["Абай 10"], depth: 100)
  edit order = if age == :new { made.new_alphabet } else { made.old_alphabet }
  order = Alphabet { letters: order.letters + [letter] }
  tab = open_with(made, "Print")
  tab.set_printing(true)
  expect tab.has_text(css("main"), "The labels may mislead until the {age.word} order is retyped.")
}
