// The order in which the page files titles, as the cabinets and the index show it.
import test_tabs { css, in_row }
import ../helpers { add_list, open_with, plates, refilled, rows, spines, start_your_own }

with test_tabs

test "a non-breaking hyphen is filed as an ordinary one is, and stays in its title" {
  tab = open_with(refilled(["Әл\u{2011}Фараби 60", "Әлем 60", "Әл-Фараби 10"], depth: 100))
  expect spines(tab, 1) == ["Äl\u{2011}Farabi", "Äl-Farabi"]
  expect plates(tab) == ["Ä – Äl F", "Äle"]
}

test "a soft hyphen is passed over" {
  tab = open_with(refilled(["Ақ\u{ad}су 60", "Ақбұлақ 60", "Ақ_жол 60"], depth: 100))
  expect plates(tab) == ["A – Aq j", "Aqb", "Aqs"]
}

test "a number of ten digits is filed after one of nine" {
  tab = open_with(refilled(["БСН_1000000000 60", "БСН_999999999 60"], depth: 100))
  expect plates(tab) == ["B – BSN 999999999", "BSN 1000000000"]
  tab.click("Print")
  tab.click("Index")
  expect rows(tab, "#index", 6)
    == ["БСН 999999999|BSN 999999999|2|1|1|B", "БСН 1000000000|BSN 1000000000|1|1|2|BSN 1000000000"]
}

test "numbers of forty digits go by value, and zeros in front don't count" {
  (nines, power) = ("9".repeat(40), "1" + "0".repeat(40))
  numbers: List<Text> = ["0000000007", "5", "10", power, nines]
  tab = open_with(refilled(numbers.map(number => "Шарт_{number} 60"), depth: 100))
  expect tab.texts(css(".spine"))
    == ["Şart 5", "Şart 0000000007", "Şart 10", "Şart {nines}", "Şart {power}"]
  expect plates(tab) == ["Ş – Şart 5", "Şart 0000000007", "Şart 10", "Şart {nines}", "Şart {power}"]
}

// These are README.md's limits. The I of "Iс жүргізу" is Latin, and "ХІХ" is Cyrillic.
test "Roman numerals, lookalike letters and missing spaces are filed as they're typed" {
  tab = start_your_own()
  add_list(tab, [
    "V том; 10", "IX том; 10", "Есеп, 2003; 10", "Есеп,2002; 10", "ХІХ ғасыр; 1,200",
    "Iс жүргізу; 10", "Іс қағаздары; 10", "Ядро; 10",
  ])

  expect tab.texts(in_row("ХІХ ғасыр", css("td:nth-child(4)"))) == ["2"]
  tab.click("Cabinets")

  // A spine of 2 mm is too thin to show its title.
  expect List.filled_by(8, at => tab.name_of(css("#spine-{at}"))) == [
    "Esep, 2003", "Esep,2002", "HIH ğasyr", "Is jürgızu", "Is qağazdary", "IX tom", "İadro",
    "V tom",
  ]
  tab.click("Print")
  tab.click("Index")
  expect tab.texts(css("#index td:nth-child(3)")) == ["3", "4", "5", "7", "8", "6", "2", "1"]
}
