import test_tabs { BrowserTab, css }
import ../helpers { enter, in_a_chain, in_a_ring, open_paper, refilled, rows, small_archive }
import ../rules/examples { archive_of }

with test_tabs

test "the moving list has just the files that must be lifted, and where each goes" {
  tab = open_paper(small_archive(), "Moving list")
  expect tab.has_text(css(".paper"), "Files to lift out: 4. Files that stay where they are: 4.")
  expect rows(tab, "#take-out", 5) == [
    "☐|2|Жем|4|Drawer 3",
    "☐|2|Зайсан|7|Drawer 3",
    "☐|3|Хромтау|1|Drawer 2",
    "☐|3|Эльтай|3|Drawer 2",
  ]
  expect rows(tab, "#put-in", 5) == [
    "☐|2|Eltai|3|Behind Eltai (№ 6)", "☐|2|Hromtau|1|Behind Eltai (№ 3)",
    "☐|3|Jem|4|At the front", "☐|3|Zaisan|7|Behind Jem (№ 4)",
  ]
}

test "a file that only changes places in its drawer is listed, and a guess is marked" {
  tab = open_paper(archive_of(["В 5", "Д 5", "Е 5"], depth: 100), "Moving list")
  expect rows(tab, "#take-out", 5) == ["☐|≈ 1|В|1|The same drawer"]
  expect rows(tab, "#put-in", 5) == ["☐|1|V|1|Behind E (№ 3)"]
  expect tab.has_text(css(".paper"), "A drawer marked ≈ is a guess")
}

test "the moving list says so if nothing moves" {
  tab = open_paper(archive_of(["А 5", "Б 5"], depth: 100), "Moving list")
  expect tab.is_visible("Every file is already where it belongs, so only the labels change.")
}

test "the list doesn't state as a fact that nothing moves, if that's a guess" {
  tab = open_paper(archive_of(["А 5", "Б 5"], depth: 100), "Moving list")
  expect tab.texts(css("#left-on-a-guess")) == [
    "2 files are left off this list on a guess from the old order. To be sure, enter the drawers that are marked ≈ on the Files screen.",
  ]
}

// Д and Е stay, В goes behind them, and Ж goes to a drawer of its own.
test "each guess is marked or counted on the list, and nothing else is" {
  set_time_limit(120s)
  titles = each("В 5, Д 5, Е 5, Ж 100", "Д 5, Е 5").split_text(", ").list()
  by_turns = [each(false, true), each(false, true)]
  entered = List.filled_by(titles.size, at => by_turns[at % 2])
  lines = List.filled_by(titles.size, at => "{titles[at]}{if entered[at] { " 1" } else { "" }}")
  tab = open_paper(archive_of(lines, depth: 100), "Moving list")
  marked = tab.texts(css("#take-out td")).count(cell => cell.starts_with("≈"))
  counted = tab.texts(css("#left-on-a-guess")).sum(note => note.cut(' ').0.to_int() else -1)
  expect marked + counted == entered.count(is_entered => not is_entered)
}

fn summary(tab: BrowserTab) -> Text { tab.texts(css("#trips-summary")).join("") }

// All that's printed of each trip, with a bar between the cells of a line, and no boxes to tick.
fn printed_trips(tab: BrowserTab) -> List<List<Text>> {
  tab.set_printing(true)
  printed = List.filled_by(tab.count(css(".trip")), at => {
    trip = "#trip-{at + 1}"
    tab.texts(css("{trip} h3, {trip} .by-hand"))
      + rows(tab, trip, 5).map(row => row.replace("☐|", ""))
      + tab.texts(css("{trip} .finishes"))
  })

  tab.set_printing(false)
  printed
}

const chain_trips: List<List<Text>> = [
  ["Trip 1: 60 mm", "3|Есеп|4|Drawer 4", "4|Esep|4|At the front", "This trip finishes drawer 4."],
  ["Trip 2: 60 mm", "2|Дала|3|Drawer 3", "3|Dala|3|At the front", "This trip finishes drawer 3."],
  [
    "Trip 3: 50 mm",
    "1|Бюджет|2|Drawer 2",
    "2|Biudjet|2|At the front",
    "This trip finishes drawers 1 and 2.",
  ],
]

test "each trip makes room for the next" {
  tab = open_paper(refilled(in_a_chain, depth: 100, trolley: 60), "Moving list")
  expect summary(tab) == "Trolley: 60 mm. Trips: 3. No table is needed."
  expect printed_trips(tab) == chain_trips
  expect tab.count(css("#room-on-a-guess")) == 0
  expect tab.texts(css("#trip-1 th")) == [
    "Done", "From drawer", "Old title", "№", "Goes to", "Done", "Into drawer", "New title", "№",
    "Where",
  ]
}

test "trips from guessed drawers keep their marks, and warn that the room is a guess" {
  made = refilled(["Абай 50", "Бюджет 50", "Дала 60", "Есеп 60"], depth: 100, trolley: 60)
  tab = open_paper(made, "Moving list")
  expect printed_trips(tab) == chain_trips.map(trip => trip[..1] + ["≈ {trip[1]}"] + trip[2..])
  expect tab.has_text(css("#room-on-a-guess"), "The room in the drawers rests on guesses")
}

test "the room is a guess even if the only guessed file stays" {
  tab = open_paper(refilled(["Абай 50"] + in_a_chain[1..], depth: 100, trolley: 60), "Moving list")
  expect printed_trips(tab) == chain_trips
  expect tab.count(css("#room-on-a-guess")) == 1 and tab.count(css("#left-on-a-guess")) == 1
}

test "a file goes behind one that's there already, and not behind its neighbor to come" {
  made = refilled(["Абай 10 1", "Вагон 70 1", "Хат 30 2", "Іле 20 2"], depth: 100, trolley: 70)
  tab = open_paper(made, "Moving list")
  expect summary(tab) == "Trolley: 70 mm. Trips: 3. No table is needed."
  expect printed_trips(tab).map(trip => trip[2..].join(" / ")) == [
    "1|Ile|4|Behind Abai (№ 1) / This trip finishes no drawer.",
    "2|Vagon|2|At the front / This trip finishes no drawer.",
    "1|Hat|3|Behind Abai (№ 1) / This trip finishes drawers 1 and 2.",
  ]
}

test "a ring of files is one trip if it fits, and otherwise one of them is set aside" {
  tab = open_paper(refilled(in_a_ring, depth: 100, trolley: 180), "Moving list")
  expect summary(tab) == "Trolley: 180 mm. Trips: 1. No table is needed."
  expect printed_trips(tab) == [
    [
      "Trip 1: 180 mm", "2|Вагон|2|Drawer 4", "3|Дала|3|Drawer 2", "4|Есеп|4|Drawer 3",
      "2|Dala|3|At the front", "3|Esep|4|At the front", "4|Vagon|2|At the front",
      "This trip finishes drawers 2, 3 and 4.",
    ],
  ]

  enter(tab, "The trolley holds", "60")
  expect summary(tab) == "Trolley: 60 mm. Trips: 4. Most on the table: 60 mm."
  expect printed_trips(tab).map(trip => trip[1..].join(" / ")) == [
    "4|Есеп|4|The table / The table|Esep|4|Set aside until trip 4 / This trip finishes no drawer.",
    "2|Вагон|2|Drawer 4 / 4|Vagon|2|At the front / This trip finishes drawer 4.",
    "3|Дала|3|Drawer 2 / 2|Dala|3|At the front / This trip finishes drawer 2.",
    "The table|Есеп|4|Drawer 3 / 3|Esep|4|At the front / This trip finishes drawer 3.",
  ]
}

test "two files change places in one trip, or are carried by hand by way of the table" {
  made = refilled(["Жер 60 1", "Иман 60 2", "Тараз 60 3", "Шу 60 4"], depth: 100, trolley: 120)
  tab = open_paper(made, "Moving list")
  expect summary(tab) == "Trolley: 120 mm. Trips: 2. No table is needed."
  expect printed_trips(tab).map(trip => trip[..3].join(" / ")) == [
    "Trip 1: 120 mm / 1|Жер|1|Drawer 2 / 2|Иман|2|Drawer 1",
    "Trip 2: 120 mm / 3|Тараз|3|Drawer 4 / 4|Шу|4|Drawer 3",
  ]

  enter(tab, "The trolley holds", "50")
  expect summary(tab) == "Trolley: 50 mm. Trips: 6. Most on the table: 60 mm."
  expect printed_trips(tab).map(trip => (trip.size, trip[1]))
    == List.filled(6, (5, "This file is thicker than the trolley, so carry it by hand."))
}

test "nothing goes into a drawer while it's overfull" {
  made = refilled(["Вагон 75 1", "Гүл 60 1", "Хат 10 2"], depth: 100, trolley: 80)
  tab = open_paper(made, "Moving list")
  expect printed_trips(tab).map(trip => trip[2..].join(" / ")) == [
    "2|Vagon|1|At the front / This trip finishes no drawer.",
    "1|Hat|3|Behind Gül (№ 2) / This trip finishes drawers 1 and 2.",
  ]
}

test "a finished drawer that the plan doesn't use is called empty" {
  tab = open_paper(refilled(["Абай 10 1", "Бюджет 10 7"], depth: 100, trolley: 50), "Moving list")
  expect printed_trips(tab) == [
    [
      "Trip 1: 10 mm",
      "7|Бюджет|2|Drawer 1",
      "1|Biudjet|2|Behind Abai (№ 1)",
      "This trip finishes drawer 1. Drawer 7 is empty.",
    ],
  ]
}

test "a trip names every drawer that it empties, and a file that keeps its drawer" {
  made = refilled(
    ["Абай 5 2", "Бюджет 5 3", "Вагон 5 1", "Дала 5 1", "Есеп 5 1"],
    depth: 100,
    trolley: 50,
  )
  tab = open_paper(made, "Moving list")
  expect printed_trips(tab) == [
    [
      "Trip 1: 15 mm",
      "1|Вагон|3|The same drawer",
      "2|Абай|1|Drawer 1",
      "3|Бюджет|2|Drawer 1",
      "1|Abai|1|At the front",
      "1|Biudjet|2|Behind Abai (№ 1)",
      "1|Vagon|3|Behind Esep (№ 5)",
      "This trip finishes drawer 1. Drawers 2 and 3 are empty.",
    ],
  ]
}

test "there are no trips if nothing moves" {
  tab = open_paper(refilled(["Абай 10 1", "Бюджет 10 1"], depth: 100, trolley: 50), "Moving list")
  expect summary(tab) == "Trolley: 50 mm. Trips: 0. No table is needed."
  expect tab.is_visible("Every file is already where it belongs, so only the labels change.")
}

test "clearing the trolley gives the list with no trips, and Undo brings them back" {
  tab = open_paper(refilled(in_a_chain, depth: 100, trolley: 60), "Moving list")
  enter(tab, "The trolley holds", "")
  expect tab.texts(css(".paper h3")) == ["First take out", "Then put in"] and summary(tab) == ""
  tab.click("Undo")
  expect printed_trips(tab) == chain_trips
}
