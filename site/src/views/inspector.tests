import test_tabs { BrowserTab, css }
import ../helpers {
  enter, loads, open_small, open_with, picked, plates, refilled, retype_order, small_archive,
  tabs_of, type_in_cell,
}
import ../rules/archive { Divider, Kind }
import ../rules/examples { archive_of }

with test_tabs

test "a picked file says where it's from and where it goes" {
  tab = open_small()
  tab.click(css(".spine", text: "Zaisan"))
  expect picked(tab) == [
    "Zaisan",
    "Was Зайсан · № 7 · 45 mm",
    "Moves from drawer 2 to cabinet 2, drawer 3, behind Z.",
  ]
  expect tab.is_disabled("Put a divider in front")
  tab.click(css(".spine", text: "Aqtau"))
  expect picked(tab)[2] == "Stays in cabinet 1, drawer 1, behind Aq."
  tab.click("Close")
  expect picked(tab) == []
}

test "the arrow keys move a drawer's divider, pin it, and stop when the drawer is full" {
  tab = open_small()
  tab.press_in("Divider E", "left")
  expect plates(tab) == ["A – Aqs", "Aqt – H", "J – Z"]
  expect loads(tab) == ["50 of 100 mm", "100 of 100 mm", "80 of 100 mm"]
  expect tab.texts(css(".load.tight")) == ["100 of 100 mm"]
  expect tab.is_focused("Divider Aqt, pinned")
  tab.press("left")
  expect tab.is_visible("Drawer 2 would hold 120 mm, and has room for 100.")
  expect plates(tab) == ["A – Aqs", "Aqt – H", "J – Z"]
}

test "a break that's put between namesakes names them" {
  tab = open_small()
  tab.click("Divider E")
  tab.click("Move one file later")
  expect plates(tab) == ["A – “Eltai” (Елтай, № 6)", "“Eltai” (Эльтай, № 3) – H", "J – Z"]
}

test "dividers are added, pinned and taken out" {
  tab = open_small()
  tab.click(css(".spine", text: "Aqtau"))
  tab.click("Put a divider in front")
  expect tabs_of(tab) == ["A", "Aq", "Aqt", "E", "H", "J", "Z"]
  expect picked(tab)[..2] == ["Divider Aqt", "Inside drawer 1, in front of Aqtau."]
  tab.click("Unpin")
  expect picked(tab)[2] == "Not pinned, so a refill may move it."
  tab.click("Take out")
  expect tabs_of(tab) == ["A", "Aq", "E", "H", "J", "Z"] and picked(tab) == []
  tab.click(css(".spine", text: "Zaisan"))
  tab.click("Start a drawer here")
  expect plates(tab) == ["A", "E – H", "J", "Z"]
  tab.click("Divider E")
  tab.click("Take out")
  expect tab.is_visible("Drawer 1 would hold 150 mm, and has room for 100.")
}

test "the first divider stays where it is" {
  tab = open_small()
  tab.press_in("Divider A", "right")
  expect picked(tab)[2] == "The archive begins here, so this one can't be moved."
  expect tab.is_disabled("Undo") and tab.count(css(".inspector .buttons")) == 0
}

test "a file that's only guessed to stay says so" {
  tab = open_with(refilled(["Абай 100"], depth: 400))
  tab.click(css(".spine"))
  expect picked(tab)[2] == "Stays (a guess) in cabinet 1, drawer 1, behind A."
}

test "a pinned divider whose file has come to be first can be unpinned by itself" {
  tab = open_small()
  for divider in ["Divider E", "Divider J"] {
    tab.click(divider)
    tab.click("Pin")
  }

  tab.click("Alphabets")
  retype_order(tab, :new, "e a h j z")
  tab.click("Cabinets")
  tab.click("Divider E, pinned")
  expect tab.texts(css(".inspector .buttons button")) == ["Unpin"]
  tab.click("Unpin")
  expect tab.texts(css(".divider.pinned")) == ["J"]
}

test "every pin that's shown can be taken out" {
  var made = small_archive()
  made.dividers = made.files.map(file => {
    Divider {
      kind: if file.id % 2 == 0 { :drawer } else { :card },
      before: file.id,
      is_pinned: true,
    }
  })

  tab = open_with(made)
  for at in 0..8 {
    expect tab.count(css(".divider.pinned")) == 8 - at
    tab.click(css("#tab-{at}"))
    tab.click("Unpin")
  }

  expect tab.is_disabled("Unpin all")
}

// Pins cards in front of Бюджет and Вагон, and then thickens Абай until a drawer begins at Бюджет.
fn open_with_a_hidden_pin() -> BrowserTab {
  tab = open_with(archive_of(["Абай 40", "Бюджет 40", "Вагон 10"], depth: 100))
  for title in ["Biudjet", "Vagon"] {
    tab.click(css(".spine", text: title))
    tab.click("Put a divider in front")
  }

  tab.click("Files")
  type_in_cell(tab, test_tabs.in_row("Абай", css("td", text: "40")), "70")
  tab.press("enter")
  tab.click("Cabinets")
  tab
}

test "a pinned card shows on the drawer that comes to begin at its file, and is unpinned alone" {
  tab = open_with_a_hidden_pin()
  expect plates(tab) == ["A", "B – V"] and tab.count(css("#tab-1 svg")) == 1
  tab.click("Divider B, with a pinned card")
  expect picked(tab)[1..] == [
    "Begins drawer 2, in front of Biudjet.",
    "A refill may move the drawer's break.",
    "A card is pinned here too, and comes back when the break moves on.",
  ]

  tab.click("Unpin the card")
  expect plates(tab) == ["A", "B – V"] and tab.texts(css(".divider.pinned")) == ["V"]
  expect picked(tab)[2..] == ["Not pinned, so a refill may move it."]
  tab.click(css(".settings button", text: "Refill"))
  expect plates(tab) == ["A", "B – V"] and tab.is_visible("Refilled around 1 pin.")
}

test "a pinned card that's left alone comes back when the drawer's break moves on" {
  tab = open_with_a_hidden_pin()
  enter(tab, "Drawer depth", "120")
  expect plates(tab) == ["A – V"] and tab.is_visible("Divider B, pinned")
}

// Each file in turn has each mix of pins. Some are first in the archive, and some come where the
// drawer before is full, so a drawer begins there with no divider saved.
test "every pin that's saved shows on a tab, and is taken out by itself" {
  set_time_limit(120s)
  (turn, is_card_first) = (each(0..4), each(false, true))
  mixes: List<List<Kind>> = [[], [:card], [:drawer], [:card, :drawer]]
  var made = archive_of(["А 40", "Б 70", "Д 10", "Е 10", "Ф 95"], depth: 100)
  made.dividers = made.files.flat_map(file => {
    mixes[(file.id + turn) % 4].map(kind => Divider { kind, before: file.id, is_pinned: true })
  })

  tab = open_with(made)
  var pins = copy made.dividers
  for pin in if is_card_first { copy made.dividers } else { made.dividers.reversed() } {
    for file in made.files {
      expect tab.count(css("#tab-{file.id - 1} svg")) == pins.count(it => it.before == file.id)
    }

    tab.click(css("#tab-{pin.before - 1}"))
    is_hidden = pin.kind == :card and picked(tab)[1].starts_with("Begins drawer")
    tab.click(if is_hidden { "Unpin the card" } else { "Unpin" })
    pins.retain(other => other != pin)
  }

  expect tab.count(css(".tab svg")) == 0 and tab.is_disabled("Unpin all")
}
