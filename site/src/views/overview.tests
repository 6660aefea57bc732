import test_tabs { css, open_tab }
import ../helpers { open_small, open_with, picked, spines }
import ../rules/examples { archive_of }

with test_tabs

test "the headline counts the files that change drawers, and names two that part" {
  tab = open_small()
  expect tab.texts(css(".story > h2, .story > p")) == [
    "4 of 8 files change drawers",
    "The new order takes 3 drawers in 2 cabinets, where today's takes 3.",
    "Елтай and Жем are neighbors today, and will be 1 drawer apart.",
  ]
  tab.click(css("#parting button", text: "Жем"))
  expect picked(tab)[0] == "Jem"
}

test "a file that only changes places in its drawer isn't counted" {
  tab = open_with(archive_of(["В 5", "Д 5"], depth: 100))
  expect tab.texts(css(".story h2")) == ["0 of 2 files change drawers"]
    and tab.count(css(".note")) == 0
}

test "the sample needs another drawer, and has neighbors that end up cabinets apart" {
  tab = open_tab("/")
  expect tab.texts(css("#needs"))
    == ["The new order takes 11 drawers in 3 cabinets, where today's takes 10."]
  expect tab.texts(css("#parting"))
    == ["Бюджет 2025 and Вагон паркі are neighbors today, and will be 2 cabinets apart."]
}

test "namesakes are listed, and each can be picked" {
  tab = open_small()
  tab.click(css("summary"))
  expect tab.texts(css("#namesakes li")) == ["Eltai: Елтай, Эльтай"]
  tab.click(css("#namesakes button", text: "Эльтай"))
  expect picked(tab)[1] == "Was Эльтай · № 3 · 15 mm"
}

test "letters that the new alphabet lacks are pointed out" {
  tab = open_with(archive_of(["Wax 5"], depth: 100))
  expect tab.has_text(css("#lacking"), "The new alphabet has no place for w, x,")
  tab.click("Mend the tables")
  expect tab.is_visible("Add w (1 title)")
}

test "empty cabinets say what to do" {
  tab = open_with(archive_of([]))
  tab.click("Add files")
  expect tab.is_visible("0 files on record")
}

test "another alphabet can be tried without leaving the cabinets" {
  tab = open_small()
  tab.click("2017, with apostrophes: a' g' s'")
  expect spines(tab, 1) == ["Abai'", "Aqsy'", "Aqtay'"]
}
