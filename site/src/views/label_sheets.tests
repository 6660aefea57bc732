import test_tabs { BrowserTab, css }
import ../helpers { enter, in_a_chain, in_a_ring, open_paper, open_small, refilled }

with test_tabs

fn cut_outs(tab: BrowserTab, list: Str, lines: Int) -> List<Text> {
  tab.texts(css("#{list} li > *")).chunks(lines).map(label => label.join("|"))
}

test "there's a label for each cabinet, drawer and divider" {
  tab = open_small("Print")
  expect cut_outs(tab, "cabinet-labels", 3)
    == ["Cabinet 1|A – H|Drawers 1 to 2", "Cabinet 2|J – Z|Drawer 3"]
  expect cut_outs(tab, "drawer-labels", 3)
    == ["Drawer 1|A|Cabinet 1", "Drawer 2|E – H|Cabinet 1", "Drawer 3|J – Z|Cabinet 2"]
  expect cut_outs(tab, "divider-labels", 2) == [
    "A|Drawer 1, before № 2", "Aq|Drawer 1, before № 8", "E|Drawer 2, before № 6",
    "H|Drawer 2, before № 1", "J|Drawer 3, before № 4", "Z|Drawer 3, before № 7",
  ]
}

test "folder labels are in today's order, and tell namesakes apart" {
  tab = open_small("Print")
  tab.click("Folder labels")
  expect cut_outs(tab, "folder-labels", 2)[3..] == [
    "Eltai|Елтай · № 6 · drawer 2", "Jem|Жем · № 4 · drawer 3", "Zaisan|Зайсан · № 7 · drawer 3",
    "Hromtau|Хромтау · № 1 · drawer 2", "Eltai|Эльтай · № 3 · drawer 2",
  ]
}

test "with a trolley, folder labels go by trip, and those of files that stay come last" {
  tab = open_paper(refilled(in_a_chain, depth: 100, trolley: 60), "Folder labels")
  expect cut_outs(tab, "folder-labels", 2) == [
    "Esep|Есеп · № 4 · drawer 4 · trip 1",
    "Dala|Дала · № 3 · drawer 3 · trip 2",
    "Biudjet|Бюджет · № 2 · drawer 2 · trip 3",
    "Abai|Абай · № 1 · drawer 1",
  ]

  expect tab.is_visible("One for each file, in the order that the trips take them out.")
  enter(tab, "The trolley holds", "")
  expect tab.texts(css("#folder-labels strong")) == ["Abai", "Biudjet", "Dala", "Esep"]
  expect tab.is_visible("One for each file, in the order that they stand in today.")
}

test "a file that's set aside has one folder label, with the trip that first takes it out" {
  tab = open_paper(refilled(in_a_ring, depth: 100, trolley: 60), "Folder labels")
  expect tab.texts(css("#folder-labels small")) == [
    "Есеп · № 4 · drawer 3 · trip 1", "Вагон · № 2 · drawer 4 · trip 2",
    "Дала · № 3 · drawer 2 · trip 3", "Абай · № 1 · drawer 1",
  ]
}
