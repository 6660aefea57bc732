// Shortened labels, wherever the page and its papers show them.
import test_tabs { BrowserTab, css }
import ../helpers { open_with, plates, refilled, rows, spines, tabs_of }
import ../rules/examples { lines_of }

with test_tabs

// Two of these fill a drawer of 100 mm.
fn in_pairs(titles: [Text]) -> List<Text> { lines_of(titles, 40) }

fn years(name: Str, count: Size) -> List<Text> { List.filled_by(count, n => "{name}, {2001 + n}") }

fn in_outline(tab: BrowserTab, kind: Str) -> List<Text> {
  tab.texts(css("[role=treeitem]")).filter(row => row.starts_with(kind))
}

fn numbered(kind: Str, labels: [Text]) -> List<Text> {
  List.filled_by(labels.size, at => "{kind} {at + 1} {labels[at]}")
}

// The fronts, the outline, the chart and the paper all have these labels.
fn expect_drawers(tab: BrowserTab, labels: List<Text>) {
  expect plates(tab) == labels
  expect in_outline(tab, "Drawer") == numbered("Drawer", labels)
  expect tab.texts(css("#new-drawers b")) == labels
  tab.click("Print")
  expect tab.texts(css("#drawer-labels strong")) == labels
}

test "a drawer's label says a series' name once" {
  tab = open_with(refilled(in_pairs(years("Жылдық есеп", 6)), depth: 100))
  expect_drawers(tab, [
    "J – Jyldyq esep, 2002",
    "Jyldyq esep, 2003 – 2004",
    "Jyldyq esep, 2005 – 2006",
  ])
}

test "tabs, folder labels and the index have a series' name in full" {
  tab = open_with(refilled(in_pairs(years("Жылдық есеп", 6)), depth: 100))
  tabs: List<Text> = ["J", "Jyldyq esep, 2003", "Jyldyq esep, 2005"]
  expect tabs_of(tab) == tabs and spines(tab, 2) == ["Jyldyq esep, 2003", "Jyldyq esep, 2004"]
  tab.click("Print")
  expect tab.texts(css("#divider-labels strong")) == tabs
  tab.click("Folder labels")
  expect tab.texts(css("#folder-labels strong")) == years("Jyldyq esep", 6)
  tab.click("Index")
  expect rows(tab, "#index", 6)[3] == "Жылдық есеп, 2004|Jyldyq esep, 2004|4|1|2|Jyldyq esep, 2003"
}

test "a cabinet's label says a series' name once" {
  tab = open_with(refilled(in_pairs(years("Жылдық есеп", 8)), depth: 100, drawers_per_cabinet: 2))
  labels: List<Text> = ["J – Jyldyq esep, 2004", "Jyldyq esep, 2005 – 2008"]
  expect tab.texts(css(".cabinet h3")) == numbered("Cabinet", labels)
  expect in_outline(tab, "Cabinet") == numbered("Cabinet", labels)
  tab.click("Print")
  expect tab.texts(css("#cabinet-labels strong")) == labels
}

test "a shortened label has the whole of a number" {
  made = refilled(in_pairs(["Іс 7", "Іс 8", "Іс 9", "Іс 10", "Іс 101", "Іс 102"]), depth: 100)
  tab = open_with(made)
  expect_drawers(tab, ["I – Is 8", "Is 9 – 10", "Is 101 – 102"])
}

test "a label is shortened though its ends differ in capitals and punctuation" {
  var titles = years("Штат кестесі", 6)
  titles[3] = "ШТАТ КЕСТЕСІ 2004"
  tab = open_with(refilled(in_pairs(titles), depth: 100))
  expect plates(tab)[1] == "Ştat kestesı, 2003 – 2004"
}

test "a label never leaves out part of a word" {
  made = refilled(in_pairs(["Абай", "Ақжар", "Ақкөл", "Ақсай", "Ақсу", "Бюджет"]), depth: 100)
  tab = open_with(made)
  expect_drawers(tab, ["A – Aqj", "Aqk – Aqsa", "Aqsu – B"])
}

test "ends in quotation marks are written in full" {
  tab = open_with(refilled(in_pairs(List.filled(6, "Есеп")), depth: 100))
  expect plates(tab)[1] == "“Esep” (Есеп, № 3) – “Esep” (Есеп, № 4)"
}

test "a label follows a new divider, and Undo" {
  tab = open_with(refilled(in_pairs(years("Жылдық есеп", 6)), depth: 100))
  tab.click(css(".spine", text: "Jyldyq esep, 2004"))
  tab.click("Start a drawer here")
  expect plates(tab)[1..] == ["Jyldyq esep, 2003", "Jyldyq esep, 2004", "Jyldyq esep, 2005 – 2006"]
  tab.click("Undo")
  expect plates(tab)[1] == "Jyldyq esep, 2003 – 2004"
}

test "a label that would be misread if it were shortened is in full everywhere" {
  made = refilled(
    in_pairs(["Астана 1", "Астана 2", "Астана А", "Астана П", "Астана Р", "Бюджет"]),
    depth: 100,
  )
  tab = open_with(made)
  expect_drawers(tab, ["A – Astana 2", "Astana A – Astana P", "Astana R – B"])
}
