import test_tabs { BrowserTab, css }
import unicode
import ../helpers { open_with, plates, refilled, rows, spines, tabs_of }
import ../rules/archive { Archive }
import ../rules/examples { lines_of }

with test_tabs

test "a title's dash is a space on labels, and stays on its folder and in the index" {
  made = refilled(
    ["Астана_–_Алматы_жолы 300", "Астана_–_Павлодар_жолы 300", "Балқаш 200", "Есіл 100"],
    depth: 400,
  )
  tab = open_with(made)
  labels: List<Text> = ["A – Astana A", "Astana P", "B – E"]
  expect plates(tab) == labels and tab.texts(css("#new-drawers b")) == labels
  expect tabs_of(tab) == ["A", "Astana P", "B", "E"]
  expect tab.texts(css("[role=treeitem]"))[2] == "Drawer 2 Astana P"
  expect spines(tab, 2) == ["Astana – Pavlodar joly"]
  tab.click("Print")
  expect tab.texts(css("#drawer-labels strong")) == labels
  tab.click("Index")
  expect rows(tab, "#index", 6)[1] == "Астана – Павлодар жолы|Astana – Pavlodar joly|2|1|2|Astana P"
}

test "a hyphen or a dash between numbers is a space on labels" {
  made = refilled(["Бағдарлама_2020-2024 300", "Бағдарлама_2020—2025 300", "Есіл 300"], depth: 400)
  tab = open_with(made)
  expect plates(tab) == ["B – Bağdarlama 2020 2024", "Bağdarlama 2020 2025", "E"]
}

test "a minus sign or a rare hyphen between numbers is a space on labels" {
  made = refilled(
    ["Есеп_2019\u{2212}2020 60", "Есеп_2019\u{2010}2021 60", "Есеп_2019-2022 60"],
    depth: 100,
  )
  tab = open_with(made)
  expect tab.texts(css(".spine"))
    == ["Esep 2019\u{2212}2020", "Esep 2019\u{2010}2021", "Esep 2019-2022"]
  expect plates(tab) == ["E – Esep 2019 2020", "Esep 2019 2021", "Esep 2019 2022"]
}

test "a title's quotation marks are left off labels, and stay on its folder's label" {
  made = refilled(["“Қазақтелеком”_АҚ 300", "«Қазпошта»_АҚ 300", `"Самұрық"_қоры 300`], depth: 400)
  tab = open_with(made)
  expect plates(tab) == ["Q – Qaza", "Qazp", "S"]
  expect tab.texts(css(".cabinet h3")) == ["Cabinet 1 Q – S"]
  expect tab.texts(css("#old-drawers b")) == ["Қ", "Қ", "С"]
  tab.click("Print")
  tab.click("Folder labels")
  expect tab.texts(css("#folder-labels strong"))[1] == "«Qazpoşta» AQ"
}

test "an exact title has just the label's own quotation marks" {
  tab = open_with(refilled(["«Абай» 300", "Абай_–_Семей_жолы 300", "Есіл 300"], depth: 400))
  expect plates(tab) == ["A – “Abai”", "Abai S", "E"]
}

test "apostrophes stay on labels" {
  made = refilled(["Әл-Фараби 300", "Әл-Хорезми 300", "Есіл 300"], depth: 400, preset: :apostrophes)
  tab = open_with(made)
  expect plates(tab) == ["A' – A'l F", "A'l H", "E"]
}

test "a label or a tab has the whole of a business number" {
  made = refilled(["БСН_990140000123 60", "БСН_990140000124 60", "БСН_990140001000 60"], depth: 100)
  tab = open_with(made)
  expect plates(tab) == ["B – BSN 990140000123", "BSN 990140000124", "BSN 990140001000"]
  expect tabs_of(tab) == ["B", "BSN 990140000124", "BSN 990140001000"]
}

// No front is taller than one with a short label, nothing spills out, and the trays keep one scale.
fn expect_neat_fronts(tab: BrowserTab) {
  usual = test_tabs.open_tab("/", browser: "other").bounding_box(css("#drawer-0 .front")).height
  expect tab.bounding_boxes(css(".front")).filter(front => front.height > usual) == []
  expect not tab.overflows_horizontally(css("html, .front, .plate"))
  expect Set.of(tab.bounding_boxes(css(".tray")).map(tray => tray.width.to_fixed(0))).size == 1
}

test "a long label fits on the front of its drawer" {
  minutes = "Алқа_отырыстарының_хаттамалары,_2000_ж.,"
  made = refilled(
    ["Алматы_облысы 300", "Алматы_–_Павлодар_жолы 150", "{minutes}_2 150", "{minutes}_3 300"],
    depth: 400,
  )
  tab = open_with(made)
  expect plates(tab)[1] == "Almaty P – Alqa otyrystarynyñ hattamalary, 2000 j., 2"
  expect_neat_fronts(tab)
  expect tab.count(css(".front .plate")) == 3
}

// Each title is the start of the next, and fills a drawer. So the labels come in every length.
fn every_length(title: Str, step: Int) -> Archive {
  titles =
    List.filled_by(title.char_count() / step, n => Text(title.first_chars((n + 1) * step).trim()))
  refilled(lines_of(titles, 300), depth: 400)
}

test "labels of any length fit, in any window" {
  set_time_limit(120s)
  title = "Су ресурстары комитетінің облыстық басқармаларымен хат алмасу, 2000 ж."
  made = match each(0..4) {
    0 => every_length(title, 1)
    1 => every_length(unicode.upper(title), 2)
    2 => every_length("Мм ".repeat(66), 6)
    else => every_length("М".repeat(200), 10)
  }

  tab = open_with(made)
  expect_neat_fronts(tab)
  tab.resize(720, 800)
  expect not tab.overflows_horizontally(css("html, .front, .plate"))
  tab.resize(360, 700)
  expect not tab.overflows_horizontally(css("html, .front, .plate"))
}

// An M is about 0.8 times as wide as a line is high, so a word of them on two lines has half that.
fn broken_words(tab: BrowserTab, labels: Str) -> List<Text> {
  (ends, boxes) = (tab.texts(css("{labels} span")), tab.bounding_boxes(css("{labels} span")))
  var broken = List<Text>()
  for at, end in ends {
    letters = end.char_list().count(char => char == 'M')
    if boxes[at].width / boxes[at].height < 0.6 * F64(letters) { broken.push(end) }
  }

  broken
}

test "a long word isn't broken on a drawer's front, or on paper" {
  tab = open_with(every_length("М".repeat(20), 1))
  expect broken_words(tab, ".plate") == []
  tab.resize(360, 700)
  expect broken_words(tab, ".plate") == []
  sheet = open_with(every_length("М".repeat(12), 1), "Print")
  expect broken_words(sheet, ".cut-outs") == []
}
