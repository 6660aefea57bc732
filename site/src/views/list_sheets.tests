import test_tabs { BrowserTab, css, open_tab }
import ../helpers { open_with, rows, small_archive }
import ../rules/archive { Archive }
import ../rules/examples { archive_of }

with test_tabs

fn open_paper(archive: Archive, title: Str) -> BrowserTab {
  tab = open_with(archive)
  tab.click("Print")
  tab.click(title)
  tab
}

test "the moving list has just the files that must be lifted, and where each goes" {
  tab = open_paper(small_archive(), "Moving list")
  expect tab.has_text(css(".paper"), "Files to lift out: 4. Files that stay where they are: 4.")
  expect rows(tab, "#take-out", 5) == [
    "☐|2|Жем|4|Drawer 3",
    "☐|2|Зайсан|7|Drawer 3",
    "☐|3|Хромтау|1|Drawer 2",
    "☐|3|Эльтай|3|Drawer 2",
  ]
  expect rows(tab, "#put-in", 5) == [
    "☐|2|Eltai|3|Behind Eltai (№ 6)", "☐|2|Hromtau|1|Behind Eltai (№ 3)",
    "☐|3|Jem|4|At the front", "☐|3|Zaisan|7|Behind Jem (№ 4)",
  ]
}

test "a file that only changes places in its drawer is listed, and a guess is marked" {
  tab = open_paper(archive_of(["В 5", "Д 5", "Е 5"]), "Moving list")
  expect rows(tab, "#take-out", 5) == ["☐|≈ 1|В|1|The same drawer"]
  expect rows(tab, "#put-in", 5) == ["☐|1|V|1|Behind E (№ 3)"]
  expect tab.has_text(css(".paper"), "A drawer marked ≈ is a guess")
}

test "the list says so if nothing moves" {
  tab = open_paper(archive_of(["А 5", "Б 5"]), "Moving list")
  expect tab.is_visible("Every file is already where it belongs, so only the labels change.")
}

test "the index has every file, in the old order" {
  tab = open_paper(small_archive(), "Index")
  expect tab.has_text(
    css("#new-order"),
    "this order: A a, Ä ä, B b, D d, E e, F f, G g, Ğ ğ, H h, I ı, İ i, J j",
  )
  expect rows(tab, "#index", 6) == [
    "Абай|Abai|2|1|1|A", "Ақсу|Aqsu|8|1|1|Aq", "Ақтау|Aqtau|5|1|1|Aq", "Елтай|Eltai|6|1|2|E",
    "Жем|Jem|4|2|3|J", "Зайсан|Zaisan|7|2|3|Z", "Хромтау|Hromtau|1|1|2|H", "Эльтай|Eltai|3|1|2|E",
  ]
}

test "a printed index has the rows that aren't on the screen too" {
  tab = open_tab("/")
  tab.click("Print")
  tab.click("Index")
  tab.set_printing(true)
  expect rows(tab, "#index", 6).size == 137
}

test "the list doesn't state as a fact that nothing moves, if that's a guess" {
  tab = open_paper(archive_of(["А 5", "Б 5"]), "Moving list")
  expect tab.texts(css("#left-on-a-guess")) == [
    "2 files are left off this list on a guess from the old order. To be sure, enter the drawers that are marked ≈ on the Files screen.",
  ]
}

// Д and Е stay, В goes behind them, and Ж goes to a drawer of its own.
test "each guess is marked or counted on the list, and nothing else is" {
  set_time_limit(120s)
  titles = each("В 5, Д 5, Е 5, Ж 100", "Д 5, Е 5").split_text(", ").list()
  by_turns = [each(false, true), each(false, true)]
  entered = List.filled_by(titles.size, at => by_turns[at % 2])
  lines = List.filled_by(titles.size, at => "{titles[at]}{if entered[at] { " 1" } else { "" }}")
  tab = open_paper(archive_of(lines), "Moving list")
  marked = tab.texts(css("#take-out td")).count(cell => cell.starts_with("≈"))
  counted = tab.texts(css("#left-on-a-guess")).sum(note => note.cut(' ').0.to_int() else -1)
  expect marked + counted == entered.count(is_entered => not is_entered)
}

test "a divider's long words aren't broken in the printed index" {
  var made = archive_of(List.filled_by(2, n => "Алқа_отырыстарының_хаттамалары,_{n} 100"))
  tab = open_paper(made, "Index")
  tab.resize(690, 900)
  tab.set_printing(true)
  expect rows(tab, "#index", 6)[1].ends_with("|Alqa otyrystarynyñ hattamalary, 1")

  // The first row's divider is just A, and the second's has only the words of its own title.
  cells = tab.bounding_boxes(css("#index td:nth-child(6)"))
  expect cells[1].height < cells[0].height + 2.0
}
