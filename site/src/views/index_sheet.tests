import test_tabs { css, open_tab }
import ../helpers { enter, in_a_chain, in_a_ring, open_paper, refilled, rows, small_archive }
import ../rules/archive { Trolley }
import ../rules/examples { archive_of }

with test_tabs

test "the index has every file, in the old order" {
  tab = open_paper(small_archive(), "Index")
  expect tab.has_text(
    css("#new-order"),
    "this order: A a, Ä ä, B b, D d, E e, F f, G g, Ğ ğ, H h, I ı, İ i, J j",
  )
  expect rows(tab, "#index", 6) == [
    "Абай|Abai|2|1|1|A", "Ақсу|Aqsu|8|1|1|Aq", "Ақтау|Aqtau|5|1|1|Aq", "Елтай|Eltai|6|1|2|E",
    "Жем|Jem|4|2|3|J", "Зайсан|Zaisan|7|2|3|Z", "Хромтау|Hromtau|1|1|2|H", "Эльтай|Eltai|3|1|2|E",
  ]
}

test "a printed index has the rows that aren't on the screen too" {
  tab = open_tab("/")
  tab.click("Print")
  tab.click("Index")
  tab.set_printing(true)
  expect rows(tab, "#index", 6).size == 137
}

test "a divider's long words aren't broken in the printed index" {
  var made =
    archive_of(List.filled_by(2, n => "Алқа_отырыстарының_хаттамалары,_{n} 100"), depth: 100)
  made.trolley = each(none, some(Trolley(100)))
  tab = open_paper(made, "Index")
  tab.resize(690, 900)
  tab.set_printing(true)
  expect rows(tab, "#index", 6)[1].ends_with("|Alqa otyrystarynyñ hattamalary, 1")
  box = tab.bounding_box(css("#index table"))
  expect box.x >= 0.0 and box.x + box.width <= 690.0

  // The first row's divider is just A, and the second's has only the words of its own title.
  cells = tab.bounding_boxes(css("#index td:nth-child(6)"))
  expect cells[1].height < cells[0].height + 2.0
}

test "the index gives each file's trip, and none if it stays" {
  tab = open_paper(refilled(in_a_chain, depth: 100, trolley: 60), "Index")
  expect tab.texts(css("#index td:nth-child(1)")) == ["Абай", "Бюджет", "Дала", "Есеп"]
  expect tab.texts(css("#index td:nth-child(7)")) == ["", "3", "2", "1"]
  expect tab.texts(css("#index th"))[5..] == ["Divider", "Trip"]
  enter(tab, "The trolley holds", "")
  expect tab.texts(css("#index th"))[5..] == ["Divider"]
}

test "the index gives both trips of a file that's set aside" {
  tab = open_paper(refilled(in_a_ring, depth: 100, trolley: 60), "Index")
  expect tab.texts(css("#index td:nth-child(7)")) == ["", "2", "3", "1 and 4"]
}
