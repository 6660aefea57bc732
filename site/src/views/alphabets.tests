import test_tabs { BrowserTab, css, role }
import ../helpers { open_small, open_with, refilled, retype_order, rows, type_in_cell }

with test_tabs

fn new_order(tab: BrowserTab) -> Text {
  tab.click("Cabinets")
  titles = tab.texts(css(".spine")).join(" ")
  tab.click("Alphabets")
  titles
}

fn add_spelling(tab: BrowserTab, before: Str, after: Str) {
  tab.type("Old letters", before)
  tab.type("New letters", after)
  tab.click("Add spelling")
}

test "another ready-made alphabet respells the files" {
  tab = open_small("Alphabets")
  tab.click("2018, with acutes: á ǵ sh")
  expect tab.texts(css(".presets [aria-pressed=true]")) == ["2018, with acutes: á ǵ sh"]
  expect new_order(tab) == "Abaı Aqsý Aqtaý Eltaı Eltaı Hromtaý Jem Zaısan"
}

test "the clerk's own tables aren't replaced without asking" {
  tab = open_small("Alphabets")
  add_spelling(tab, "ль", "lh")
  expect tab.count(css(".presets [aria-pressed=true]")) == 0
  tab.click("2021, with umlauts: ä ğ ş")
  tab.click("Cancel")
  expect rows(tab, "#spellings", 3)[0] == "ль|lh|Эльтай → Elhtai"
  expect new_order(tab) == "Abai Aqsu Aqtau Elhtai Eltai Hromtau Jem Zaisan"
}

test "a spelling is changed in place, but can't be given twice" {
  tab = open_small("Alphabets")
  type_in_cell(tab, css("#spellings td", text: "j"), "zh")
  tab.press("enter")
  expect new_order(tab) == "Abai Aqsu Aqtau Eltai Eltai Hromtau Zaisan Zhem"
  add_spelling(tab, "Ж", "j")
  expect tab.is_visible("“ж” has a spelling already.") and tab.value("Old letters") == "Ж"
}

test "a letter with no spelling is filed last and pointed out, until it's given a place" {
  tab = open_small("Alphabets")
  tab.click("Remove the spelling of а")
  expect new_order(tab) == "Eltаi Eltаi Hromtаu Jem Zаisаn Аbаi Аqsu Аqtаu"
  tab.click("Add а (7 titles)")
  expect tab.count(css(".lacking")) == 0
  expect tab.texts(css("#letters-new .letter")).last() == "А а"
}

test "a letter is dragged to another place in the order" {
  tab = open_small("Alphabets")
  tab.drag(css("#letters-new .letter", text: "E e"), css("#letters-new .letter", text: "A a"))
  expect new_order(tab) == "Eltai Eltai Abai Aqsu Aqtau Hromtau Jem Zaisan"
}

test "the order is retyped, and a mistake in it changes nothing" {
  tab = open_small("Alphabets")
  retype_order(tab, :new, "z j z")
  expect tab.texts(role(:alert))
    == ["“z” is there twice. Give each letter once, in its small form."]
  tab.click("Cancel")
  expect tab.is_disabled("Undo")
  retype_order(tab, :new, "z j h e a t s q b")
  expect new_order(tab) == "Zaisan Jem Hromtau Eltai Eltai Aqtau Aqsu Abai"
}

test "the printed labels and the index follow the clerk's own spelling and order" {
  tab = open_small("Alphabets")
  add_spelling(tab, "же", "zhe")
  retype_order(tab, :new, "zh z h e a t s q b")
  tab.click("Print")
  expect tab.texts(css("#cabinet-labels strong")) == ["Zh – E", "A"]
  expect tab.texts(css("#drawer-labels strong")) == ["Zh – Z", "H – E", "A"]
  tab.click("Index")
  expect rows(tab, "#index", 6)[4..6] == ["Жем|Zhem|4|1|1|Zh", "Зайсан|Zaisan|7|1|1|Z"]
}

test "a dash that's typed for a range of letters is refused, since labels have a use for it" {
  tab = open_small("Alphabets")
  retype_order(tab, :new, "a – z")
  expect tab.texts(role(:alert))
    == ["The mark – has its own meaning on labels, so it can't be in a letter."]
}

test "the old order is that of the index, and decides between namesakes" {
  tab = open_small("Alphabets")
  retype_order(tab, :old, "э х з ж е а б қ с т")
  tab.click("Print")
  tab.click("Index")
  expect tab.texts(css("#index td:first-child"))[..3] == ["Эльтай", "Хромтау", "Зайсан"]
  tab.click("Moving list")
  expect rows(tab, "#put-in", 5)[0] == "☐|2|Eltai|3|At the front"
}

test "a spelling that's being changed doesn't replace the row that has moved into its place" {
  (tab, other) = (open_small("Alphabets"), test_tabs.open_tab("/"))
  other.click("Alphabets")
  type_in_cell(tab, css("#spellings td", text: "ё"), "йо")
  other.click("Remove the spelling of ә")
  tab.press("enter")
  expect tab.texts(css("#spellings td:first-child"))[7..10] == ["йо", "ж", "з"]
}

type Meanwhile = earlier_removed | added | other_cell_changed | itself_removed

test "a change to a spelling's cell leaves all the others as they are by then" {
  set_time_limit(120s)
  (tab, other) = (open_small("Alphabets"), test_tabs.open_tab("/"))
  other.click("Alphabets")
  type_in_cell(tab, css("#spellings td", text: "ё"), "йо")
  match each(Meanwhile.all) {
    :earlier_removed => other.click("Remove the spelling of ә")
    :added => add_spelling(other, "ль", "lh")
    :itself_removed => other.click("Remove the spelling of ё")
    :other_cell_changed => {
      type_in_cell(other, css("#spellings td", text: "io"), "yo")
      other.press("enter")
    }
  }

  cells = css("#spellings td:nth-child(-n + 2)")
  wanted = other.texts(cells).map(cell => if cell == "ё" { "йо" } else { copy cell })
  tab.press("enter")
  expect other.texts(cells) == wanted
}

test "a spelling's capitals are on the screen, the folder labels and the index" {
  made = refilled(["Нұр-Сұлтан_қаласы 10", "ҚазМұнайГаз_АҚ 10", "Нью-Йорк 10"], depth: 400)
  tab = open_with(made, "Alphabets")
  add_spelling(tab, "Нұр-Сұлтан", "Nur-Sultan")
  add_spelling(tab, "ҚазМұнайГаз", "KazMunayGas")
  add_spelling(tab, "Нью-Йорк", "New York")
  expect new_order(tab) == "KazMunayGas AQ New York Nur-Sultan qalasy"
  in_old_order: List<Text> = ["KazMunayGas AQ", "Nur-Sultan qalasy", "New York"]
  tab.click("Print")
  tab.click("Folder labels")
  expect tab.texts(css("#folder-labels strong")) == in_old_order
  tab.click("Index")
  expect tab.texts(css("#index td:nth-child(2)")) == in_old_order
}
