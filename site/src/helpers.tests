// What the page tests share. A test makes its archive with `refilled`, or with `archive_of` if it's
// to have no dividers and no room for growth, and gives the drawers' depth either way.
import json
import test_tabs { BrowserTab, css, in_row, open_blank_tab, role }
import ./rules/alphabet { Age }
import ./rules/archive { Archive, Depth, DrawerCount, Trolley }
import ./rules/examples { archive_of }
import ./rules/presets { Preset }
import ./rules/refilling

// Files such as "Абай 30 1", with the dividers that a refill gives them at 20% for growth.
pub fn refilled(
  lines: [Text],
  depth: Depth,
  preset: Preset = :umlauts,
  drawers_per_cabinet: DrawerCount = 4,
  trolley: Trolley? = none,
) -> Archive {
  var made = archive_of(lines, depth: depth, growth: 20)
  made.use_preset(preset)
  made.filling.drawers_per_cabinet = drawers_per_cabinet
  made.trolley = trolley
  refilling.refill(edit made)
  made
}

// Eight files in drawers of 100 mm, two to a cabinet. By hand, the new order and its drawers are:
//   1  Abai 30, Aqsu 20, Aqtau 25           of which all are in drawer 1 today
//   2  Eltai 20, Eltai 15, Hromtau 40       from drawers 2, 3 and 3
//   3  Jem 35, Zaisan 45                    from drawer 2
pub fn small_archive() -> Archive {
  lines: List<Text> = [
    "Хромтау 40 3", "Абай 30 1", "Эльтай 15 3", "Жем 35 2", "Ақтау 25 1", "Елтай 20 2",
    "Зайсан 45 2", "Ақсу 20 1",
  ]

  var made = archive_of(lines, depth: 100, growth: 20)
  made.filling.drawers_per_cabinet = 2
  made.filling.spacing = 60
  refilling.refill(edit made)
  made
}

// In drawers of 100 mm, each file has to wait for the next to leave, and Абай stays.
pub const in_a_chain: List<Text> = ["Абай 50 1", "Бюджет 50 1", "Дала 60 2", "Есеп 60 3"]

// In drawers of 100 mm, each of the last three is in the drawer that another needs.
pub const in_a_ring: List<Text> = ["Абай 60 1", "Вагон 60 2", "Дала 60 3", "Есеп 60 4"]

// The archive is put where earlier versions saved it, which a test can reach before the page loads.
// The page opens it as it is, with no refill.
pub fn open_with(archive: Archive, screen: Str? = none) -> BrowserTab {
  tab = open_blank_tab()
  tab.store(:local, "archive", json.encode(archive))
  tab.visit("/")
  if screen is some(title) { tab.click(title) }
  tab
}

pub fn open_small(screen: Str? = none) -> BrowserTab { open_with(small_archive(), screen) }

pub fn open_paper(archive: Archive, paper: Str) -> BrowserTab {
  tab = open_with(archive, "Print")
  tab.click(paper)
  tab
}

pub fn plates(tab: BrowserTab) -> List<Text> { tab.texts(css(".drawer .plate")) }

pub fn loads(tab: BrowserTab) -> List<Text> { tab.texts(css(".drawer .load")) }

pub fn tabs_of(tab: BrowserTab) -> List<Text> { tab.texts(css(".divider .tab")) }

pub fn spines(tab: BrowserTab, drawer: Int) -> List<Text> {
  tab.texts(css("#drawer-{drawer - 1} .spine"))
}

pub fn picked(tab: BrowserTab) -> List<Text> { tab.texts(css(".inspector .words > *")) }

// The rows of the tables in an element, with a bar between the cells that have text.
pub fn rows(tab: BrowserTab, within: Str, columns: Int) -> List<Text> {
  cells = tab.texts(css("{within} tbody td")).filter(cell => not cell.is_empty())
  cells.chunks(columns).map(row => row.join("|"))
}

pub fn enter(tab: BrowserTab, field: Str, text: Str) {
  tab.type(field, text)
  tab.press("enter")
}

// Fills in the form on the Files screen.
pub fn add(tab: BrowserTab, title: Str, thickness: Str, drawer: Str = "") {
  tab.type("Title in the old spelling", title)
  tab.type("Thickness in mm", thickness)
  tab.type("Its drawer today", drawer)
  tab.click("Add file")
}

pub fn add_list(tab: BrowserTab, lines: [Text]) {
  tab.click("Add a list…")
  tab.type(css("textarea"), lines.join("\n"))
  tab.click("Add {lines.size} files")
}

pub fn tick(tab: BrowserTab, title: Str) { tab.click(in_row(title, role(:checkbox))) }

// Opens a cell of either grid and types in it, but doesn't press Enter.
pub fn type_in_cell(tab: BrowserTab, cell: Str, text: Str) {
  tab.double_click(cell)
  tab.type(css("td input:not([type=checkbox])"), text)
}

// Corrects the cell that reads `before`.
pub fn correct_cell(tab: BrowserTab, before: Str, after: Str) {
  type_in_cell(tab, css("td", text: before), after)
  tab.press("enter")
}

// Replaces an order, on the Alphabets screen.
pub fn retype_order(tab: BrowserTab, age: Age, letters: Str) {
  tab.click("Retype the {age.word} order")
  tab.type(css("textarea"), letters)
  tab.click("Use this order")
}

// Chooses from the Archive menu.
pub fn choose(tab: BrowserTab, item: Str) {
  tab.click("Archive")
  tab.click(item)
}

// The copy is left where `open_a_copy` can choose it.
pub fn save_a_copy(tab: BrowserTab, name: Str = "copy.json") {
  choose(tab, "Save a copy")
  tab.add_file(name, "application/json", tab.downloads()[0].body)
}

pub fn open_a_copy(tab: BrowserTab, name: Str = "copy.json") {
  choose(tab, "Open a copy…")
  tab.type(css("input[type=file]"), name)
}

pub fn return_to_the_sample(tab: BrowserTab) {
  choose(tab, "Return to the sample…")
  tab.click("Replace")
}

pub fn start_over(tab: BrowserTab) {
  choose(tab, "Start with no files…")
  tab.click("Remove all")
}

// A first visit, on which the clerk has cleared the sample. She's then on the Files screen.
pub fn start_your_own() -> BrowserTab {
  tab = test_tabs.open_tab("/")
  tab.click("Start your own")
  tab.click("Remove all")
  tab
}

// Begins README.md's example, in drawers of 400 mm with 20% for growth.
pub fn start_the_example() -> BrowserTab {
  tab = start_your_own()
  add_list(tab, [
    "Абай; 150; 1", "Вагон; 150; 1", "Дала; 150; 2", "Елтай; 70; 2", "Шу; 150; 3", "Эльтай; 70; 3",
  ])

  tab
}
