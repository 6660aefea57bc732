import test_tabs { BrowserTab, css }
import ../helpers { open_small, picked }

with test_tabs

fn outline(tab: BrowserTab) -> List<Text> { tab.texts(css("[role=treeitem]")) }

test "the outline opens down to a file that's picked in a drawer" {
  tab = open_small()
  tab.click(css(".spine", text: "Hromtau"))
  expect outline(tab) == [
    "Cabinet 1 A – H", "Drawer 1 A", "Drawer 2 E – H", "E 2 files", "H 1 file", "Hromtau Хромтау",
    "Cabinet 2 J – Z", "Drawer 3 J – Z",
  ]
}

test "the keys reach any divider or file through the outline" {
  tab = open_small()
  tab.focus(css("[role=tree]"))
  for key in ["down", "enter", "down", "down", "enter"] { tab.press(key) }
  expect picked(tab)[0] == "Divider Aq"
  for key in ["down", "down", "enter"] { tab.press(key) }
  expect picked(tab)[0] == "Aqtau"
}

test "on a phone, picking a file doesn't scroll away to the outline" {
  tab = test_tabs.open_tab("/")
  tab.resize(390, 800)
  tab.click("Rudnyi")
  expect 0.0 < tab.bounding_box(css(".spine.picked")).y < 800.0
}
