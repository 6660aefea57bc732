// What the papers say of the order, and of how to read a label.
import test_tabs { BrowserTab, css }
import ../helpers { open_files }
import ../rules/presets { Preset }

with test_tabs

fn open_sheet(titles: [Text], preset: Preset = :umlauts) -> BrowserTab {
  tab = open_files(titles.map(title => "{title} 40"), preset: preset, depth: 100)
  tab.click("Print")
  tab
}

const with_strangers: List<Text> = ["Абай", "Бюджет", "Зайсан", "XX_ғасыр", "COVID-19", "Web-сайт"]

test "the sheet and the index say where the letters go that the alphabet lacks" {
  has_any = each(true, false)
  tab = open_sheet(if has_any { with_strangers[..] } else { with_strangers[..3] })
  if has_any {
    expect tab.texts(css("#drawer-labels strong")) == ["A – B", "Z – C", "W – X"]
  }

  for paper in ["Drawer labels", "Index"] {
    tab.click(paper)
    expect tab.has_text(css(".paper"), "A letter that the alphabet lacks comes after its last, Z.")
    expect tab.has_text(css(".paper"), "The new titles have") == has_any
    expect tab.has_text(css(".paper"), "which come after Z in this order: C c, W w, X x.")
      == has_any
  }
}

test "the sheet says how a shared capital is filed, only if there is one" {
  preset = each(Preset.all)
  tab = open_sheet(with_strangers, preset)
  expect tab.has_text(css(".paper"), "A capital I is filed as i.") == (preset == :acutes)
  expect tab.has_text(css(".paper"), "is filed as") == (preset == :acutes)
}

test "the sheet says how words are filed, in short and separate points" {
  tab = open_sheet(["Абай"])
  points = tab.texts(css(".points li"))
  for start in [
    "Filing is word by word",
    "A space, a slash or a dash of any kind parts words.",
    "Other punctuation doesn't count",
    "A label covers both of its ends",
    "A label that seems to run backward",
  ] {
    expect points.count(point => point.starts_with(start)) == 1
  }

  expect points.filter(point => point.char_count() > 200) == []
  expect tab.count(css(".paper p")) == 0
}
