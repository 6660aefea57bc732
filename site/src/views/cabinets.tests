import test_tabs { css, open_tab }
import ../helpers { loads, open_small, plates, spines, tabs_of }

with test_tabs

test "each drawer shows its label, its load, its dividers and its files" {
  tab = open_small()
  expect tab.texts(css(".cabinet h3")) == ["Cabinet 1 A – H", "Cabinet 2 J – Z"]
  expect plates(tab) == ["A", "E – H", "J – Z"]
  expect loads(tab) == ["75 of 100 mm", "75 of 100 mm", "80 of 100 mm"]
  expect tab.texts(css(".free")) == ["25 mm free", "25 mm free", "20 mm free"]
  expect tabs_of(tab) == ["A", "Aq", "E", "H", "J", "Z"]
  expect spines(tab, 1) == ["Abai", "Aqsu", "Aqtau"]
  expect spines(tab, 2) == ["Eltai", "Eltai", "Hromtau"]
  expect spines(tab, 3) == ["Jem", "Zaisan"]
}

test "folders, dividers and the room for growth are drawn to scale" {
  tab = open_small()
  tray = tab.bounding_box(css("#tray-1"))
  measured = [".spine", ".growth", ".divider"].map(part => {
    tab.bounding_boxes(css("#tray-1 {part}"))
      .map(box => {
        "{((box.x - tray.x) * 100.0 / tray.width).to_fixed(0)}+{(box.width * 100.0 / tray.width).to_fixed(0)}"
      })
      .join(" ")
  })

  expect measured == ["0+20 20+15 35+40", "80+20", "0+35 35+65"]
}

test "a first visit has the sample, and none of its tabs overlap, even on a phone" {
  tab = open_tab("/")
  expect tab.count(css(".spine")) == 137
  tab.resize(360, 700)
  boxes = tab.bounding_boxes(css(".divider .tab"))
  expect boxes.size > 20
  for at in 1..boxes.size { expect not boxes[at - 1].overlaps(boxes[at]) }
  expect not tab.overflows_horizontally(css("html"))
}

fn hue(tab: test_tabs.BrowserTab, target: Str) -> Text {
  (tab.attribute(target, "style") else "").cut_text("--hue:").1?.cut(';').0 else ""
}

test "a folder has the color of the drawer that it's in today" {
  tab = open_small()
  hues = ["Abai", "Jem", "Hromtau"].map(title => hue(tab, title))
  expect hues == [1, 2, 3].map(drawer => hue(tab, css("#old-drawers > :nth-child({drawer}) .box")))
  expect Set.of(hues).size == 3
}
