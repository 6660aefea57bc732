import test_tabs { BrowserTab, css }
import ../helpers { open_small }

with test_tabs

// Each ribbon's left edge at the top and at the bottom, and its width.
fn ribbon(tab: BrowserTab, number: Int) -> Text {
  path = tab.attribute(css(".ribbon:nth-of-type({number})"), "d") else ""
  numbers = path.words().list().filter_map(word => word.to_float())
  "{numbers[0].to_fixed(0)} {numbers[6].to_fixed(0)} {(numbers[8] - numbers[6]).to_fixed(0)}"
}

test "the chart names both rows of drawers" {
  tab = open_small()
  expect tab.texts(css("#old-drawers b")) == ["А", "Е – З", "Х – Э"]
  expect tab.texts(css("#new-drawers b")) == ["A", "E – H", "J – Z"]
}

// The drawers' middles are at 167, 500 and 833, and a millimeter is 3 wide. The streams are 1 to 1
// (75 mm), 2 to 2 (20), 2 to 3 (80) and 3 to 2 (55).
test "each ribbon joins its two drawers, and is as wide as its files" {
  tab = open_small()
  expect tab.count(css(".ribbon")) == 4
  expect [1, 2, 3, 4].map(number => ribbon(tab, number))
    == ["54 54 225", "350 388 60", "410 713 240", "751 448 165"]
}

test "a picked file lights its ribbon, and a drawer that's pointed at lights all of its own" {
  tab = open_small()
  tab.click(css(".spine", text: "Jem"))
  expect tab.count(css(".ribbon.dimmed")) == 3
    and tab.count(css(".ribbon:nth-of-type(3).dimmed")) == 0
  tab.hover("Show drawer 2")
  expect tab.count(css(".ribbon.dimmed")) == 2
    and tab.count(css(".ribbon:nth-of-type(odd).dimmed")) == 2
}
