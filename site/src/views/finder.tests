import test_tabs { css }
import ../helpers { open_small, open_with, picked, refilled }

with test_tabs

test "a file is found by its old title or its new one" {
  tab = open_small()
  tab.type("Find a title", "elt")
  expect tab.texts(css("[role=option] small")) == ["Елтай · drawer 2", "Эльтай · drawer 2"]
  tab.type("Find a title", "зай")
  tab.press("enter")
  expect picked(tab)[0] == "Zaisan" and tab.value("Find a title") == ""
}

test "a title that isn't on file is sent to a drawer by the labels" {
  tab = open_small()
  tab.type("Find a title", "Шу")
  expect tab.texts(css("#not-on-file")) == ["Not on file. Şu would go in cabinet 2, drawer 3."]
  tab.type("Find a title", " ")
  expect tab.count(css("#not-on-file")) == 0
}

test "a file whose title is typed without its quotation marks isn't said to be missing" {
  tab = open_with(refilled(["«Қазсу»_РМК 10"], depth: 400))
  tab.type("Find a title", "Қазсу РМК")
  expect tab.texts(css("#not-on-file")) == []
  expect tab.texts(css("[role=option] small")) == ["«Қазсу» РМК · drawer 1"]
}

test "a file is found by its whole title, though many others have that in them" {
  tab = open_with(refilled(List.filled_by(8, n => "Ақсу_{n} 10") + ["Су 10"], depth: 400))
  tab.type("Find a title", "Су")
  tab.press("enter")
  expect picked(tab)[0] == "Su"
}
