import test_tabs { BrowserTab, css }
import ../helpers { enter, in_a_chain, in_a_ring, open_paper, open_small, open_with, refilled }
import ../rules/alphabet { Alphabet, Letter }
import ../rules/archive { Divider }
import ../rules/examples { archive_of }
import ../rules/presets { Preset }

with test_tabs

fn cut_outs(tab: BrowserTab, list: Str, lines: Int) -> List<Text> {
  tab.texts(css("#{list} li > *")).chunks(lines).map(label => label.join("|"))
}

test "there's a label for each cabinet, drawer and divider" {
  tab = open_small("Print")
  expect cut_outs(tab, "cabinet-labels", 3)
    == ["Cabinet 1|A – H|Drawers 1 to 2", "Cabinet 2|J – Z|Drawer 3"]
  expect cut_outs(tab, "drawer-labels", 3)
    == ["Drawer 1|A|Cabinet 1", "Drawer 2|E – H|Cabinet 1", "Drawer 3|J – Z|Cabinet 2"]
  expect cut_outs(tab, "divider-labels", 2) == [
    "A|Drawer 1, before № 2", "Aq|Drawer 1, before № 8", "E|Drawer 2, before № 6",
    "H|Drawer 2, before № 1", "J|Drawer 3, before № 4", "Z|Drawer 3, before № 7",
  ]
}

test "the sheet says how to read a number, and a title that has no letter" {
  tab = open_small("Print")
  expect tab.has_text(css(".paper"), "A number counts whole, so Is 2 doesn't cover Is 25.")
  expect tab.has_text(css(".paper"), "any length go by value, and zeros in front don't count.")
  expect tab.has_text(css(".paper"), "no letter or number come first, and are all written “…”.")
}

test "the printed sheet says how to read a shortened label" {
  tab = open_small("Print")
  tab.set_printing(true)
  expect tab.has_text(css(".paper"), "A label that seems to run backward leaves out words")
  expect tab.has_text(css(".paper"), "the first end's word that's filed nearest before it")
  expect tab.has_text(css(".paper"), "Read any other label as it stands.")
}

test "folder labels are in today's order, and tell namesakes apart" {
  tab = open_small("Print")
  tab.click("Folder labels")
  expect cut_outs(tab, "folder-labels", 2)[3..] == [
    "Eltai|Елтай · № 6 · drawer 2", "Jem|Жем · № 4 · drawer 3", "Zaisan|Зайсан · № 7 · drawer 3",
    "Hromtau|Хромтау · № 1 · drawer 2", "Eltai|Эльтай · № 3 · drawer 2",
  ]
}

test "only the paper is printed" {
  tab = open_small("Print")
  expect tab.is_visible("Print this") and tab.is_visible("Undo")
  tab.set_printing(true)
  expect tab.is_visible("For the drawers")
  expect not tab.is_visible("Print this") and not tab.is_visible("Undo")
}

test "the screen says that papers can go out of date, and the papers don't" {
  caution = "A later change can move dividers and put printed papers out of date."
  tab = open_small("Print")
  expect tab.is_visible(caution)
  tab.set_printing(true)
  expect not tab.is_visible(caution)
}

test "an empty archive has nothing to print" {
  tab = open_with(archive_of([]), "Print")
  expect tab.is_visible("There's nothing to print until there are files.")
    and tab.is_disabled("Print this")
}

test "the sheet says that a label's S doesn't take in Sh, where that's a letter of its own" {
  made =
    refilled(["Рудный 100", "Семей 100", "Тараз 300", "Шымкент 300"], depth: 400, preset: :acutes)
  tab = open_with(made, "Print")
  expect tab.texts(css("#drawer-labels strong")) == ["R – S", "T", "Sh"]
  expect tab.has_text(css(".paper"), "Each counts whole, so S doesn't cover Sh.")
}

test "the index tells apart two letters that share a capital" {
  tab = open_with(refilled(["Кір 300", "Кит 300"], depth: 400, preset: :acutes), "Print")
  expect tab.texts(css("#drawer-labels strong")) == ["K – Ki", "Kı"]
  tab.click("Index")
  expect tab.has_text(css("#new-order"), "H h, I i, I ı, J j")
}

test "the sheet says how to read the note after a title that several files share" {
  expect open_small("Print").has_text(css(".paper"), "go by old title, and then by №.")
}

// The label reader is given the alphabet, so a clerk has to be given all of it too.
test "the alphabet can be read back from each paper that leads to a drawer" {
  set_time_limit(120s)
  var made = archive_of(["Абай 10"], depth: 100)
  made.use_preset(each(Preset.all))
  tab = open_with(made, "Print")
  for paper in ["Drawer labels", "Index"] {
    tab.click(paper)
    letters = tab.texts(css("#new-order b")).flat_map(order => {
      order.split_text(", ").list().map(pair => {
        (capital, small) = pair.cut(' ')
        Letter { small: small else "", capital }
      })
    })

    expect letters == made.new_alphabet.letters
    expect tab.has_text(css("#new-order"), "Each counts whole")
      == letters.any(letter => letter.small.char_count() > 1)
  }
}

test "any saved order that couldn't be typed is warned of on the printed labels" {
  set_time_limit(120s)
  letter = each(Letter.usual("…"), Letter.usual("l·l"), Letter { small: "w", capital: "ı" })
  age = each("new", "old")
  var made = archive_of(["Абай 10"], depth: 100)
  edit order = if age == "new" { made.new_alphabet } else { made.old_alphabet }
  order = Alphabet { letters: order.letters + [letter] }
  tab = open_with(made, "Print")
  tab.set_printing(true)
  expect tab.has_text(css("main"), "The labels may mislead until the {age} order is retyped.")
}

const trolley = "The trolley holds"

test "the trolley takes whole millimeters from 50 to 5000, and nothing else" {
  set_time_limit(120s)
  tab = open_small("Print")
  expect tab.value(trolley) == ""
  for size in ["50", "5000", "60"] {
    enter(tab, trolley, " {size} ")
    expect tab.value(trolley) == size
  }

  refusal = "The trolley has to hold from 50 to 5000 whole millimeters."
  expect not tab.is_visible(refusal)
  for slip in ["49", "5001", "60.5", "70,5", "0", "-70", "7e1", "70 mm", "abc", "9".repeat(30)] {
    enter(tab, trolley, slip)
    expect tab.value(trolley) == "60" and tab.is_visible(refusal)
  }

  tab.click("Undo")
  expect tab.value(trolley) == "5000"
}

test "the trolley can be cleared, and outlasts a reload" {
  tab = open_small("Print")
  enter(tab, trolley, "60")
  enter(tab, trolley, "")
  expect tab.value(trolley) == ""
  tab.click("Undo")
  tab.reload()
  tab.click("Print")
  expect tab.value(trolley) == "60"
}

test "changing the trolley moves no divider, not even one that a refill would" {
  var made = archive_of(["Абай 10", "Бюджет 10"], depth: 100)
  made.dividers = [Divider { kind: :drawer, before: 2 }]
  tab = open_with(made, "Print")
  enter(tab, trolley, "60")
  expect tab.value(trolley) == "60" and tab.texts(css("#drawer-labels strong")) == ["A", "B"]
}

test "with a trolley, folder labels go by trip, and those of files that stay come last" {
  tab = open_paper(refilled(in_a_chain, depth: 100, trolley: 60), "Folder labels")
  expect cut_outs(tab, "folder-labels", 2) == [
    "Esep|Есеп · № 4 · drawer 4 · trip 1",
    "Dala|Дала · № 3 · drawer 3 · trip 2",
    "Biudjet|Бюджет · № 2 · drawer 2 · trip 3",
    "Abai|Абай · № 1 · drawer 1",
  ]

  expect tab.is_visible("One for each file, in the order that the trips take them out.")
  enter(tab, trolley, "")
  expect tab.texts(css("#folder-labels strong")) == ["Abai", "Biudjet", "Dala", "Esep"]
  expect tab.is_visible("One for each file, in the order that they stand in today.")
}

test "a file that's set aside has one folder label, with the trip that first takes it out" {
  tab = open_paper(refilled(in_a_ring, depth: 100, trolley: 60), "Folder labels")
  expect tab.texts(css("#folder-labels small")) == [
    "Есеп · № 4 · drawer 3 · trip 1", "Вагон · № 2 · drawer 4 · trip 2",
    "Дала · № 3 · drawer 2 · trip 3", "Абай · № 1 · drawer 1",
  ]
}
