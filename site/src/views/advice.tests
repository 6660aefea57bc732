// What the papers say of the order, and of how to read a label.
import test_tabs { BrowserTab, css }
import unicode
import ../helpers { open_small, open_with, plates, refilled, start_the_example }
import ../rules/alphabet { Age, Alphabet, Letter }
import ../rules/archive { Archive, Entry }
import ../rules/edits { Edited }
import ../rules/examples { archive_of, lines_of }
import ../rules/label_reader { in_small_letters, leads_to }
import ../rules/plan { Plan }
import ../rules/presets { Preset }

with test_tabs

const with_lacking: List<Text> = ["Абай", "Бюджет", "Зайсан", "XX_ғасыр", "COVID-19", "Web-сайт"]

test "the sheet and the index say where the letters go that the alphabet lacks" {
  has_any = each(true, false)
  titles = if has_any { with_lacking[..] } else { with_lacking[..3] }
  tab = open_with(refilled(lines_of(titles, 40), depth: 100), "Print")
  if has_any {
    expect tab.texts(css("#drawer-labels strong")) == ["A – B", "Z – C", "W – X"]
  }

  for paper in ["Drawer labels", "Index"] {
    tab.click(paper)
    expect tab.has_text(css(".paper"), "A letter that the alphabet lacks comes after its last, Z.")
    expect tab.has_text(css(".paper"), "The new titles have") == has_any
    expect tab.has_text(css(".paper"), "which come after Z in this order: C c, W w, X x.")
      == has_any
  }
}

test "the sheet says how a shared capital is filed, only if there is one" {
  preset = each(Preset.all)
  tab = open_with(refilled(lines_of(with_lacking, 40), depth: 100, preset: preset), "Print")
  expect tab.has_text(css(".paper"), "A capital I is filed as i.") == (preset == :acutes)
  expect tab.has_text(css(".paper"), "is filed as") == (preset == :acutes)
}

test "the sheet says how words are filed, in short and separate points" {
  tab = open_with(refilled(["Абай 40"], depth: 100), "Print")
  points = tab.texts(css(".points li"))
  for start in [
    "Filing is word by word",
    "A space, a slash or a dash of any kind parts words.",
    "Other punctuation doesn't count",
    "A label covers both of its ends",
    "A label that seems to run backward",
  ] {
    expect points.count(point => point.starts_with(start)) == 1
  }

  expect points.filter(point => point.char_count() > 200) == []
  expect tab.count(css(".paper p")) == 0
}

test "the sheet says how to read a number, and a title that has no letter" {
  tab = open_small("Print")
  expect tab.has_text(css(".paper"), "A number counts whole, so Is 2 doesn't cover Is 25.")
  expect tab.has_text(css(".paper"), "any length go by value, and zeros in front don't count.")
  expect tab.has_text(css(".paper"), "no letter or number come first, and are all written “…”.")
}

test "the printed sheet says how to read a shortened label" {
  tab = open_small("Print")
  tab.set_printing(true)
  expect tab.has_text(css(".paper"), "A label that seems to run backward leaves out words")
  expect tab.has_text(css(".paper"), "the first end's word that's filed nearest before it")
  expect tab.has_text(css(".paper"), "Read any other label as it stands.")
}

test "the sheet says how to read the note after a title that several files share" {
  expect open_small("Print").has_text(css(".paper"), "go by old title, and then by №.")
}

test "the sheet says that a label's S doesn't take in Sh, where that's a letter of its own" {
  made =
    refilled(["Рудный 100", "Семей 100", "Тараз 300", "Шымкент 300"], depth: 400, preset: :acutes)
  tab = open_with(made, "Print")
  expect tab.texts(css("#drawer-labels strong")) == ["R – S", "T", "Sh"]
  expect tab.has_text(css(".paper"), "Each counts whole, so S doesn't cover Sh.")
}

test "the index tells apart two letters that share a capital" {
  tab = open_with(refilled(["Кір 300", "Кит 300"], depth: 400, preset: :acutes), "Print")
  expect tab.texts(css("#drawer-labels strong")) == ["K – Ki", "Kı"]
  tab.click("Index")
  expect tab.has_text(css("#new-order"), "H h, I i, I ı, J j")
}

// The label reader is given the alphabet, so a clerk has to be given all of it too.
test "the alphabet can be read back from each paper that leads to a drawer" {
  set_time_limit(120s)
  var made = archive_of(["Абай 10"], depth: 100)
  made.use_preset(each(Preset.all))
  tab = open_with(made, "Print")
  for paper in ["Drawer labels", "Index"] {
    tab.click(paper)
    letters = tab.texts(css("#new-order b")).flat_map(order => {
      order.split_text(", ").list().map(pair => {
        (capital, small) = pair.cut(' ')
        Letter { small: small else "", capital }
      })
    })

    expect letters == made.new_alphabet.letters
    expect tab.has_text(css("#new-order"), "Each counts whole")
      == letters.any(letter => letter.small.char_count() > 1)
  }
}

test "the sheet gives the old order only once a label names an old title" {
  tab = start_the_example()
  tab.click("Print")
  expect not tab.is_visible("The order of old titles")
  tab.click("Cabinets")
  tab.click(css("#spine-3"))
  tab.click("Start a drawer here")
  expect plates(tab) == ["A – D", "E – “Eltai” (Елтай, № 4)", "“Eltai” (Эльтай, № 6) – Ş", "V"]
  tab.click("Print")
  expect tab.is_visible("The order of old titles")
  expect tab.texts(css("#old-order li"))
    .has("A letter that the alphabet lacks comes after its last, Я.")
}

// What follows gives the reader of rules/label_reader.tests only what the sheet says of an
// alphabet.
data Printed { letters: List<Letter>, capitals: Map<Char, Char> }

fn printed(tab: BrowserTab, age: Age) -> Printed {
  pairs =
    tab.texts(css("#{age.word}-order b span")).map(pair => pair.words().list().map(it => Text(it)))
  var capitals = Map<Char, Char>()
  for point in tab.texts(css("#{age.word}-order li")) {
    ["A", "capital", capital, "is", "filed", "as", small] = point.words().list() else continue
    capitals[capital.char_list()[0]] = small.char_list()[0]
  }

  Printed { letters: pairs.map(pair => Letter { capital: pair[0], small: pair[1] }), capitals }
}

// She won't guess between two small letters, or at one that the sheet doesn't have.
fn Printed.small(self, char: Char) -> Char {
  if not unicode.is_upper(char) { return char }
  if @capitals.get(char) is some(small) { return small }
  var smalls = List<Char>()
  for letter in @letters {
    for at, small in letter.small.char_list() {
      capital = letter.capital.char_list()[at]
      is_its = capital == char or (capital == small and unicode.upper_char(small) == char)
      if is_its and not smalls.has(small) { smalls.push(small) }
    }
  }

  [only] = smalls else panic("the sheet doesn't say how {char} is filed")
  only
}

// The reader would fall back on rules of her own, so the sheet mustn't leave her any need to.
fn expect_legible(title: Str, sheet: Printed) {
  small = Text.from_chars(title.replace("’", "'").char_list().map(char => sheet.small(char)))
  expect small == in_small_letters(title, Alphabet { letters: sheet.letters })
  var rest = small[..]
  while rest.char_list().first() is some(char) {
    size = sheet.letters.filter(it => rest.starts_with(it.small)).map(it => it.small.size).max()
    if size is none and unicode.is_letter(char) { panic("the sheet has no place for {char}") }
    rest = rest[(size else "{char}".size)..]
  }
}

fn expect_enough(made: Archive) {
  tab = open_with(made, "Print")
  (new, older) = (printed(tab, :new), printed(tab, :old))
  var known = Archive()
  known.new_alphabet = Alphabet { letters: new.letters }
  known.old_alphabet = Alphabet { letters: older.letters }
  labels = tab.texts(css("#drawer-labels strong"))
  needs_old_titles = labels.any(label => label.contains("” ("))

  filed = Plan(made)
  for at, folder in filed.folders {
    expect_legible(folder.new_title, new)
    if needs_old_titles { expect_legible(folder.file.title, older) }
    for drawer, label in labels {
      expect leads_to(label, folder, known) == (drawer == filed.drawer_of(at))
    }
  }
}

test "the sheet alone leads to each file, whatever letters and capitals its titles have" {
  set_time_limit(120s)
  titles = match each(0..3) {
    0 => "Абай Зайсан COVID-19 Web-сайт XX çay Ürümqi 中国 Чу CHP Сх"
    1 => "Иман иман Іле іле Iran ıs is İzmir Isa"
    else => "Елтай Эльтай Eltai Хат Һат"
  }

  var made = archive_of(titles.words().list().map(title => "{title} 60"), depth: 100)
  made.use_preset(each(Preset.all))
  expect_enough(made)
}

test "the sheet alone leads to each file, whatever a clerk has done to the tables" (
  edited: Edited,
) {
  set_time_limit(120s)
  var made = edited.archive()
  made.add(Entry { title: "Сих Wı", thickness: 100 })
  expect_enough(made)
}
