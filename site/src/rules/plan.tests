import unicode
import ./alphabet { Alphabet }
import ./archive { Divider }
import ./edits { Edited }
import ./examples { Sketch, archive_of, sketched }
import ./presets { Preset }
import ./today

fn drawers_of(plan: Plan) -> List<Text> {
  plan.drawers.map(drawer => "{plan.label(drawer)}: {plan.load(drawer)}")
}

fn five_files() -> Archive {
  archive_of(["Шу 30", "Ақсу 60", "Ақтау 40", "Есіл 1", "Жем 100"])
}

test "with no dividers, a drawer is filled until the next file won't fit" {
  expect drawers_of(Plan(five_files())) == ["A: 100", "E: 1", "J: 100", "Ş: 30"]
}

test "a drawer begins at each of its dividers, and a section at each card too" {
  var archive = five_files()
  archive.dividers = [Divider { kind: :drawer, before: 3 }, Divider { kind: :card, before: 4 }]
  plan = Plan(archive)
  expect drawers_of(plan) == ["A – Aqs: 60", "Aqt – E: 41", "J: 100", "Ş: 30"]
  expect plan.sections.map(section => plan.tab(section)) == ["A", "Aqt", "E", "J", "Ş"]
  expect plan.sections_in(plan.drawers[1]) == Span { start: 1, end: 3 }
  expect List.filled_by(5, at => Int(plan.drawer_of(at))) == [0, 1, 1, 2, 3]
}

test "a cabinet's label runs from its first drawer to its last" {
  var archive = five_files()
  archive.filling.drawers_per_cabinet = 3
  plan = Plan(archive)
  expect plan.cabinet_count() == 2 and plan.cabinet_of(2) == 0 and plan.cabinet_of(3) == 1
  expect plan.cabinet_label(0) == "A – J" and plan.cabinet_label(1) == "Ş"
}

test "an empty archive needs no cabinet" {
  plan = Plan(archive_of([]))
  expect plan.drawers == [] and plan.cabinet_count() == 0
}

// What follows is a clerk who has only the printed labels and the two alphabets. She shares no code
// with the keys or the labels, so this tests the wording, which the proofs stop short of.

const common_dashes = "-‐‑‒–—―−"

// With these, it's all of Unicode 17's dash punctuation, and the minus sign.
const dashes = common_dashes
  + "\u{58a}\u{5be}\u{1400}\u{1806}\u{2e17}\u{2e1a}\u{2e3a}\u{2e3b}\u{2e40}\u{2e5d}\u{301c}"
  + "\u{3030}\u{30a0}\u{fe31}\u{fe32}\u{fe58}\u{fe63}\u{ff0d}\u{10d6e}\u{10ead}"

const soft_hyphen = "\u{ad}"
const quotation_marks = `«»“”„"`
const unwritten = dashes + soft_hyphen + quotation_marks

// On paper, an accent that was typed after its letter looks like one that's part of it.
pub fn in_small_letters(title: Str, alphabet: Alphabet) -> Text {
  smalls = unicode.nfc(title).replace("’", "'").char_list().map(char => {
    owner = alphabet.letters.first_where(letter => letter.capital.first_chars(1) == "{char}")
    owner.map(letter => Text(letter.small.first_chars(1))) else unicode.lower_simple("{char}")
  })

  smalls.join("")
}

const gap = "0000000001"

// Writes each letter and gap of a title as ten digits, and each number at the width of the longest
// that a title can hold, so that text order is filing order.
fn in_digits(title: Str, alphabet: Alphabet) -> Text { words_in_digits(title, alphabet).join(gap) }

fn words_in_digits(title: Str, alphabet: Alphabet) -> List<Text> {
  small = in_small_letters(title, alphabet)
  var rest = small[..], words: List<Text> = [""]
  while not rest.is_empty() {
    (next, number) = (rest.first_chars(1), rest[..rest.bytes.skip(0, ascii_set("0123456789"))])
    letter = alphabet.letters.filter(it => rest.starts_with(it.small)).max_by(it => it.small.size)
    (written, size) = if letter is some(found) {
      ("{2_000_000_000 + (alphabet.letters.find(found) else 0)}", found.small.size)
    } else if not number.is_empty() {
      ("1{number.pad_start(200, fill: '0')}", number.size)
    } else if next.char_list().any(unicode.is_letter) {
      ("{3_000_000_000 + Int(next.char_list()[0])}", next.size)
    } else {
      if next is " " | "/" or dashes.contains(next) { words.push("") }
      rest = rest[next.size..]
      continue
    }

    words[words.size - 1].add(written)
    rest = rest[size..]
  }

  words.filter(word => not word.is_empty())
}

// She would take a dash for the middle of a label, and a quotation mark for an exact title. She
// knows those that are in her alphabet's letters, but the label's own two always mislead her.
fn read_words(words: Str, alphabet: Alphabet) -> Text {
  marks = words.char_list().filter(char => unwritten.contains("{char}"))
  has_stray = marks.any(mark => {
    mark is '–' | '“' or not alphabet.letters.any(letter => letter.small.contains("{mark}"))
  })

  if has_stray { panic("a stray mark: {words}") }
  if words.is_blank() or words != archive.tidy(words) { panic("a stray space: {words}") }
  in_digits(words, alphabet)
}

// An exact title, and any note after it. A closing quotation mark may be a letter of either title,
// so the title ends at the last one that could close it.
fn cut_quoted(ending: Str) -> (Text, Text)? {
  inside = try ending.strip_prefix("“")
  if inside.strip_suffix("”") is some(title) { return (title, "") }
  parts = inside.split_text("” (").list()
  (parts[..parts.size - 1].join("” ("), parts[parts.size - 1])
}

// How a file compares with one end of a label: below 0 if it's before, and 0 if that end covers it.
// `missing` has the words that the end leaves out, in digits.
fn compare_with(ending: Str, folder: Folder, archive: Archive, missing: [Text] = []) -> Int {
  title = in_digits(folder.new_title, archive.new_alphabet)
  (quoted, note) = cut_quoted(ending) else {
    start = missing.map(word => word + gap).join("") + read_words(ending, archive.new_alphabet)
    return if title.starts_with(start) { 0 } else if title < start { -1 } else { 1 }
  }

  named = read_words(quoted, archive.new_alphabet)
  if title != named {
    return if title < named { -1 } else { 1 }
  }

  (old_title, some(number)) = note.trim_suffix(")").cut_text(", № ") else return 0
  ours = (in_digits(folder.file.title, archive.old_alphabet), Int(folder.file.id))
  theirs = (read_words(old_title, archive.old_alphabet), number.to_int() else 0)
  if ours == theirs { 0 } else if ours < theirs { -1 } else { 1 }
}

// The words that she supplies in front of a second end, by the README's three steps.
fn missing_words(first: [Text], second: [Text]) -> List<Text> {
  (from, to) = (first.join(gap), second.join(gap))
  if from.starts_with(to) or from < to { return [] }
  nearest = first.filter(word => word < second[0]).max() else return first
  first[..(first.find_last_where(word => word == nearest) else panic("it was just found"))]
}

pub fn leads_to(label: Str, folder: Folder, archive: Archive) -> Bool {
  (from, second_end) = label.cut_text(" – ")
  (to, alphabet) = (second_end else from, archive.new_alphabet)
  missing: List<Text> = if label.contains("“") {
    []
  } else {
    missing_words(words_in_digits(from, alphabet), words_in_digits(to, alphabet))
  }

  compare_with(from, folder, archive) >= 0
    and compare_with(to, folder, archive, missing: missing) <= 0
}

// How many digits the number has that ends a word in digits, if one does.
fn final_digits(word: Str) -> Int? {
  is_number = word.starts_with("1")
  width = if is_number { 201 } else { 10 }
  if word.size > width { return final_digits(word[width..]) }
  if is_number { width - word.bytes.skip(1, ascii_set("0")) } else { none }
}

// How many words a label should leave out, given its ends in full.
fn words_to_leave_out(from: Str, to: Str, alphabet: Alphabet) -> Size {
  if from.contains("“") or to.contains("“") { return 0 }
  (first, second) = (words_in_digits(from, alphabet), words_in_digits(to, alphabet))
  var shared: Size = 0
  while shared < first.size and first[shared] == second[shared] { shared += 1 }
  if missing_words(first, second[shared..]).size != shared { return 0 }

  // It's never "2001 – 8".
  [word] = second[shared..] else return shared
  after = final_digits(word) else return shared
  before = final_digits(first[first.size - 1]) else return shared
  if word.size == 201 and after < before { 0 } else { shared }
}

// A label is as it would be in full, but for whole words at the start of its second end.
fn expect_shortened_rightly(plan: Plan, run: Run, alphabet: Alphabet) {
  (from, to) = (plan.tab(run), plan.wording(run.span.end - 1, run.label.to.size))
  if run.label.from == run.label.to {
    expect plan.label(run) == to
    return
  }

  written = plan.label(run).strip_prefix("{from} – ") else panic("the first end isn't in full")
  count = words_to_leave_out(from, to, alphabet)
  if count == 0 {
    expect written == to
    return
  }

  expect to.ends_with(written)
  expect words_in_digits(written, alphabet) == words_in_digits(to, alphabet)[count..]
  small = in_small_letters(written, alphabet)
  expect in_digits(written.first_chars(1), alphabet) != ""
    or alphabet.letters.any(letter => small.starts_with(letter.small))
}

fn expect_true_labels(archive: Archive) {
  plan = Plan(archive)
  filed = plan.folders.map(folder => {
    new_title = in_digits(folder.new_title, archive.new_alphabet)
    (new_title, in_digits(folder.file.title, archive.old_alphabet), Int(folder.file.id))
  })

  expect filed == filed.sorted()
  indexed = today.old_order(plan.folders).map(at => (filed[at].1, filed[at].2))
  expect indexed == indexed.sorted()
  for run in plan.drawers + List.filled_by(plan.cabinet_count(), at => plan.cabinet(at)) {
    expect_shortened_rightly(plan, run, archive.new_alphabet)
  }

  for position, folder in plan.folders {
    drawer = plan.drawer_of(position)
    for at, other in plan.drawers {
      expect leads_to(plan.label(other), folder, archive) == (at == drawer)
    }

    for cabinet in 0..plan.cabinet_count() {
      expect leads_to(plan.cabinet_label(cabinet), folder, archive)
        == (cabinet == drawer / archive.filling.drawers_per_cabinet)
    }

    last_tab =
      plan.sections.last_where(section => compare_with(plan.tab(section), folder, archive) >= 0)
    expect last_tab == plan.sections[plan.section_of(position)]
    expect last_tab.map(section => plan.tab(section)) == plan.tab_before(position)
  }
}

test "the printed labels lead to each file's drawer, and to no other" (
  sketches: List<Sketch>,
  preset: Preset,
  breaks: List<u8>,
) {
  var archive = sketched(sketches, preset, 0)
  archive.dividers = breaks.map(at => Divider { kind: :drawer, before: Int(at) % 12 + 1 })
  expect_true_labels(archive)
}

// Some pairs of these make one letter or number, such as С and х in 2018, or а and ’ in 2017.
const characters = "аСхИі2" + "_/.,()'’" + common_dashes + soft_hyphen + quotation_marks

type Few = List<u8> where 1 <= it.size <= 4

test "they do so whatever punctuation or capitals the titles have" (
  stem: Few,
  titles: List<(Few, Bool)>,
  preset: Preset,
) {
  set_time_limit(120s)

  // Half of all the picks are letters and numbers, and half of the titles begin alike.
  all = characters.char_list()
  lines = titles.map(((picks, has_stem)) => {
    chars = (if has_stem { stem + picks } else { copy picks }).map(
      pick => all[Int(pick) / 2 % (if pick % 2 == 0 { 6 } else { all.size })]
    )
    "{Text.from_chars(chars)} 40"
  })

  var archive = archive_of(lines)
  archive.use_preset(preset)
  expect_true_labels(archive)
}

test "any mark may stand before, between or after letters and numbers, or alone" {
  (preset, mark) = (each(Preset.all), each(characters.char_list()[6..]))
  titles = "* ** *Сх С*х Сх* Сх С_*_х а*'х а'х 2*5 25 3 Е*л Э*л".replace("*", "{mark}")
  var archive = archive_of(titles.words().list().map(title => "{title} 100"))
  archive.use_preset(preset)
  expect_true_labels(archive)
}

test "every dash parts words in both orders, unless the alphabets have it in a letter" {
  (dash, is_in_letter) = (each(dashes.char_list()), each(false, true))
  titles = "Ел*т Эл*т Ел-т Ел_*_т Елб Ел*ш Ел_ә *Ел* 2*5 25 2_4 *".replace("*", "{dash}")
  var archive = archive_of(titles.words().list().map(title => "{title} 100"))

  // The labels' own dash can't be typed in a letter.
  if is_in_letter and dash != '–' {
    archive.old_alphabet = Alphabet.read("{archive.old_alphabet.write()} л{dash}")
    archive.new_alphabet = Alphabet.read("{archive.new_alphabet.write()} l{dash}")
  }

  expect_true_labels(archive)
}

test "they do so whatever a clerk has done to the tables, the dividers and the cabinets" (
  edited: Edited,
  dividers: List<(Kind, u8)>,
  drawers_per_cabinet: DrawerCount,
) {
  set_time_limit(120s)
  var archive = edited.archive()
  archive.dividers = dividers.map(((kind, at)) => Divider { kind, before: Int(at) % 12 + 1 })
  archive.filling.drawers_per_cabinet = drawers_per_cabinet
  expect_true_labels(archive)
}

test "cabinets of every size are labeled, whether or not the last is full" {
  var archive = archive_of(List.filled_by(each(1, 12, 25), n => "Іс_{n / 2} 100"))
  archive.filling.drawers_per_cabinet = DrawerCount(each(1..13))
  expect_true_labels(archive)
}

test "a stress mark that makes another letter of the new alphabet is filed as that letter" {
  titles = ["Аб", "А\u{301}г", "Ад", "Әб", "Әд", "«А»\u{301}ж"]
  var archive = archive_of(titles.map(title => "{title} 100"))
  archive.use_preset(each(Preset.all))
  expect_true_labels(archive)
}

test "a number of any length is found, with or without zeros in front" {
  numbers = "0 7 007 70000000 999999999 1000000000 050140000123 060140000456 060140000457 А"
  expect_true_labels(archive_of(numbers.words().list().map(number => "БСН_{number} 100")))
}

test "numbers that fill a title are found" {
  (zeros, nines) = ("0".repeat(199), "9".repeat(199))
  numbers = ["9{nines}", "{nines}8", "1{zeros}", "0{nines}", "{zeros}1", "{zeros}0", "2"]
  expect_true_labels(archive_of(numbers.map(number => "{number} 100")))
}

// A title is a few stretches, each of one digit. Some end a number, and begin a word or another.
type Stretches = List<(u8, u8)> where 1 <= it.size <= 3

fn digits_of(stretches: Stretches) -> Text {
  stretches
    .map(((pick, length)) => {
      ["0", "1", "9"][pick % 3].repeat(Int(length) % 20 + 1)
        + ["", "", "", "-", "«", "а"][pick / 3 % 6]
    })
    .join("")
}

test "numbers of any length go by value, and the labels' words cover what their keys do" (
  stem: Stretches,
  drawn: List<(Stretches, Bool, Bool)>,
) {
  set_time_limit(120s)
  var lines = List<Text>(), titles = List<Text>()
  for (stretches, has_stem, is_on_file) in drawn[..min(drawn.size, 12)] {
    title = "{if has_stem { digits_of(stem) } else { "" }}{digits_of(stretches)}"
    if is_on_file { lines.push("{title} 40") }
    titles.push(title)
  }

  archive = archive_of(lines)
  expect_true_labels(archive)

  // The finder goes by the keys, so they have to agree with the words for a title not on file too.
  plan = Plan(archive)
  for title in titles {
    folder = shelf.folder_to_come(archive, title)
    for drawer in plan.drawers {
      expect drawer.label.covers(folder.key.ranks) == leads_to(plan.label(drawer), folder, archive)
    }
  }
}

// Some of these are filed alike, some begin others, and some come before the rest of a series'
// name.
const series_words = ["Іс", "ІС", "Іссапар", "а", "Ат", "Ш", "Шу", "2", "02", "5", "15", "2001"]
const series_gaps = ["_", ",_", "-", "/", "_№_", "_(", "_«"]

fn series_title(picks: [u8]) -> Text {
  picks.map(pick => series_words[pick % 12] + series_gaps[pick / 12 % 7]).join("").trim_suffix("_")
}

test "a series' labels are as short as can be read, and their words cover what their keys do" (
  name: Few,
  drawn: List<(Few, Bool)>,
  preset: Preset,
  drawers_per_cabinet: DrawerCount,
) {
  set_time_limit(120s)

  // The name is itself a title, and so are the words that follow it, by themselves.
  var lines: List<Text> = ["{series_title(name)} 40"], titles = List<Text>()
  for (picks, is_on_file) in drawn[..min(drawn.size, 12)] {
    if is_on_file { lines.push("{series_title(name + picks)} 40") }
    titles.extend([series_title(name + picks), series_title(picks)])
  }

  var archive = archive_of(lines)
  archive.use_preset(preset)
  archive.filling.drawers_per_cabinet = drawers_per_cabinet
  expect_true_labels(archive)

  plan = Plan(archive)
  for title in titles {
    folder = shelf.folder_to_come(archive, title.replace("_", " "))
    for drawer in plan.drawers {
      expect drawer.label.covers(folder.key.ranks) == leads_to(plan.label(drawer), folder, archive)
    }
  }
}
