import ./alphabet { Alphabet }
import ./archive { Archive, Divider, DrawerCount, Kind }
import ./edits { Edited }
import ./examples { Sketch, archive_of, sketched }
import ./label_reader {
  common_dashes, compare_with, dashes, in_digits, in_small_letters, leads_to, quotation_marks,
  soft_hyphen, words_in_digits, words_to_leave_out,
}
import ./plan { Plan, Run }
import ./presets { Preset }
import ./today

// The labels of the runs that begin at these positions.
fn written(titles: [Text], starts: [Size]) -> List<Text> {
  archive = archive_of(titles.map(title => "{title} 1"))
  folders = shelf.shelve(archive)
  (new_order, old_order) = (Order(archive.new_alphabet), Order(archive.old_alphabet))
  List.filled_by(starts.size, at => {
    (start, end) = (starts[at], starts.get(at + 1) else folders.size)
    if not (start < end <= folders.size) { panic("that's no run") }
    label = label_for(folders, start, end)
    from = wording(folders[start], label.from.size, new_order, old_order)
    "{from} – {wording(folders[end - 1], label.to.size, new_order, old_order)}"
  })
}

test "a label is as short as its neighbors allow" {
  expect written(["Абай", "Арал", "Балқаш", "Жем"], [0, 2]) == ["A – A", "B – J"]
  expect written(["Абай", "Ақсу", "Ақтау", "Жем"], [0, 2]) == ["A – Aqs", "Aqt – J"]
}

test "a label never looks as if it ran backward" {
  expect written(["Баян", "Балқаш", "Бородулиха", "Жем"], [0, 1, 3])
    == ["B – Bai", "Bal – Bo", "J – J"]
}

test "a title that begins the next one is quoted" {
  expect written(["Абай", "Абайлы"], [0, 1]) == ["A – “Abai”", "Abail – Abail"]
}

test "a label doesn't end with a space, or in the middle of a number" {
  expect written(["Абай_ауданы", "Абайлы"], [0, 1]) == ["A – Abai a", "Abail – Abail"]
  expect written(["Том_19", "Том_120"], [0, 1]) == ["T – Tom 19", "Tom 120 – Tom 120"]
}

test "a break between titles that are spelled alike names the files" {
  expect written(["Арал", "Эльтай", "Елтай", "Жем"], [0, 2])
    == ["A – “Eltai” (Елтай, № 3)", "“Eltai” (Эльтай, № 2) – J"]
}

test "an old title on a label loses its dashes and quotation marks" {
  expect written(["«Эльтай»-2", "Елтай_—_2"], [0, 1])
    == ["E – “Eltai 2” (Елтай 2, № 2)", "“Eltai 2” (Эльтай 2, № 1) – “Eltai 2” (Эльтай 2, № 1)"]
}

test "a title with no letter or number is written as three dots" {
  expect written(["—", "Абай"], [0]) == ["“…” – A"]
  expect written(["«»", "?!", "Абай"], [0, 1]) == ["“…” – “…” (…, № 1)", "“…” (…, № 2) – A"]
}

// The rest of these tests give a plan's labels to the reader in label_reader.tests.

// The label of the drawers from `first` to `last` is as it would be in full, but for whole words at
// the start of its second end.
fn expect_shortened_rightly(label: Str, first: Run, last: Run, plan: Plan, alphabet: Alphabet) {
  from = plan.tab(first)
  to = wording(plan.folders[last.span.end - 1], last.label.to.size, plan.new_order, plan.old_order)
  if first.label.from == last.label.to {
    expect label == to
    return
  }

  short = label.strip_prefix("{from} – ") else panic("the first end isn't in full")
  count = words_to_leave_out(from, to, alphabet)
  if count == 0 {
    expect short == to
    return
  }

  expect to.ends_with(short)
  expect words_in_digits(short, alphabet) == words_in_digits(to, alphabet)[count..]
  small = in_small_letters(short, alphabet)
  expect in_digits(short.first_chars(1), alphabet) != ""
    or alphabet.letters.any(letter => small.starts_with(letter.small))
}

fn expect_true_labels(archive: Archive) {
  plan = Plan(archive)
  filed = plan.folders.map(folder => {
    new_title = in_digits(folder.new_title, archive.new_alphabet)
    (new_title, in_digits(folder.file.title, archive.old_alphabet), Int(folder.file.id))
  })

  expect filed == filed.sorted()
  indexed = today.old_order(plan.folders).map(at => (filed[at].1, filed[at].2))
  expect indexed == indexed.sorted()
  for drawer in plan.drawers {
    expect_shortened_rightly(plan.label(drawer), drawer, drawer, plan, archive.new_alphabet)
  }

  for at, drawers in plan.drawers.chunks(archive.filling.drawers_per_cabinet) {
    (first, last) = (drawers[0], drawers[drawers.size - 1])
    expect_shortened_rightly(plan.cabinet_label(at), first, last, plan, archive.new_alphabet)
  }

  for position, folder in plan.folders {
    drawer = plan.drawer_of(position)
    for at, other in plan.drawers {
      expect leads_to(plan.label(other), folder, archive) == (at == drawer)
    }

    for cabinet in 0..plan.cabinet_count() {
      expect leads_to(plan.cabinet_label(cabinet), folder, archive)
        == (cabinet == drawer / archive.filling.drawers_per_cabinet)
    }

    last_tab =
      plan.sections.last_where(section => compare_with(plan.tab(section), folder, archive) >= 0)
    expect last_tab == plan.sections[plan.section_of(position)]
    expect last_tab.map(section => plan.tab(section)) == plan.tab_before(position)
  }
}

test "the printed labels lead to each file's drawer, and to no other" (
  sketches: List<Sketch>,
  preset: Preset,
  breaks: List<u8>,
) {
  var archive = sketched(sketches, preset, 0)
  archive.dividers = breaks.map(at => Divider { kind: :drawer, before: Int(at) % 12 + 1 })
  expect_true_labels(archive)
}

// Some pairs of these make one letter or number, such as С and х in 2018, or а and ’ in 2017.
const characters = "аСхИі2" + "_/.,()'’" + common_dashes + soft_hyphen + quotation_marks

type Few = List<u8> where 1 <= it.size <= 4

test "labels lead to each file, whatever punctuation or capitals the titles have" (
  stem: Few,
  titles: List<(Few, Bool)>,
  preset: Preset,
) {
  set_time_limit(120s)

  // Half of all the picks are letters and numbers, and half of the titles begin alike.
  all = characters.char_list()
  lines = titles.map(((picks, has_stem)) => {
    chars = (if has_stem { stem + picks } else { copy picks }).map(
      pick => all[Int(pick) / 2 % (if pick % 2 == 0 { 6 } else { all.size })]
    )
    "{Text.from_chars(chars)} 40"
  })

  var archive = archive_of(lines)
  archive.use_preset(preset)
  expect_true_labels(archive)
}

test "labels lead to a title with any mark before, between or after its letters, or alone" {
  (preset, mark) = (each(Preset.all), each(characters.char_list()[6..]))
  titles = "* ** *Сх С*х Сх* Сх С_*_х а*'х а'х 2*5 25 3 Е*л Э*л".replace("*", "{mark}")
  var archive = archive_of(titles.words().list().map(title => "{title} 100"))
  archive.use_preset(preset)
  expect_true_labels(archive)
}

test "every dash parts words in both orders, unless the alphabets have it in a letter" {
  (dash, is_in_letter) = (each(dashes.char_list()), each(false, true))
  titles = "Ел*т Эл*т Ел-т Ел_*_т Елб Ел*ш Ел_ә *Ел* 2*5 25 2_4 *".replace("*", "{dash}")
  var archive = archive_of(titles.words().list().map(title => "{title} 100"))

  // The labels' own dash can't be typed in a letter.
  if is_in_letter and dash != '–' {
    archive.old_alphabet = Alphabet.read("{archive.old_alphabet.write()} л{dash}")
    archive.new_alphabet = Alphabet.read("{archive.new_alphabet.write()} l{dash}")
  }

  expect_true_labels(archive)
}

test "labels lead to each file, whatever a clerk has done to the tables, dividers and cabinets" (
  edited: Edited,
  dividers: List<(Kind, u8)>,
  drawers_per_cabinet: DrawerCount,
) {
  set_time_limit(120s)
  var archive = edited.archive()
  archive.dividers = dividers.map(((kind, at)) => Divider { kind, before: Int(at) % 12 + 1 })
  archive.filling.drawers_per_cabinet = drawers_per_cabinet
  expect_true_labels(archive)
}

test "cabinets of every size are labeled, whether or not the last is full" {
  var archive = archive_of(List.filled_by(each(1, 12, 25), n => "Іс_{n / 2} 100"))
  archive.filling.drawers_per_cabinet = DrawerCount(each(1..13))
  expect_true_labels(archive)
}

test "a stress mark that makes another letter of the new alphabet is filed as that letter" {
  titles = ["Аб", "А\u{301}г", "Ад", "Әб", "Әд", "«А»\u{301}ж"]
  var archive = archive_of(titles.map(title => "{title} 100"))
  archive.use_preset(each(Preset.all))
  expect_true_labels(archive)
}

test "a number of any length is found, with or without zeros in front" {
  numbers = "0 7 007 70000000 999999999 1000000000 050140000123 060140000456 060140000457 А"
  expect_true_labels(archive_of(numbers.words().list().map(number => "БСН_{number} 100")))
}

test "numbers that fill a title are found" {
  (zeros, nines) = ("0".repeat(199), "9".repeat(199))
  numbers = ["9{nines}", "{nines}8", "1{zeros}", "0{nines}", "{zeros}1", "{zeros}0", "2"]
  expect_true_labels(archive_of(numbers.map(number => "{number} 100")))
}

// A title is a few stretches, each of one digit. Some end a number, and begin a word or another.
type Stretches = List<(u8, u8)> where 1 <= it.size <= 3

fn digits_of(stretches: Stretches) -> Text {
  stretches
    .map(((pick, length)) => {
      ["0", "1", "9"][pick % 3].repeat(Int(length) % 20 + 1)
        + ["", "", "", "-", "«", "а"][pick / 3 % 6]
    })
    .join("")
}

test "numbers of any length go by value, and the labels' words cover what their keys do" (
  stem: Stretches,
  drawn: List<(Stretches, Bool, Bool)>,
) {
  set_time_limit(120s)
  var lines = List<Text>(), titles = List<Text>()
  for (stretches, has_stem, is_on_file) in drawn[..min(drawn.size, 12)] {
    title = "{if has_stem { digits_of(stem) } else { "" }}{digits_of(stretches)}"
    if is_on_file { lines.push("{title} 40") }
    titles.push(title)
  }

  archive = archive_of(lines)
  expect_true_labels(archive)

  // The finder goes by the keys, so they have to agree with the words for a title not on file too.
  plan = Plan(archive)
  for title in titles {
    folder = shelf.folder_to_come(archive, title)
    for drawer in plan.drawers {
      expect drawer.label.covers(folder.key.ranks) == leads_to(plan.label(drawer), folder, archive)
    }
  }
}

// Some of these are filed alike, some begin others, and some come before the rest of a series'
// name.
const series_words = ["Іс", "ІС", "Іссапар", "а", "Ат", "Ш", "Шу", "2", "02", "5", "15", "2001"]
const series_gaps = ["_", ",_", "-", "/", "_№_", "_(", "_«"]

fn series_title(picks: [u8]) -> Text {
  picks.map(pick => series_words[pick % 12] + series_gaps[pick / 12 % 7]).join("").trim_suffix("_")
}

test "a series' labels are as short as can be read, and their words cover what their keys do" (
  name: Few,
  drawn: List<(Few, Bool)>,
  preset: Preset,
  drawers_per_cabinet: DrawerCount,
) {
  set_time_limit(120s)

  // The name is itself a title, and so are the words that follow it, by themselves.
  var lines: List<Text> = ["{series_title(name)} 40"], titles = List<Text>()
  for (picks, is_on_file) in drawn[..min(drawn.size, 12)] {
    if is_on_file { lines.push("{series_title(name + picks)} 40") }
    titles.extend([series_title(name + picks), series_title(picks)])
  }

  var archive = archive_of(lines)
  archive.use_preset(preset)
  archive.filling.drawers_per_cabinet = drawers_per_cabinet
  expect_true_labels(archive)

  plan = Plan(archive)
  for title in titles {
    folder = shelf.folder_to_come(archive, title.replace("_", " "))
    for drawer in plan.drawers {
      expect drawer.label.covers(folder.key.ranks) == leads_to(plan.label(drawer), folder, archive)
    }
  }
}
