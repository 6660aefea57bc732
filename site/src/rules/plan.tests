import ./alphabet { Alphabet }
import ./archive { Divider }
import ./examples { Sketch, archive_of, sketched }
import ./presets { Preset }

fn drawers_of(plan: Plan) -> List<Text> {
  plan.drawers.map(drawer => "{plan.label(drawer)}: {plan.load(drawer)}")
}

fn five_files() -> Archive {
  archive_of(["Шу 30", "Ақсу 60", "Ақтау 40", "Есіл 1", "Жем 100"])
}

test "with no dividers, a drawer is filled until the next file won't fit" {
  expect drawers_of(Plan(five_files())) == ["A: 100", "E: 1", "J: 100", "Ş: 30"]
}

test "a drawer begins at each of its dividers, and a section at each card too" {
  var archive = five_files()
  archive.dividers = [Divider { kind: :drawer, before: 3 }, Divider { kind: :card, before: 4 }]
  plan = Plan(archive)
  expect drawers_of(plan) == ["A – Aqs: 60", "Aqt – E: 41", "J: 100", "Ş: 30"]
  expect plan.sections.map(section => plan.tab(section)) == ["A", "Aqt", "E", "J", "Ş"]
  expect plan.sections_in(plan.drawers[1]) == Span { start: 1, end: 3 }
  expect List.filled_by(5, at => Int(plan.drawer_of(at))) == [0, 1, 1, 2, 3]
}

test "a cabinet's label runs from its first drawer to its last" {
  var archive = five_files()
  archive.filling.drawers_per_cabinet = 3
  plan = Plan(archive)
  expect plan.cabinet_count() == 2 and plan.cabinet_of(2) == 0 and plan.cabinet_of(3) == 1
  expect plan.cabinet_label(0) == "A – J" and plan.cabinet_label(1) == "Ş"
}

test "an empty archive needs no cabinet" {
  plan = Plan(archive_of([]))
  expect plan.drawers == [] and plan.cabinet_count() == 0
}

// What follows is a clerk who has only the printed labels and the two alphabets. She shares no code
// with the keys or the labels, so this tests the wording, which the proofs stop short of.

// Writes each letter, number and space of a title as nine digits, so that text order is filing
// order.
fn in_digits(title: Str, alphabet: Alphabet) -> Text {
  var rest = title.trim(), digits = ""
  while not rest.is_empty() {
    number = rest[..rest.bytes.skip(0, ascii_set("2"))]
    letter = alphabet.letters.filter(it => rest.starts_with(it.small)).max_by(it => it.small.size)
    (rank, size) = if letter is some(found) {
      (100_000 + (alphabet.letters.find(found) else 0), found.small.size)
    } else if not number.is_empty() {
      (number.to_int() else 0, number.size)
    } else if rest.starts_with(" ") {
      (1, rest.size - rest.trim_start().size)
    } else {
      (200_000, rest.first_chars(1).size)
    }

    digits.add(rank.zero_pad(9))
    rest = rest[size..]
  }

  digits
}

// How a file compares with one end of a label: below 0 if it's before, and 0 if that end covers it.
fn compare_with(ending: Str, folder: Folder, archive: Archive) -> Int {
  title = in_digits(folder.new_title, archive.new_alphabet)
  (quoted, some(note)) = ending.trim_prefix("“").cut_text("”") else {
    start = in_digits(ending, archive.new_alphabet)
    return if title.starts_with(start) { 0 } else if title < start { -1 } else { 1 }
  }

  named = in_digits(quoted, archive.new_alphabet)
  if title != named {
    return if title < named { -1 } else { 1 }
  }

  (old_title, some(number)) = note.trim_prefix(" (").trim_suffix(")").cut_text(", № ") else return 0
  ours = (in_digits(folder.file.title, archive.old_alphabet), Int(folder.file.id))
  theirs = (in_digits(old_title, archive.old_alphabet), number.to_int() else 0)
  if ours == theirs { 0 } else if ours < theirs { -1 } else { 1 }
}

fn leads_to(label: Str, folder: Folder, archive: Archive) -> Bool {
  (from, to) = label.cut_text(" – ")
  compare_with(from, folder, archive) >= 0 and compare_with(to else from, folder, archive) <= 0
}

test "the printed labels lead to each file's drawer, and to no other" (
  sketches: List<Sketch>,
  preset: Preset,
  breaks: List<u8>,
) {
  var archive = sketched(sketches, preset, 0)
  archive.dividers = breaks.map(at => Divider { kind: :drawer, before: Int(at) % 12 + 1 })
  plan = Plan(archive)
  for position, folder in plan.folders {
    drawer = plan.drawer_of(position)
    for at, other in plan.drawers {
      expect leads_to(plan.label(other), folder, archive) == (at == drawer)
    }

    for cabinet in 0..plan.cabinet_count() {
      expect leads_to(plan.cabinet_label(cabinet), folder, archive) == (cabinet == drawer / 4)
    }

    last_tab =
      plan.sections.last_where(section => compare_with(plan.tab(section), folder, archive) >= 0)
    expect last_tab == plan.sections[plan.section_of(position)]
  }
}
