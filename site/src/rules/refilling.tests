import ./examples { Sketch, archive_of, sketched }
import ./plan { Plan }
import ./presets { Preset }
import ./alphabet

fn refilled(take archive: Archive) -> List<Text> {
  refill(edit archive)
  plan = Plan(archive)
  plan.drawers.map(drawer => "{plan.label(drawer)}: {plan.load(drawer)}")
}

test "a break goes where one letter will do, though another would be more even" {
  files: List<Text> = ["Абай 20", "Арал 20", "Балқаш 20", "Балық 20", "Бейнеу 20", "Жем 20"]
  expect refilled(archive_of(files)) == ["A: 40", "B – J: 80"]
}

test "among breaks that are as short, the most even is taken" {
  expect refilled(archive_of(["А 30", "Б 30", "Д 30", "Е 30"])) == ["A – B: 60", "D – E: 60"]
}

test "room is left for growth, except beside a file that takes it all" {
  files: List<Text> = ["А 40", "Б 40", "Д 41", "Е 40", "Ф 95"]
  expect refilled(archive_of(files, growth: 20)) == ["A – B: 80", "D: 41", "E: 40", "F: 95"]
}

test "titles that are spelled alike share a drawer for as long as they fit" {
  expect refilled(archive_of(["Елтай 50", "Эльтай 50"], growth: 20)) == ["E: 100"]
  expect refilled(archive_of(["Елтай 50", "Эльтай 51"], growth: 20))
    == ["E – “Eltai” (Елтай, № 1): 50", "“Eltai” (Эльтай, № 2): 51"]
}

test "a pinned divider stays with its file when the alphabet changes" {
  var archive = archive_of(["Абай 10", "Шу 10", "Тараз 10", "Зайсан 10"])
  archive.dividers = [Divider { kind: :drawer, before: 2, is_pinned: true }]
  expect refilled(archive) == ["A: 10", "Ş – Z: 30"]
  archive.use_preset(:acutes)
  expect refilled(archive) == ["A – Z: 30", "Sh: 10"]
}

test "cards are spaced from a pinned card, and not as if it weren't there" {
  var made = archive_of(["А 20", "Б 20", "Д 20", "Е 20"])
  made.filling.spacing = 60
  pin = Divider { kind: :card, before: 2, is_pinned: true }
  made.dividers = [pin]
  refill(edit made)
  expect made.dividers == [pin]
  unpin_all(edit made)
  expect made.dividers == [Divider { kind: :card, before: 3 }]
}

test "only a change that a refill goes by calls for one" {
  before = archive_of(["Абай 10"])
  var after = copy before
  after.correct(1, archive.Entry { title: "Абай", thickness: 10, drawer_today: 7 })
  after.filling.drawers_per_cabinet = 2
  expect not needs_refill(before, after)
  after.correct(1, archive.Entry { title: "Абай", thickness: 11 })
  expect needs_refill(before, after)

  // The old order decides between namesakes, so it can move a file from one drawer to the next.
  var reordered = copy before
  reordered.old_alphabet = alphabet.Alphabet.read("й б а")
  expect needs_refill(before, reordered)
}

type Change = title | added | removed | spelling | new_order | depth | growth | spacing

test "each change that could move a divider calls for a refill by itself" {
  before = archive_of(["Абай 10"])
  var after = copy before
  match each(Change.all) {
    :title => after.correct(1, archive.Entry { title: "Шу", thickness: 10 })
    :added => _ = after.add(archive.Entry { title: "Абай", thickness: 10 })
    :removed => after.remove([1])
    :spelling => after.spellings[0].after = "z"
    :new_order => after.new_alphabet = alphabet.Alphabet.read("i b a")
    :depth => after.set_depth(101)
    :growth => after.filling.growth_percent = 1
    :spacing => after.filling.spacing = 20
  }

  expect needs_refill(before, after)
}

test "a refill keeps its limits and its pins" (
  sketches: List<Sketch>,
  preset: Preset,
  growth: archive.GrowthPercent,
  pins: List<(Kind, u8)>,
  extra_depth: u8,
  extra_spacing: u8,
) {
  (depth, spacing) = (100 + Int(extra_depth), 20 + Int(extra_spacing))
  var made = sketched(sketches, preset, growth)
  made.set_depth(depth)
  made.filling.spacing = spacing
  if made.files.is_empty() { return }
  made.dividers = pins.map(((kind, at)) => {
    Divider { kind, before: made.files[Int(at) % made.files.size].id, is_pinned: true }
  })

  refill(edit made)
  plan = Plan(made)
  expect_limit(plan, plan.drawers, depth - (depth * growth).ceil_div(100))
  expect_limit(plan, plan.sections, spacing)
  for divider in made.dividers {
    runs = if divider.kind == :drawer { plan.drawers[..] } else { plan.sections[..] }
    expect runs.any(run => plan.folders[run.span.start].file.id == divider.before)
  }

  // The packer never had to add a break of its own.
  for drawer in plan.drawers[1..] {
    first = plan.folders[drawer.span.start].file.id
    expect made.dividers.any(divider => divider.kind == :drawer and divider.before == first)
  }
}

fn expect_limit(plan: Plan, runs: [plan.Run], limit: Int) {
  for run in runs {
    (first, last) = (plan.folders[run.span.start], plan.folders[run.span.end - 1])
    expect plan.load(run) <= limit or shelf.are_spelled_alike(first, last)
  }
}

test "long numbers get the breaks that short ones would" (files: List<(u8, u8)>, length: u8) {
  breaks = ["", "7".repeat(9 + Int(length) % 80)].map(padding => {
    lines =
      files.map(((year, number)) => "{padding}{year % 4}_{padding}{number} {15 + number % 20}")
    var made = archive_of(lines)
    refill(edit made)
    made.dividers
  })

  expect breaks[0] == breaks[1]
}
