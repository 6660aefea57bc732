import ./archive { Divider }
import ./examples { archive_of }

fn drawers_of(plan: Plan) -> List<Text> {
  plan.drawers.map(drawer => "{plan.label(drawer)}: {plan.load(drawer)}")
}

fn five_files() -> Archive {
  archive_of(["Шу 30", "Ақсу 60", "Ақтау 40", "Есіл 1", "Жем 100"])
}

test "with no dividers, a drawer is filled until the next file won't fit" {
  expect drawers_of(Plan(five_files())) == ["A: 100", "E: 1", "J: 100", "Ş: 30"]
}

test "a drawer begins at each of its dividers, and a section at each card too" {
  var archive = five_files()
  archive.dividers = [Divider { kind: :drawer, before: 3 }, Divider { kind: :card, before: 4 }]
  plan = Plan(archive)
  expect drawers_of(plan) == ["A – Aqs: 60", "Aqt – E: 41", "J: 100", "Ş: 30"]
  expect plan.sections.map(section => plan.tab(section)) == ["A", "Aqt", "E", "J", "Ş"]
  expect plan.sections_in(plan.drawers[1]) == Span { start: 1, end: 3 }
  expect List.filled_by(5, at => Int(plan.drawer_of(at))) == [0, 1, 1, 2, 3]
}

test "a cabinet's label runs from its first drawer to its last" {
  var archive = five_files()
  archive.filling.drawers_per_cabinet = 3
  plan = Plan(archive)
  expect plan.cabinet_count() == 2 and plan.cabinet_of(2) == 0 and plan.cabinet_of(3) == 1
  expect plan.cabinet_label(0) == "A – J" and plan.cabinet_label(1) == "Ş"
}

test "an empty archive needs no cabinet" {
  plan = Plan(archive_of([]))
  expect plan.drawers == [] and plan.cabinet_count() == 0
}
