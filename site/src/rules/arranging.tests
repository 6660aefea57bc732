import ./examples { Sketch, archive_of, sketched }
import ./refilling { refill }

// Three drawers of 100 mm, which hold 70, 75 and 50. The second has a card in front of F.
fn three_drawers() -> Archive {
  var made = archive_of(["А 30", "Б 40", "Д 20", "Е 25", "Ф 30", "Г 50"])
  made.dividers = [
    Divider { kind: :drawer, before: 3 },
    Divider { kind: :card, before: 5 },
    Divider { kind: :drawer, before: 6 },
  ]

  made
}

fn after(shifts: [Shift]) -> Text {
  var made = three_drawers()
  for shift in shifts { make(edit made, Plan(made), shift) }
  plan = Plan(made)
  var drawn = ""
  for at, folder in plan.folders {
    mark = if is_occupied(plan, :drawer, at) {
      "|"
    } else if is_occupied(plan, :card, at) {
      "/"
    } else {
      ""
    }

    drawn.add("{mark}{folder.new_title}")
  }

  drawn
}

expect after([]) == "|AB|DE/F|G"
expect after([Shift { kind: :drawer, from: 2, to: 3 }]) == "|ABD|E/F|G"
expect after([Shift { kind: :drawer, to: 1 }]) == "|A|B|DE/F|G"
expect after([Shift { kind: :card, from: 4, to: 1 }]) == "|A/B|DEF|G"
expect after([Shift { kind: :card, from: 4 }]) == "|AB|DEF|G"

test "a card comes back when the drawer's divider that hid it moves on" {
  onto_card = Shift { kind: :drawer, from: 5, to: 4 }
  expect after([onto_card]) == "|AB|DE|FG"
  expect after([onto_card, Shift { kind: :drawer, from: 4, to: 5 }]) == "|AB|DE/F|G"
}

test "a drawer's divider isn't pinned by a pinned card that it hides" {
  var made = three_drawers()
  set_pinned(edit made, :card, 3, true)
  expect is_pinned(made, :card, 3) and not is_pinned(made, :drawer, 3)
}

test "a shift that can't be made is refused, with the reason" {
  expect after([Shift { kind: :drawer, from: 2, to: 4 }]) fails Objection.overfull(
    Load { drawer: 1, thickness: 115 },
    100,
  )
  expect after([Shift { kind: :drawer, from: 5 }]) fails Objection.overfull(
    Load { drawer: 2, thickness: 125 },
    100,
  )
  expect after([Shift { kind: :card, from: 4, to: 2 }]) fails Objection.occupied
  expect after([Shift { kind: :drawer, from: 2, to: 0 }]) fails Objection.no_gap
  expect after([Shift { kind: :card, from: 4, to: 6 }]) fails Objection.no_gap
}

test "a trial gives the loads of just the drawers that change" {
  expect try_out(Plan(three_drawers()), Shift { kind: :drawer, from: 5, to: 4 })
    == [Load { drawer: 2, thickness: 45 }, Load { drawer: 3, thickness: 80 }]
}

test "a card that's nudged hops over a drawer's divider" {
  plan = Plan(three_drawers())
  expect nudge(plan, :card, 3, false).to == 1
  expect nudge(plan, :drawer, 5, false).to == 4
}

test "a point is nearest to the gap on its side of a folder's middle" {
  plan = Plan(three_drawers())
  gaps = [-5.0, 9.9, 10.0, 32.0, 33.0, 61.0, 500.0].map(
    mm => Int(nearest_gap(plan, plan.drawers[1], mm))
  )
  expect gaps == [2, 2, 3, 3, 4, 5, 5]
}

test "moving a drawer's divider moves no other" (sketches: List<Sketch>, moves: List<(u8, u8)>) {
  var made = sketched(sketches, :umlauts, 30)
  refill(edit made)
  for (which, target) in moves[..min(moves.size, 5)] {
    plan = Plan(made)
    if plan.drawers.size < 2 { return }
    from = plan.drawers[1 + Int(which) % (plan.drawers.size - 1)].span.start
    to = Size(max(from + Int(target) % 5 - 2, 0))
    make(edit made, plan, Shift { kind: :drawer, from, to }) catch _ { continue }
    expect starts(Plan(made).drawers)
      == starts(plan.drawers).map(at => if at == from { to } else { at }).sorted()
    expect is_pinned(made, :drawer, plan.folders[to].file.id)
  }
}

// A plain model of the cabinets: where the dividers of each kind stand, hidden cards included.
type Marks = List<(Kind, Int)>

// The marks after a shift, or none if a clerk with real drawers couldn't make it.
fn shifted(marks: Marks, shift: Shift, thicknesses: [Int]) -> Marks? {
  var moved = marks.filter(((kind, at)) => kind != shift.kind or shift.from != at)
  if shift.to is some(to) {
    if to == 0 or to == thicknesses.size { return none }
    if moved.has((:drawer, to)) or moved.has((shift.kind, to)) { return none }
    moved.push((shift.kind, to))
  }

  var load = 0
  for at, thickness in thicknesses {
    load = thickness + if moved.has((:drawer, at)) { 0 } else { load }
    if load > 100 { return none }
  }

  moved
}

type Deed = put_in | move | take_out
type Deeds = List<(Deed, Kind, u8, u8)> where it.size <= 12

test "any divider is put in, moved or taken out just as in a plain model" (
  sketches: List<Sketch>,
  deeds: Deeds,
) {
  var made = sketched(sketches, :umlauts, 30)
  if made.files.size < 2 { return }
  refill(edit made)
  var plan = Plan(made)
  thicknesses = plan.folders.map(folder => Int(folder.file.thickness))
  var marks: Marks = made.dividers.map(divider => {
    at = plan.folders.find_where(folder => folder.file.id == divider.before) else panic("no file")
    (divider.kind, Int(at))
  })

  for (deed, new_kind, source, target) in deeds {
    (from, to) = (1 + Int(source) % (thicknesses.size - 1), Int(target) % (thicknesses.size + 1))
    shift = match (deed, plan.divider_at(from)) {
      (:move, some(kind)) => Shift { kind, from, to }
      (:take_out, some(kind)) => Shift { kind, from }
      else => Shift { kind: new_kind, to }
    }

    marks = shifted(marks, shift, thicknesses) else {
      expect make(edit made, plan, shift) fails _
      continue
    }

    make(edit made, plan, shift)
    plan = Plan(made)
    for at in 1..thicknesses.size {
      expect plan.divider_at(at) == Kind.all.first_where(kind => marks.has((kind, at)))
    }
  }
}
