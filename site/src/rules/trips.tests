import ./archive { Archive, Entry }
import ./examples { Sketch, archive_of, sketched }
import ./presets { Preset }
import ./refilling
import ./sample

// Does each line as the clerk would, with the drawers as lists of files, and returns how many
// drawers the trips open between them.
fn act_out(plan: Plan, moving: Moving, trips: Trips) -> Int {
  var drawers = Map<Int, List<Size>>(), on_table = List<Size>(), to_stay = Set<Size>()
  for journey in moving.as_they_stand() {
    drawers.get_or_insert(journey.from, []).push(journey.position)
    if journey.fate == :stays { to_stay.add(journey.position) }
  }

  var touched = Set<Int>(), finished = Set<Int>(), opened = 0, most_on_table = 0
  var first_lifted = List<Size>()
  for at, trip in trips.all {
    expect trip.number == at + 1
    var on_trolley = List<Size>(), open = Set<Int>(), last_taken = (0, 0), last_put = -1
    for passage in trip.take_out {
      (position, from) = (passage.journey.position, passage.journey.from)
      expect not to_stay.has(position)
      on_trolley.push(position)
      if passage.lifted == trip.number {
        slot = take_from(edit drawers.get_or_insert(from, []), position)
        expect last_taken <= (from, slot)
        last_taken = (from, slot)
        open.add(from)
        first_lifted.push(position)
      } else {
        _ = take_from(edit on_table, position)
        expect passage.placed == trip.number
      }
    }

    expect trip.load == paper(plan, on_trolley)
    expect 0 < trip.load <= trips.trolley or on_trolley.size == 1
    for passage in trip.put_in {
      (position, to) = (passage.journey.position, passage.journey.to)
      _ = take_from(edit on_trolley, position)
      if passage.placed != trip.number {
        on_table.push(position)
        continue
      }

      expect last_put < position
      last_put = position
      edit drawer = drawers.get_or_insert(to, [])
      if trips.goes_behind(passage.journey, trip.number) is some(neighbor) {
        expect to_stay.has(neighbor)
        drawer.insert(1 + (drawer.find(neighbor) else panic("no neighbor")), position)
      } else {
        drawer.insert(0, position)
      }

      expect paper(plan, drawer) <= plan.depth
      to_stay.add(position)
      open.add(to)
    }

    expect on_trolley.is_empty()
    for drawer in open {
      expect not finished.has(drawer)
      touched.add(drawer)
    }

    for drawer in trip.finishes {
      expect open.has(drawer) and not finished.has(drawer)
      finished.add(drawer)
    }

    opened += open.size
    most_on_table = max(most_on_table, paper(plan, on_table))
  }

  expect on_table.is_empty() and finished == touched and trips.most_on_table() == most_on_table
  staying = moving.as_they_stand().filter(it => it.fate == :stays).map(it => it.position)
  expect trips.as_first_lifted(moving).map(it => it.journey.position) == first_lifted + staying
  drawers.retain((_, drawer) => not drawer.is_empty())
  expect drawers.size == plan.drawers.size
  for at, drawer in plan.drawers {
    expect drawers.get(at + 1)
      == List.filled_by(drawer.span.end - drawer.span.start, n => Size(drawer.span.start + n))
  }

  opened
}

fn take_from(edit files: List<Size>, position: Size) -> Size {
  slot = files.find(position) else panic("it isn't there")
  _ = files.remove(slot)
  slot
}

fn paper(plan: Plan, positions: [Size]) -> Int {
  positions.sum(position => plan.folders[position].file.thickness)
}

fn acted_out(take made: Archive, trolley: Trolley) -> (Trips, Int) {
  refilling.refill(edit made)
  plan = Plan(made)
  trips = Trips(plan, Moving(plan), trolley)
  opened = act_out(plan, Moving(plan), trips)
  (trips, opened)
}

test "following the trips turns today's drawers into the plan's" (
  sketches: List<Sketch>,
  preset: Preset,
  has_growth: Bool,
  known: List<u8?>,
  size: u8,
) {
  var made = sketched(sketches, preset, if has_growth { 20 } else { 0 })
  for which, drawer in known {
    file = copy made.files.get(which) else continue
    drawer_today = drawer.map(number => archive.DrawerNumber(Int(number) % 6 + 1))
    made.correct(file.id, Entry { title: file.title, thickness: file.thickness, drawer_today })
  }

  _ = acted_out(made, 50 + Int(size))
}

test "the sample can be moved with any trolley, with or without room for growth" {
  var made = sample.ministry()
  made.filling.growth_percent = each(0, 20)
  made.set_depth(each(100, 400))
  _ = acted_out(made, each(50, 130, 800, 5000))
}

test "a thousand files in full drawers take at most 32 trips, of eight drawers on average" {
  set_time_limit(120s)
  lines = List.filled_by(1000, n => "{["Вагон", "Дала"][n / 500]}_{n % 500 + 1} 20 {n / 20 + 1}")
  (trips, opened) = acted_out(archive_of(lines, depth: 400, growth: 20), 800)
  expect trips.all.sum(trip => trip.take_out.size) == 1000 and trips.most_on_table() == 0
  expect trips.all.size <= 32 and opened <= 8 * trips.all.size
}

test "a proposal that overloads the trolley or a drawer, or leaves a file behind, is turned down" {
  (trips, _) = acted_out(archive_of(["Вагон 60 1", "Дала 60 2"]), 120)
  expect are_safe(trips.passages, trips.all, 100, 120)
  expect not are_safe(trips.passages, trips.all, 100, 119)
  slips: List<(Int?, Int?)> = [(2, 2), (none, none), (1, none), (none, 1), (0, 0), (2, 1)]
  for (lifted, placed) in slips {
    var passages = copy trips.passages
    (passages[0].lifted, passages[0].placed) = (lifted, placed)
    expect not are_safe(passages, trips.all, 100, 120)
  }
}
