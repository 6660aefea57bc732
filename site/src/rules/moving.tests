import ./examples { Sketch, archive_of, sketched }
import ./presets { Preset }
import ./archive
import ./refilling

test "only the file that's out of order is lifted from a drawer that keeps its files" {
  moving = Moving(Plan(archive_of(["Б 1", "В 1", "Д 1", "Е 1", "Ж 1"])))
  expect moving.journeys.map(journey => journey.fate)
    == [:stays, :stays, :stays, :stays, :reshuffled]
  expect moving.goes_behind(moving.journeys[4]) == 3
  expect moving.goes_behind(moving.journeys[0]) is none
}

test "the widest parting is of neighbors in one drawer" {
  // The new order is B D H V Z, and each file fills a drawer.
  moving = Moving(Plan(archive_of(["Б 99 1", "В 99 2", "Д 99 2", "З 99 3", "Х 99 4"])))
  (a, b) = moving.widest_parting() else panic("two do part")
  expect (a.to, b.to) == (4, 2)
  expect Moving(Plan(archive_of(["Б 1", "В 1"]))).widest_parting() is none
}

fn plain_longest_rise(numbers: [Size]) -> Int {
  var best = List<Int>()
  for at, number in numbers {
    var length = 1
    for earlier in 0..at {
      if numbers[earlier] < number { length = max(length, best[earlier] + 1) }
    }

    best.push(length)
  }

  best.max() else 0
}

test "the longest rise is as long as a plain search finds" (bytes: List<u8>) {
  numbers = bytes.map(number => Size(number))
  expect longest_rising(numbers).size == plain_longest_rise(numbers)
}

test "following the moving list turns today's drawers into the plan's" (
  sketches: List<Sketch>,
  preset: Preset,
  known: List<(u8, u8)>,
) {
  var made = sketched(sketches, preset, 20)
  for (which, drawer) in known {
    file = copy made.files.get(Int(which)) else continue
    entry = archive.Entry {
      title: file.title,
      thickness: file.thickness,
      drawer_today: Int(drawer) % 4 + 1,
    }

    made.correct(file.id, entry)
  }

  refilling.refill(edit made)
  plan = Plan(made)
  moving = Moving(plan)
  var room = Map<Int, List<Size>>(), trolley = Set<Size>()
  for position in moving.old_order {
    room.get_or_insert(moving.journeys[position].from, []).push(position)
  }

  // No more files are lifted from a drawer than have to be.
  for number, drawer in room {
    expect drawer.count(position => moving.journeys[position].fate == :stays)
      == plain_longest_rise(drawer.filter(position => plan.drawer_of(position) + 1 == number))
  }

  for journey in moving.to_take_out() {
    edit drawer = room.get_or_insert(journey.from, [])
    _ = drawer.remove(drawer.find(journey.position) else panic("it isn't in that drawer"))
    trolley.add(journey.position)
  }

  for journey in moving.to_put_in() {
    expect trolley.swap_remove(journey.position)
    edit drawer = room.get_or_insert(journey.to, [])
    slot = moving.goes_behind(journey)
      .map(neighbor => 1 + (drawer.find(neighbor) else panic("no neighbor")))
    drawer.insert(slot else 0, journey.position)
    expect drawer.sum(position => plan.folders[position].file.thickness) <= 100
  }

  expect trolley.size == 0
  room.retain((_, drawer) => not drawer.is_empty())
  expect room.size == plan.drawers.size
  for at, drawer in plan.drawers {
    expect room.get(at + 1)
      == List.filled_by(drawer.span.end - drawer.span.start, n => Size(drawer.span.start + n))
  }
}
