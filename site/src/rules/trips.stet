// The move, as trips of a trolley. `loading` proposes them, and what it proposes is checked here.
import ./archive { Depth, Trolley }
import ./loading { Passage }
import ./moving { Journey, Moving }
import ./plan { Plan }

// `finishes` has the drawers that no later trip touches.
pub data Trip {
  key number: Int,
  take_out: List<Passage>,
  put_in: List<Passage>,
  load: Int,
  finishes: List<Int>,
}

// `passages` are in the plan's order.
pub type Trips {
  pub readonly passages: List<Passage>,
  pub readonly all: List<Trip>,
  pub readonly trolley: Trolley,
  depth: Depth,
}
  claim every at, passage in @passages { passage.journey.position == at }
  claim every at, trip in @all { trip.number == at + 1 }
  // A file that stays is in no trip. Any other is in its own drawer by the end of the last.
  claim every passage in @passages {
    if passage.journey.fate == :stays {
      passage.lifted is none and passage.placed is none
    } else {
      passage.lifted is some(lifted)
        and passage.placed is some(placed)
        and 1 <= lifted <= placed <= @all.size
    }
  }
  // A trip takes out its own files, each once, and puts them all in, so the trolley ends empty.
  claim every trip in @all {
    is_permutation(trip.take_out, cargo_of(@passages, trip.number))
      and is_permutation(trip.put_in, trip.take_out)
  }
  claim every trip in @all { goes_front_to_back(trip) }
  // The trolley is never overloaded, since a trip of one file can be made by hand.
  claim every trip in @all {
    trip.load == trip.take_out.sum(passage => passage.journey.thickness)
      and (trip.load <= @trolley or trip.take_out.size == 1)
  }
  // A drawer that a trip puts a file into is within its depth when that trip is over.
  claim every passage in @passages {
    if passage.placed is some(trip) { paper_in(@passages, passage.journey.to, trip) <= @depth }
  }

spec fn cargo_of(passages: [Passage], trip: Int) -> [Passage] {
  passages.filter(passage => passage.lifted == trip or passage.placed == trip)
}

// The drawer that a file is in when a trip is over, or none while it's on the table.
spec fn drawer_after(passage: Passage, trip: Int) -> Int? {
  if passage.lifted is some(lifted) and trip < lifted {
    passage.journey.from
  } else if passage.placed is some(placed) and trip < placed {
    none
  } else {
    passage.journey.to
  }
}

spec fn paper_in(passages: [Passage], drawer: Int, trip: Int) -> Int {
  passages.sum(passage => {
    if drawer_after(passage, trip) == drawer { passage.journey.thickness } else { 0 }
  })
}

spec fn goes_front_to_back(trip: Trip) -> Bool {
  every later, b in trip.put_in {
    every a in trip.put_in[..later] {
      if a.placed == trip.number and b.placed == trip.number {
        a.journey.position <= b.journey.position
      }
    }
  }
}

pub fn Trips.new(plan: Plan, moving: Moving, trolley: Trolley) -> Trips {
  claim result.trolley == trolley and result.depth == plan.depth
  claim result.passages.size == moving.journeys.size
  claim every at, passage in result.passages { passage.journey == moving.journeys[at] }

  passages = loading.choose(moving.journeys, plan.depth, trolley)
  standing = as_they_stand(passages, moving)
  finishes = finished_drawers(passages)
  count = passages.filter_map(passage => passage.placed).max() else 0
  all = List.filled_by(count, at => trip(at + 1, standing, finishes.get(at + 1) else []))
  if not are_safe(passages, all, plan.depth, trolley) { panic("the trips break a rule") }
  Trips { passages, all, trolley, depth: plan.depth }
}

fn as_they_stand(passages: [Passage], moving: Moving) -> List<Passage> {
  claim if moving.journeys.size == passages.size { is_permutation(result, passages) }

  moving.as_they_stand().map(journey => passages[journey.position])
}

fn are_safe(passages: [Passage], all: [Trip], depth: Depth, trolley: Trolley) -> Bool {
  drawers = by_drawer(passages)
  all.all(trip => trip.load <= trolley or trip.take_out.size == 1) and passages.all(passage => {
    if passage.journey.fate == :stays { return passage.lifted is none and passage.placed is none }
    passage.lifted is some(lifted)
      and passage.placed is some(placed)
      and 1 <= lifted <= placed
      and drawers.get(passage.journey.to) is some(own)
      and held(own, passage.journey.to, placed) <= depth
  })
}

// The files that begin or end in each drawer, so that finding what one holds needs no others.
fn by_drawer(passages: [Passage]) -> Map<Int, List<Passage>> {
  claim every drawer: Int {
    every trip: Int {
      paper_in(result.get(drawer) else [], drawer, trip) == paper_in(passages, drawer, trip)
    }
  }

  claim every _, own in result {
    every passage in own { passages.has(passage) }
  }

  var drawers = Map<Int, List<Passage>>()
  for at, passage in passages {
    invariant every drawer: Int {
      every trip: Int {
        paper_in(drawers.get(drawer) else [], drawer, trip)
          == paper_in(passages[..at], drawer, trip)
      }
    }

    invariant every _, own in drawers {
      every other in own { passages.has(other) }
    }

    (from, to) = (passage.journey.from, passage.journey.to)
    drawers.get_or_insert(from, []).push(passage)
    if to != from { drawers.get_or_insert(to, []).push(passage) }
  }

  drawers
}

// Whether a file's lifting or its placing is still to come when a trip is over.
fn is_after(step: Int?, trip: Int) -> Bool { step is some(number) and number > trip }

// How much a drawer holds when a trip is over.
fn held(passages: [Passage], drawer: Int, trip: Int) -> Int {
  claim if every passage in passages {
    is_after(passage.placed, trip) or not is_after(passage.lifted, trip)
  } {
    result == paper_in(passages, drawer, trip)
  }

  passages.sum(passage => {
    is_yet_to_leave = passage.journey.from == drawer and is_after(passage.lifted, trip)
    has_come = passage.journey.to == drawer and not is_after(passage.placed, trip)
    if is_yet_to_leave or has_come { passage.journey.thickness } else { 0 }
  })
}

// The table comes after the drawers, both in taking out and in putting in.
fn trip(number: Int, standing: [Passage], finishes: [Int]) -> Trip {
  claim result.number == number
  claim is_permutation(result.take_out, cargo_of(standing, number))
  claim is_permutation(result.put_in, result.take_out)
  claim result.load == result.take_out.sum(passage => passage.journey.thickness)
  claim goes_front_to_back(result)

  cargo = standing.filter(passage => passage.lifted == number or passage.placed == number)
  Trip {
    number,
    take_out: cargo.sorted_by(passage => passage.lifted != number),
    put_in: cargo.sorted_by(passage => (passage.placed != number, passage.journey.position)),
    load: cargo.sum(passage => passage.journey.thickness),
    finishes: finishes.sorted(),
  }
}

// For each trip, the drawers that it's the last to touch.
fn finished_drawers(passages: [Passage]) -> Map<Int, List<Int>> {
  var last_trips = Map<Int, Int>()
  for passage in passages {
    Passage { journey, lifted: some(lifted), placed: some(placed) } = passage else continue
    last_trips[journey.from] = max(last_trips.get(journey.from) else lifted, lifted)
    last_trips[journey.to] = max(last_trips.get(journey.to) else placed, placed)
  }

  var finishes = Map<Int, List<Int>>()
  for drawer, last in last_trips { finishes.get_or_insert(last, []).push(drawer) }
  finishes
}

// The position of the folder that a file goes straight behind in a trip, or none for the front.
// A trip puts files in from front to back, so an earlier one of the same trip is there already.
pub fn Trips.goes_behind(self, journey: Journey, trip: Int) -> Size? {
  spec earlier = @passages[..journey.position]

  // That one is in the drawer to stay, and so is no other that the plan has between the two.
  claim if result is some(at) {
    at < earlier.size and is_there_to_stay(earlier[at], journey.to, trip)
  }

  claim every at, other in earlier {
    if is_there_to_stay(other, journey.to, trip) { result is some(nearest) and at <= nearest }
  }

  @passages[..journey.position].find_last_where(other => {
    other.journey.to == journey.to and not is_after(other.placed, trip)
  })
}

spec fn is_there_to_stay(passage: Passage, drawer: Int, trip: Int) -> Bool {
  is_yet_to_come = passage.placed is some(placed) and placed > trip
  drawer_after(passage, trip) == drawer and not is_yet_to_come
}

// Every file, in the order that they're first taken out, and then those that stay, as they stand.
pub fn Trips.as_first_lifted(self, moving: Moving) -> List<Passage> {
  claim if moving.journeys.size == @passages.size { is_permutation(result, @passages) }

  as_they_stand(@passages, moving).sorted_by(passage => passage.lifted else @all.size + 1)
}

// It's 0 if no table is needed.
pub fn Trips.most_on_table(self) -> Int {
  var on_table = 0, most = 0
  for trip in @all {
    for passage in trip.take_out {
      if passage.placed != trip.number { on_table += passage.journey.thickness }
      if passage.lifted != trip.number { on_table -= passage.journey.thickness }
    }

    most = max(most, on_table)
  }

  most
}
