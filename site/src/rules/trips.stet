// The move, as trips of a trolley. `loading` proposes them, and what it proposes is checked here.
import ./archive { Depth, Trolley }
import ./loading { Parcel }
import ./moving { Journey, Moving }
import ./plan { Plan }

// A file's journey, with the trip that takes it out of today's drawer and the one that puts it into
// its own. Trips count from 1, and both are 0 for a file that stays.
pub data Passage { journey: Journey, thickness: Int, lifted: Int, placed: Int }

pub fn Passage.is_set_aside(self) -> Bool { @lifted < @placed }

// The drawer that it's in when a trip is over, or none while it's on the table.
spec fn Passage.drawer_after(self, trip: Int) -> Int? {
  if trip < @lifted { @journey.from } else if trip < @placed { none } else { @journey.to }
}

// `finishes` has the drawers that no later trip touches.
pub data Trip {
  key number: Int,
  take_out: List<Passage>,
  put_in: List<Passage>,
  load: Int,
  finishes: List<Int>,
}

// `passages` are in the plan's order.
pub type Trips {
  pub readonly passages: List<Passage>,
  pub readonly all: List<Trip>,
  pub readonly trolley: Trolley,
  depth: Depth,
}
  claim every at, passage in @passages { passage.journey.position == at }
  claim every at, trip in @all { trip.number == at + 1 }
  // A file that stays is in no trip. Any other is in its own drawer by the end of the last.
  claim every passage in @passages {
    if passage.journey.fate == :stays {
      passage.lifted == 0 and passage.placed == 0
    } else {
      1 <= passage.lifted <= passage.placed <= @all.size
    }
  }
  // A trip takes out its own files, each once, and puts them all in, so the trolley ends empty.
  claim every trip in @all {
    is_permutation(trip.take_out, cargo_of(@passages, trip.number))
      and is_permutation(trip.put_in, trip.take_out)
  }
  claim every trip in @all { goes_front_to_back(trip) }
  // The trolley is never overloaded, since a trip of one file can be made by hand.
  claim every trip in @all {
    trip.load == trip.take_out.sum(passage => passage.thickness)
      and (trip.load <= @trolley or trip.take_out.size == 1)
  }
  // A drawer that a trip puts a file into is within its depth when that trip is over.
  claim every passage in @passages {
    passage.journey.fate == :stays
      or paper_in(@passages, passage.journey.to, passage.placed) <= @depth
  }

spec fn cargo_of(passages: [Passage], trip: Int) -> [Passage] {
  passages.filter(passage => trip == passage.lifted or trip == passage.placed)
}

spec fn paper_in(passages: [Passage], drawer: Int, trip: Int) -> Int {
  passages.sum(passage => if passage.drawer_after(trip) == drawer { passage.thickness } else { 0 })
}

spec fn goes_front_to_back(trip: Trip) -> Bool {
  every later, b in trip.put_in {
    every a in trip.put_in[..later] {
      if a.placed == trip.number and b.placed == trip.number {
        a.journey.position <= b.journey.position
      }
    }
  }
}

pub fn Trips.new(plan: Plan, moving: Moving, trolley: Trolley) -> Trips {
  claim result.trolley == trolley and result.depth == plan.depth
  claim result.passages.size == moving.journeys.size
  claim every at, passage in result.passages {
    passage.journey == moving.journeys[at] and passage.thickness == plan.folders[at].file.thickness
  }

  parcels = moving.journeys.map(journey => Parcel {
    thickness: plan.folders[journey.position].file.thickness,
    from: journey.from,
    to: journey.to,
    stays: journey.fate == :stays,
  })

  timings = loading.choose(parcels, plan.depth, trolley)
  passages = moving.journeys.map(journey => Passage {
    journey,
    thickness: plan.folders[journey.position].file.thickness,
    lifted: timings[journey.position].lifted,
    placed: timings[journey.position].placed,
  })

  standing = as_they_stand(passages, moving)
  finishes = finished_drawers(passages)
  count = passages.map(passage => passage.placed).max() else 0
  all = List.filled_by(count, at => trip(at + 1, standing, finishes.get(at + 1) else []))
  if not are_safe(passages, all, plan.depth, trolley) { panic("the trips break a rule") }
  Trips { passages, all, trolley, depth: plan.depth }
}

fn as_they_stand(passages: [Passage], moving: Moving) -> List<Passage> {
  claim if moving.journeys.size == passages.size { is_permutation(result, passages) }

  moving.as_they_stand().map(journey => passages[journey.position])
}

fn are_safe(passages: [Passage], all: [Trip], depth: Depth, trolley: Trolley) -> Bool {
  all.all(trip => trip.load <= trolley or trip.take_out.size == 1) and passages.all(passage => {
    if passage.journey.fate == :stays { return passage.lifted == 0 and passage.placed == 0 }
    1 <= passage.lifted <= passage.placed
      and held(passages, passage.journey.to, passage.placed) <= depth
  })
}

// How much a drawer holds when a trip is over.
fn held(passages: [Passage], drawer: Int, trip: Int) -> Int {
  claim if every passage in passages { passage.lifted <= passage.placed } {
    result == paper_in(passages, drawer, trip)
  }

  passages.sum(passage => {
    is_yet_to_leave = passage.journey.from == drawer and passage.lifted > trip
    has_come = passage.journey.to == drawer and passage.placed <= trip
    if is_yet_to_leave or has_come { passage.thickness } else { 0 }
  })
}

// The table comes after the drawers, both in taking out and in putting in.
fn trip(number: Int, standing: [Passage], finishes: [Int]) -> Trip {
  claim result.number == number
  claim is_permutation(result.take_out, cargo_of(standing, number))
  claim is_permutation(result.put_in, result.take_out)
  claim result.load == result.take_out.sum(passage => passage.thickness)
  claim goes_front_to_back(result)

  cargo = standing.filter(passage => passage.lifted == number or passage.placed == number)
  Trip {
    number,
    take_out: cargo.sorted_by(passage => passage.lifted < number),
    put_in: cargo.sorted_by(passage => (passage.placed > number, passage.journey.position)),
    load: cargo.sum(passage => passage.thickness),
    finishes: finishes.sorted(),
  }
}

// For each trip, the drawers that it's the last to touch.
fn finished_drawers(passages: [Passage]) -> Map<Int, List<Int>> {
  var last_trips = Map<Int, Int>()
  for passage in passages {
    (from, to) = (passage.journey.from, passage.journey.to)
    last_trips[from] = max(last_trips.get(from) else 0, passage.lifted)
    last_trips[to] = max(last_trips.get(to) else 0, passage.placed)
  }

  var finishes = Map<Int, List<Int>>()
  for drawer, last in last_trips { finishes.get_or_insert(last, []).push(drawer) }
  finishes
}

// The position of the folder that this one goes straight behind, or none if it goes at the front.
// A trip puts files in from front to back, so an earlier one of the same trip is there already.
pub fn Trips.goes_behind(self, passage: Passage) -> Size? {
  spec earlier = @passages[..passage.journey.position]

  // That one is in the drawer to stay, and so is no other that the plan has between the two.
  claim if result is some(at) { at < earlier.size and is_there_for(earlier[at], passage) }
  claim every at, other in earlier {
    if is_there_for(other, passage) { result is some(nearest) and at <= nearest }
  }

  @passages[..passage.journey.position].find_last_where(other => {
    other.journey.to == passage.journey.to and other.placed <= passage.placed
  })
}

spec fn is_there_for(other: Passage, passage: Passage) -> Bool {
  other.placed <= passage.placed and other.drawer_after(passage.placed) == passage.journey.to
}

// Every file, in the order that they're first taken out, and then those that stay, as they stand.
pub fn Trips.as_first_lifted(self, moving: Moving) -> List<Passage> {
  claim if moving.journeys.size == @passages.size { is_permutation(result, @passages) }

  as_they_stand(@passages, moving)
    .sorted_by(passage => (passage.journey.fate == :stays, passage.lifted))
}

// It's 0 if no table is needed.
pub fn Trips.most_on_table(self) -> Int {
  var on_table = 0, most = 0
  for trip in @all {
    for passage in trip.take_out {
      if passage.placed > trip.number { on_table += passage.thickness }
      if passage.lifted < trip.number { on_table -= passage.thickness }
    }

    most = max(most, on_table)
  }

  most
}
