// The move, as trips of a trolley. `loading` proposes them, and what it proposes is checked here.
import ./archive { Depth, Trolley }
import ./loading { Parcel }
import ./moving { Journey, Moving }
import ./plan { Plan }

// A file's journey, with the trip that takes it out of today's drawer and the one that puts it into
// its own. Trips count from 1, and both are 0 for a file that stays.
pub data Passage { journey: Journey, thickness: Int, lifted: Int, placed: Int }

pub fn Passage.is_set_aside(self) -> Bool { @lifted < @placed }

fn Passage.rides_in(self, trip: Int) -> Bool { @lifted == trip or @placed == trip }

// The drawer that it's in when a trip is over, or none while it's on the table.
fn Passage.drawer_after(self, trip: Int) -> Int? {
  if trip < @lifted { @journey.from } else if trip < @placed { none } else { @journey.to }
}

// `finishes` has the drawers that no later trip touches.
pub data Trip {
  key number: Int,
  take_out: List<Passage>,
  put_in: List<Passage>,
  load: Int,
  finishes: List<Int>,
}

// `passages` are in the plan's order.
pub type Trips {
  pub readonly passages: List<Passage>,
  pub readonly all: List<Trip>,
  pub readonly trolley: Trolley,
  depth: Depth,
}

pub fn Trips.new(plan: Plan, moving: Moving, trolley: Trolley) -> Trips {
  parcels = moving.journeys.map(journey => Parcel {
    thickness: plan.folders[journey.position].file.thickness,
    from: journey.from,
    to: journey.to,
    stays: journey.fate == :stays,
  })

  timings = loading.choose(parcels, plan.depth, trolley)
  passages = moving.journeys.map(journey => Passage {
    journey,
    thickness: plan.folders[journey.position].file.thickness,
    lifted: timings[journey.position].lifted,
    placed: timings[journey.position].placed,
  })

  standing = moving.as_they_stand().map(journey => passages[journey.position])
  finishes = finished_drawers(passages)
  count = passages.map(passage => passage.placed).max() else 0
  all = List.filled_by(count, at => trip(at + 1, standing, finishes.get(at + 1) else []))
  if not are_safe(passages, all, plan.depth, trolley) { panic("the trips break a rule") }
  Trips { passages, all, trolley, depth: plan.depth }
}

fn are_safe(passages: [Passage], all: [Trip], depth: Depth, trolley: Trolley) -> Bool {
  all.all(trip => trip.load <= trolley or trip.take_out.size == 1) and passages.all(passage => {
    if passage.journey.fate == :stays { return passage.lifted == 0 and passage.placed == 0 }
    1 <= passage.lifted <= passage.placed
      and held(passages, passage.journey.to, passage.placed) <= depth
  })
}

// How much a drawer holds when a trip is over.
fn held(passages: [Passage], drawer: Int, trip: Int) -> Int {
  passages.sum(passage => if passage.drawer_after(trip) == drawer { passage.thickness } else { 0 })
}

// The table comes after the drawers, both in taking out and in putting in.
fn trip(number: Int, standing: [Passage], finishes: [Int]) -> Trip {
  cargo = standing.filter(passage => passage.rides_in(number))
  Trip {
    number,
    take_out: cargo.sorted_by(passage => passage.lifted < number),
    put_in: cargo.sorted_by(passage => (passage.placed > number, passage.journey.position)),
    load: cargo.sum(passage => passage.thickness),
    finishes: finishes.sorted(),
  }
}

// For each trip, the drawers that it's the last to touch.
fn finished_drawers(passages: [Passage]) -> Map<Int, List<Int>> {
  var last_trips = Map<Int, Int>()
  for passage in passages {
    (from, to) = (passage.journey.from, passage.journey.to)
    last_trips[from] = max(last_trips.get(from) else 0, passage.lifted)
    last_trips[to] = max(last_trips.get(to) else 0, passage.placed)
  }

  var finishes = Map<Int, List<Int>>()
  for drawer, last in last_trips { finishes.get_or_insert(last, []).push(drawer) }
  finishes
}

// The position of the folder that this one goes straight behind, or none if it goes at the front.
// A trip puts files in from front to back, so an earlier one of the same trip is there already.
pub fn Trips.goes_behind(self, passage: Passage) -> Size? {
  @passages[..passage.journey.position].find_last_where(other => {
    other.journey.to == passage.journey.to and other.placed <= passage.placed
  })
}

// Every file, in the order that they're first taken out, and then those that stay, as they stand.
pub fn Trips.as_first_lifted(self, moving: Moving) -> List<Passage> {
  standing = moving.as_they_stand().map(journey => @passages[journey.position])
  standing.sorted_by(passage => (passage.journey.fate == :stays, passage.lifted))
}

// It's 0 if no table is needed.
pub fn Trips.most_on_table(self) -> Int {
  var on_table = 0, most = 0
  for trip in @all {
    for passage in trip.take_out {
      if passage.placed > trip.number { on_table += passage.thickness }
      if passage.lifted < trip.number { on_table -= passage.thickness }
    }

    most = max(most, on_table)
  }

  most
}
