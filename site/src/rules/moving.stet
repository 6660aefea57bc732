// How to get from today's drawers to the plan's. First the files that have to move are all taken
// out, and then each is put in behind its new neighbor, so no drawer overflows along the way.
import ./plan { Plan }
import ./today { is_order_of }

part proofs/moving

// A file is `reshuffled` if it has to be lifted out, only to go back elsewhere in the same drawer.
pub type Fate = stays | reshuffled | changes_drawer

// `from` and `to` are drawers' numbers as people count, and `position` is the folder's in the plan.
pub data Journey { position: Size, thickness: Int, from: Int, is_guess: Bool, to: Int, fate: Fate }

// `standing` has the folders' positions as they stand today, drawer after drawer.
pub type Moving {
  pub readonly journeys: List<Journey>,
  pub readonly old_order: List<Size>,
  standing: List<Size>,
}
  // Each folder has one journey, and comes once in each order.
  claim every at, journey in @journeys { journey.position == at }
  claim is_order_of(@old_order, @journeys.size) and is_order_of(@standing, @journeys.size)
  claim every journey in @journeys {
    (journey.fate == :changes_drawer) == (journey.from != journey.to)
  }
  // The files that aren't touched are in the new order already.
  claim every later in 0..@standing.size {
    every earlier in 0..later {
      if @journeys[@standing[earlier]].fate == :stays
          and @journeys[@standing[later]].fate == :stays {
        @standing[earlier] < @standing[later]
      }
    }
  }

pub fn Moving.new(plan: Plan) -> Moving {
  claim result.journeys.size == plan.folders.size
  claim result.old_order == today.old_order(plan.folders)
  claim every at, journey in result.journeys {
    journey.thickness == plan.folders[at].file.thickness
  }

  // A journey begins in the file's drawer today, and ends in its drawer in the plan.
  spec found = today.locate(plan.folders, today.old_order(plan.folders), plan.depth)
  claim every at, journey in result.journeys {
    journey.from == found[at].drawer and journey.is_guess == found[at].is_guess
  }

  claim every at, journey in result.journeys { journey.to == plan.drawer_of(at) + 1 }

  // Each of today's drawers is taken to be in the old order.
  claim every later in 0..result.standing.size {
    every earlier in 0..later {
      stands_before(
        result.journeys[result.standing[earlier]],
        result.journeys[result.standing[later]],
        plan,
      )
    }
  }

  old_order = today.old_order(plan.folders)
  places = today.locate(plan.folders, old_order, plan.depth)
  var journeys = List<Journey>()
  for position, place in places {
    (thickness, to) = (plan.folders[position].file.thickness, plan.drawer_of(position) + 1)
    fate: Fate = if place.drawer == to { :reshuffled } else { :changes_drawer }
    journeys.push(Journey {
      position,
      thickness,
      from: place.drawer,
      is_guess: place.is_guess,
      to,
      fate,
    })
  }

  var standing = copy old_order
  standing.sort_with((a, b) => places[a].drawer < places[b].drawer)

  // Files that keep their drawers already rise from one drawer to the next, so one search serves.
  unmoved = standing.filter(position => keeps_drawer(journeys, position))
  staying = longest_rising(unmoved)
  prove unmoved.all_distinct(position => position)
  proof rise_in_the_whole(staying, standing, position => keeps_drawer(journeys, position))
  for position in staying {
    invariant every at, journey in journeys { journey.fate != :stays or staying.has(at) }

    journeys[position].fate = :stays
  }

  Moving { journeys, old_order, standing }
}

fn keeps_drawer(journeys: [Journey], position: Size) -> Bool {
  journeys.get(position) is some(journey) and journey.from == journey.to
}

spec fn stands_before(a: Journey, b: Journey, plan: Plan) -> Bool {
  a.from < b.from
    or (a.from == b.from
      and plan.folders[a.position].old_key() <= plan.folders[b.position].old_key())
}

// Whether the numbers that are kept rise, in the order that they have among all the numbers.
spec fn rise_among(kept: [Size], numbers: [Size]) -> Bool {
  every later in 0..numbers.size {
    every earlier in 0..later {
      if kept.has(numbers[earlier]) and kept.has(numbers[later]) {
        numbers[earlier] < numbers[later]
      }
    }
  }
}

// The most numbers that can be kept, in their order, so that each is greater than the last. Those
// are the files that needn't be touched.
fn longest_rising(numbers: [Size]) -> List<Size> {
  claim every number in result { numbers.has(number) }
  claim if numbers.all_distinct(number => number) { rise_among(result, numbers) }

  // `ends[n]` is where the best rise of n + 1 numbers ends, so far.
  var ends = List<Size>(), previous = List<Size?>()
  for at, number in numbers {
    invariant previous.size == at and every end in ends { end < at }
    invariant every later, link in previous {
      if link is some(earlier) { earlier < later and numbers[earlier] < numbers[later] }
    }

    length = ends.partition_point(end => numbers[end] < number)
    previous.push(ends.get(length - 1))
    if length == ends.size { ends.push(at) } else { ends[length] = at }
  }

  var kept = List<Size>(), next: Size? = ends.last()
  while next is some(at) {
    invariant if numbers.all_distinct(number => number) { rise_among(kept, numbers) }
    invariant if numbers.all_distinct(number => number) and next is some(place) {
      every later, number in numbers {
        if kept.has(number) { place < later and numbers[place] < number }
      }
    }

    kept.push(numbers[at])
    next = previous[at]
  }

  kept.reversed()
}

pub fn Moving.count(self, fate: Fate) -> Int { @journeys.count(journey => journey.fate == fate) }

// All of the journeys, in the order that the files stand in today.
pub fn Moving.as_they_stand(self) -> List<Journey> {
  claim is_permutation(result, @journeys)
  claim result.map(journey => journey.position) == @standing

  proof order_permutes(@standing, @journeys)
  @standing.map(position => @journeys[position])
}

pub fn Moving.to_take_out(self) -> List<Journey> {
  // Whatever is taken out is put in again, once, and nothing else is.
  claim is_permutation(result, @to_put_in())

  @as_they_stand().filter(journey => journey.fate != :stays)
}

pub fn Moving.to_put_in(self) -> List<Journey> {
  claim every journey: Journey {
    result.has(journey) == (@journeys.has(journey) and journey.fate != :stays)
  }

  // They go in from front to back, so the file that one goes behind is always there already.
  claim every later in 0..result.size {
    every earlier in 0..later { result[earlier].position < result[later].position }
  }

  @journeys.filter(journey => journey.fate != :stays)
}

// The position of the folder that this one goes straight behind, or none if it goes at the front.
pub fn Moving.goes_behind(self, journey: Journey) -> Size? {
  previous = try @journeys.get(journey.position - 1)
  if previous.to == journey.to { previous.position } else { none }
}

// A file goes at the front if the plan has it first in its drawer, and else behind its neighbor.
pub proof fn goes_where_planned(plan: Plan, position: Size) {
  require position < plan.folders.size

  spec is_first = plan.drawers[plan.drawer_of(position)].span.start == position
  claim if Moving(plan) returns moving {
    match moving.goes_behind(moving.journeys[position]) {
      none => is_first
      some(neighbor) => not is_first and neighbor == position - 1
    }
  }
}

// The two files that stand side by side today and will be the most drawers apart, if any part.
pub fn Moving.widest_parting(self) -> (Journey, Journey)? {
  standing = @as_they_stand()
  var widest: (Journey, Journey)? = none, distance = 0
  for at in 1..standing.size {
    (a, b) = (standing[at - 1], standing[at])
    if a.from == b.from and (a.to - b.to).abs() > distance {
      (widest, distance) = ((a, b), (a.to - b.to).abs())
    }
  }

  widest
}
