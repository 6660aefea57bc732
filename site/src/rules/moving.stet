// How to get from today's drawers to the plan's. First the files that have to move are all taken
// out, and then each is put in behind its new neighbor, so no drawer overflows along the way.
import ./plan { Plan }
import ./today

// A file is `reshuffled` if it has to be lifted out, only to go back elsewhere in the same drawer.
pub type Fate = stays | reshuffled | changes_drawer

// `from` and `to` are drawers' numbers as people count, and `position` is the folder's in the plan.
pub data Journey { position: Size, from: Int, is_guess: Bool, to: Int, fate: Fate }

// There's one journey for each of the plan's folders, in the same order.
pub type Moving { pub readonly journeys: List<Journey>, pub readonly old_order: List<Size> }

pub fn Moving.new(plan: Plan) -> Moving {
  old_order = today.old_order(plan.folders)
  var journeys = List<Journey>()
  for position, place in today.locate(plan.folders, old_order, plan.depth) {
    to = plan.drawer_of(position) + 1
    fate: Fate = if place.drawer == to { :reshuffled } else { :changes_drawer }
    journeys.push(Journey { position, from: place.drawer, is_guess: place.is_guess, to, fate })
  }

  var unmoved = Map<Int, List<Size>>()
  for position in old_order {
    journey = journeys[position]
    if journey.fate == :reshuffled { unmoved.get_or_insert(journey.to, []).push(position) }
  }

  for _, positions in unmoved {
    for position in longest_rising(positions) { journeys[position].fate = :stays }
  }

  Moving { journeys, old_order }
}

// The most numbers that can be kept, in their order, so that each is greater than the last. Those
// are the files that needn't be touched.
fn longest_rising(numbers: [Size]) -> List<Size> {
  // `ends[n]` is where the best rise of n + 1 numbers ends, so far.
  var ends = List<Size>(), previous = List<Size?>()
  for at, number in numbers {
    length = ends.partition_point(end => numbers[end] < number)
    previous.push(ends.get(length - 1))
    if length == ends.size { ends.push(at) } else { ends[length] = at }
  }

  var kept = List<Size>(), next: Size? = ends.last()
  while next is some(at) {
    kept.push(numbers[at])
    next = previous[at]
  }

  kept.reversed()
}

pub fn Moving.count(self, fate: Fate) -> Int { @journeys.count(journey => journey.fate == fate) }

// All of the journeys, in the order that the files stand in today.
pub fn Moving.as_they_stand(self) -> List<Journey> {
  @old_order.map(position => @journeys[position]).sorted_by(journey => journey.from)
}

pub fn Moving.to_take_out(self) -> List<Journey> {
  @as_they_stand().filter(journey => journey.fate != :stays)
}

pub fn Moving.to_put_in(self) -> List<Journey> {
  @journeys.filter(journey => journey.fate != :stays)
}

// The position of the folder that this one goes straight behind, or none if it goes at the front.
pub fn Moving.goes_behind(self, journey: Journey) -> Size? {
  previous = try @journeys.get(journey.position - 1)
  if previous.to == journey.to { previous.position } else { none }
}

// The two files that stand side by side today and will be the most drawers apart, if any part.
pub fn Moving.widest_parting(self) -> (Journey, Journey)? {
  standing = @as_they_stand()
  var widest: (Journey, Journey)? = none, distance = 0
  for at in 1..standing.size {
    (a, b) = (standing[at - 1], standing[at])
    if a.from == b.from and (a.to - b.to).abs() > distance {
      (widest, distance) = ((a, b), (a.to - b.to).abs())
    }
  }

  widest
}
