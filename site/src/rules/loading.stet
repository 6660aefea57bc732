// Chooses which files each trip of the trolley takes. It looks no further ahead than one trip.
import ./archive { Depth, Trolley }
import ./moving { Journey }

// A file's journey, with the trip that takes it out of today's drawer and the one that puts it into
// its own. It's on the table in between. Trips count from 1, and a file that stays has neither.
pub data Passage { journey: Journey, lifted: Int? = none, placed: Int? = none }

pub fn Passage.is_set_aside(self) -> Bool { @lifted != @placed }

// Gives each journey its trips.
pub fn choose(journeys: [Journey], depth: Depth, trolley: Trolley) -> List<Passage> {
  claim result.size == journeys.size
  claim every at, passage in result { passage.journey == journeys[at] }

  var floor = Floor(journeys, depth), trip = 0
  var passages = journeys.map(journey => Passage { journey })
  while not floor.streams.is_empty() {
    trip += 1
    floor.begin_trip(trolley)
    if floor.streams.sum(stream => stream.total) <= trolley {
      floor.take_all()
    } else {
      floor.fill()
    }

    if floor.cargo.is_empty() { panic("some file can always be moved or set aside") }
    for pick in floor.cargo {
      edit passage = passages[pick.file.position]
      if pick.from != on_table { passage.lifted = trip }
      if not floor.in_hand.has(pick) { passage.placed = trip }
    }

    floor.end_trip()
  }

  passages
}

// A file waits in a drawer or on the table. Drawers count from 1, so this place is free for it.
const on_table = 0

data Waiting { position: Size, thickness: Int }

// The files that have yet to go from one place to one drawer, thinnest first.
data Stream { from: Int, to: Int, files: List<Waiting> = [], total: Int = 0 }

data Pick { file: Waiting, from: Int, to: Int }

// The drawers, as they'll be once the trip that's being loaded is over.
type Floor {
  streams: List<Stream> = [],  // These are in order of `from`, and then of `to`.
  room: List<Int>,             // It's below 0 for a drawer that's overfull.
  is_open: List<Bool>,
  space: Int = 0,  // What's left on the trolley.
  cargo: List<Pick> = [],
  in_hand: List<Pick> = [],  // The cargo that no drawer has room for yet.
}

fn Floor.new(journeys: [Journey], depth: Depth) -> Floor {
  places = 1 + (journeys.map(journey => max(journey.from, journey.to)).max() else 0)
  var floor = Floor { room: List.filled(places, Int(depth)), is_open: List.filled(places, false) }
  for position, journey in journeys {
    floor.room[journey.from] -= journey.thickness
    if journey.fate != :stays {
      floor.add(Waiting { position, thickness: journey.thickness }, journey.from, journey.to)
    }
  }

  floor
}

// Where a stream is in the list, or would go.
fn Floor.slot(self, from: Int, to: Int) -> Size {
  @streams.partition_point(stream => stream.from < from or (stream.from == from and stream.to < to))
}

fn Floor.find(self, from: Int, to: Int) -> Size? {
  at = @slot(from, to)
  if @streams.get(at) is some(stream) and stream.from == from and stream.to == to {
    at
  } else {
    none
  }
}

// Files are taken from the end, so of two that are as thick, the one that was added first goes
// first.
fn Floor.add(edit self, file: Waiting, from: Int, to: Int) {
  at = @slot(from, to)
  if @find(from, to) is none { @streams.insert(at, Stream { from, to }) }
  edit stream = @streams[at]
  stream.files.insert(stream.files.partition_point(other => other.thickness < file.thickness), file)
  stream.total += file.thickness
}

fn Floor.begin_trip(edit self, trolley: Trolley) {
  @space = trolley
  @cargo.clear()
  @is_open.fill(false)
  @is_open[on_table] = true
}

fn Floor.end_trip(edit self) {
  while @in_hand.pop() is some(pick) { @add(pick.file, on_table, pick.to) }
}

// A file that's thicker than the trolley can be a trip's first, and then leaves space for no other.
fn Floor.can_carry(self, thickness: Int) -> Bool { thickness <= @space or @cargo.is_empty() }

// The thickest file of a stream that its drawer has room for. One that's lifted from that same
// drawer makes its own room, unless the drawer is overfull.
fn Floor.room_for(self, stream: Stream) -> Int {
  room = @room[stream.to]
  if stream.from == stream.to and room >= 0 { stream.total } else { room }
}

fn Floor.drawers_to_open(self, stream: Stream) -> Int {
  (if @is_open[stream.from] { 0 } else { 1 })
    + (if @is_open[stream.to] or stream.to == stream.from { 0 } else { 1 })
}

// Takes a file out and holds it. Its stream is dropped if that was its last.
fn Floor.lift(edit self, at: Size, index: Size) {
  edit stream = @streams[at]
  pick = Pick { file: stream.files.remove(index), from: stream.from, to: stream.to }
  stream.total -= pick.file.thickness
  if stream.files.is_empty() { _ = @streams.remove(at) }
  @room[pick.from] += pick.file.thickness
  @space -= pick.file.thickness
  @is_open[pick.from] = true
  @cargo.push(pick)
  @in_hand.push(pick)
}

// Puts in each file that's in hand, if its drawer has room. The latest is tried first, since it was
// lifted for that room.
fn Floor.put_in(edit self) {
  for at in reverse 0..@in_hand.size {
    pick = copy @in_hand[at]
    if pick.file.thickness > @room[pick.to] { continue }
    @room[pick.to] -= pick.file.thickness
    @is_open[pick.to] = true
    _ = @in_hand.remove(at)
  }
}

fn Floor.take_all(edit self) {
  while @streams.last() is some(last) { @lift(@streams.size - 1, last.files.size - 1) }
  @put_in()
}

// Files that are lifted to make room may find a drawer later in the trip, as in a ring of full
// drawers. If they don't, the trip is cut back to when it last had none in hand. Only a trip that
// had to begin by making room has no such time, so only that one sets files aside.
fn Floor.fill(edit self) {
  var settled = 0
  while @space > 0 and (@take_straight() or @change_places() or @make_room()) {
    @put_in()
    if @in_hand.is_empty() { settled = @cargo.size }
  }

  if settled > 0 { @cut_back(settled) }
}

fn Floor.cut_back(edit self, size: Int) {
  while @cargo.size > size and @cargo.pop() is some(pick) {
    if not @in_hand.has(pick) { @room[pick.to] += pick.file.thickness }
    @room[pick.from] -= pick.file.thickness
    @add(pick.file, pick.from, pick.to)
  }

  @in_hand.clear()
}

// Lifts a file that its drawer has room for. It's the thickest that can go, of the stream that can
// move the most paper for each drawer that it opens. Returns false if there's none.
fn Floor.take_straight(edit self) -> Bool {
  var best: Size? = none, best_worth = 0
  for at, stream in @streams {
    (thinnest, room) = (stream.files[0].thickness, @room_for(stream))
    if thinnest > room or not @can_carry(thinnest) { continue }
    worth = @worth(stream, min(stream.total, min(room, @space)))
    if worth > best_worth { (best, best_worth) = (at, worth) }
  }

  at = best else return false
  room = @room_for(@streams[at])
  fitting = @streams[at].files.partition_point(file => {
    file.thickness <= room and @can_carry(file.thickness)
  })

  @lift(at, fitting - 1)
  true
}

// No trolley holds this much, so what opens no drawer is worth more than all that does.
const unbeatable = 100_000

fn Floor.worth(self, stream: Stream, paper: Int) -> Int {
  match @drawers_to_open(stream) {
    0 => unbeatable + paper
    1 => 2 * paper
    else => paper
  }
}

// Lifts two files that can each go where the other was. Returns false if there are no such two.
fn Floor.change_places(edit self) -> Bool {
  var best: (Size, Size, Size, Size)? = none, best_worth = 0
  for at, stream in @streams {
    if not (on_table < stream.from < stream.to) or stream.files[0].thickness >= @space { continue }
    back = @find(stream.to, stream.from) else continue
    worth = @worth(stream, min(2 * min(stream.total, @streams[back].total), @space))
    if worth > best_worth and @pair(stream, @streams[back]) is some((index, back_index)) {
      (best, best_worth) = ((at, index, back, back_index), worth)
    }
  }

  (at, index, back, back_index) = best else return false
  @lift(back, back_index)  // This is the later stream, so dropping it leaves `at` as it is.
  @lift(at, index)
  true
}

fn Floor.pair(self, stream: Stream, back: Stream) -> (Size, Size)? {
  for index, file in reverse stream.files {
    most = min(@space - file.thickness, @room[stream.from] + file.thickness)
    fitting = back.files.partition_point(other => other.thickness <= most)
    if fitting > 0 and file.thickness <= @room[stream.to] + back.files[fitting - 1].thickness {
      return (index, fitting - 1)
    }
  }

  none
}

// If no drawer has room for any file, this finds the one that's nearest to having some. It lifts
// the thinnest file that's leaving there and would make enough, or else the thickest.
fn Floor.make_room(edit self) -> Bool {
  nearest = @streams.min_by(stream => (@lack(stream), @drawers_to_open(stream))) else return false
  (drawer, lack) = (nearest.to, @lack(nearest))
  if lack <= 0 { return false }

  var choices = List<(Size, Size, Int)>()
  for at in @slot(drawer, 1)..@slot(drawer + 1, 1) {
    if @streams[at].to == drawer { continue }
    for index, file in reverse @streams[at].files { choices.push((at, index, file.thickness)) }
  }

  (at, index, thickness) = choices.min_by(((_, _, size)) => (size < lack, (size - lack).abs()))
    else panic("a drawer has room for all of its own files")
  if not @can_carry(thickness) { return false }
  @lift(at, index)
  true
}

// How much more room its drawer needs before any file of a stream can go in.
fn Floor.lack(self, stream: Stream) -> Int {
  (if stream.from == stream.to { 0 } else { stream.files[0].thickness }) - @room[stream.to]
}
