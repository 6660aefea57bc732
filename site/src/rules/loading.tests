import random
import ./moving { Fate }

// `choose` goes by each journey's place in its list, so these can all have one position.
fn journey(thickness: Int, from: Int, to: Int, may_stay: Bool = false) -> Journey {
  fate: Fate = if from != to { :changes_drawer } else if may_stay { :stays } else { :reshuffled }
  Journey { position: 0, thickness, from, is_guess: false, to, fate }
}

// Follows the trips with plain sums. None may overload the trolley or a drawer, the last files go
// together if they fit, and the table is a last resort. Returns the number of trips, the drawers
// that they open between them, and the most that's on the table.
fn follow(journeys: [Journey], depth: Depth, trolley: Trolley) -> (Int, Int, Int) {
  passages = choose(journeys, depth, trolley)
  for at, passage in passages {
    expect if journeys[at].fate == :stays {
      passage.lifted is none and passage.placed is none
    } else {
      passage.lifted is some(lifted) and passage.placed is some(placed) and 1 <= lifted <= placed
    }
  }

  var places = journeys.map(it => it.from), opened = 0, most_on_table = 0
  all = List.filled_by(journeys.size, at => Size(at))
  count = passages.filter_map(passage => passage.placed).max() else 0
  for trip in 1..=count {
    left = all.filter(at => passages[at].placed is some(placed) and placed >= trip)
    cargo = left.filter(at => passages[at].lifted == trip or passages[at].placed == trip)
    expect cargo.size == 1 or 0 < cargo.sum(at => journeys[at].thickness) <= trolley
    if left.sum(at => journeys[at].thickness) <= trolley { expect trip == count }
    if cargo.any(at => passages[at].placed != trip) {
      expect is_blocked(journeys, places, left, depth, trolley)
    }

    var touched = Set<Int>()
    for at in cargo {
      touched.add(places[at])
      places[at] = if passages[at].placed == trip { journeys[at].to } else { on_table }
      touched.add(places[at])
    }

    loads = loads_of(journeys, places)
    for at in cargo { expect places[at] == on_table or loads[places[at]] <= depth }
    opened += touched.size - if touched.has(on_table) { 1 } else { 0 }
    most_on_table = max(most_on_table, loads[on_table])
  }

  expect places == journeys.map(it => it.to)
  (count, opened, most_on_table)
}

// What each drawer holds, and the table.
fn loads_of(journeys: [Journey], places: [Int]) -> List<Int> {
  var loads = List.filled(1 + (journeys.map(it => max(it.from, it.to)).max() else 0), 0)
  for at, it in journeys { loads[places[at]] += it.thickness }
  loads
}

// Whether no trip of one file, or of two, could put its files into their drawers.
fn is_blocked(journeys: [Journey], places: [Int], left: [Size], depth: Int, trolley: Int) -> Bool {
  var loads = loads_of(journeys, places)
  for a in left {
    loads[places[a]] -= journeys[a].thickness
    loads[journeys[a].to] += journeys[a].thickness
    if loads[journeys[a].to] <= depth { return false }
    for b in left {
      if b == a or journeys[a].thickness + journeys[b].thickness > trolley { continue }
      after = (loads[journeys[a].to], loads[journeys[b].to] + journeys[b].thickness)
      freed = (journeys[a].to == places[b], journeys[b].to == places[b])
      if after.0 - (if freed.0 { journeys[b].thickness } else { 0 }) <= depth
          and after.1 - (if freed.1 { journeys[b].thickness } else { 0 }) <= depth {
        return false
      }
    }

    loads[places[a]] += journeys[a].thickness
    loads[journeys[a].to] -= journeys[a].thickness
  }

  true
}

// Fills drawers in turn, up to `limit`, and gives each file's drawer.
fn packed(thicknesses: [Int], order: [Size], limit: Int) -> List<Int> {
  var drawers = List.filled(order.size, 0), drawer = 1, load = 0
  for at in order {
    if load > 0 and load + thicknesses[at] > limit { (drawer, load) = (drawer + 1, 0) }
    load += thicknesses[at]
    drawers[at] = drawer
  }

  drawers
}

// Files whose old order is the new one with its runs of `run` files shuffled, as letters are.
fn shuffled(seed: u64, thicknesses: [Int], run: Int, today: Int, planned: Int) -> List<Journey> {
  var rng = random.new(seed)
  new_order = List.filled_by(thicknesses.size, at => Size(at))
  var runs = new_order.chunks(run).map(chunk => chunk.map(at => at))
  rng.shuffle(edit runs)
  from = packed(thicknesses, runs.flat_map(it => it), today)
  to = packed(thicknesses, new_order, planned)
  new_order.map(at => {
    journey(thicknesses[at], from[at], to[at], may_stay: from[at] == to[at] and rng.below(2) == 0)
  })
}

fn drawn(seed: u64, count: Int, least: Int, most: Int) -> List<Int> {
  var rng = random.new(seed)
  List.filled_by(count, _ => least + rng.below(most - least + 1))
}

// Full drawers of `count` files each, whose files all go on to the next, and the last's to the
// first.
fn ring(first: Int, drawers: Int, count: Int, thickness: Int) -> List<Journey> {
  List.filled_by(drawers * count, at => {
    journey(thickness, first + at / count, first + (at / count + 1) % drawers)
  })
}

expect choose([], 100, 50) == []

test "files that stand anywhere, in drawers however full, reach their own" (
  files: List<(u8, u8, Bool)>,
  is_coarse: Bool,
  size: u8,
) {
  thicknesses = files.map(((width, _, _)) => {
    if is_coarse { Int(width) % 10 * 10 + 10 } else { Int(width) % 100 + 1 }
  })

  to = packed(thicknesses, List.filled_by(files.size, at => Size(at)), 100)
  journeys = List.filled_by(files.size, at => {
    from = Int(files[at].1) % (to[to.size - 1] + 1) + 1
    journey(thicknesses[at], from, to[at], may_stay: files[at].2)
  })

  _ = follow(journeys, 100, 50 + Int(size))
}

// Drawers that are full both before and after are what calls for the table.
test "full drawers are always unblocked, and the table is the last resort" {
  set_time_limit(120s)
  var with_table = 0
  for seed in 0..1500 {
    thicknesses = drawn(u64(seed), 3 + seed % 17, 1 + seed % 5, 10).map(tens => 10 * tens)
    journeys = shuffled(u64(seed), thicknesses, 1 + seed % 2, [100, 100, 140][seed % 3], 100)
    (_, _, most_on_table) = follow(journeys, 100, 50 + 10 * (seed % 23))
    if most_on_table > 0 { with_table += 1 }
  }

  expect with_table > 100
}

test "a ring of full drawers that fits on the trolley needs no table" {
  expect follow(ring(1, 3, 1, 100) + ring(4, 3, 1, 100), 100, 400) == (2, 6, 0)
  expect follow(ring(1, 3, 20, 20), 400, 800) == (2, 6, 0)
}

test "a ring that's longer than the trolley needs just one file on the table" {
  (_, _, most_on_table) = follow(ring(1, 12, 5, 20), 100, 100)
  expect most_on_table == 20
}

test "two files change places only if both fit the trolley, and both drawers" {
  pair: List<Journey> = [journey(60, 1, 2), journey(70, 2, 1)]
  others: List<Journey> = [journey(60, 3, 4), journey(70, 4, 3)]
  expect follow(pair + others, 100, 130) == (2, 4, 0)
  expect follow(pair + others, 100, 129).2 > 0

  // Until this leaves drawer 1, the thicker of the two can't go in.
  third = journey(40, 1, 2)
  expect follow(pair + [third], 100, 130).0 == 2
}

test "a thousand files of mixed thickness go in nearly the fewest trips, which open few drawers" {
  set_time_limit(120s)
  journeys = shuffled(1, drawn(2, 1000, 3, 35), 30, 400, 320)
  fewest = journeys.filter(it => it.fate != :stays).sum(it => it.thickness).ceil_div(800)
  (count, opened, most_on_table) = follow(journeys, 400, 800)
  expect count <= fewest + 1 and opened <= 9 * count and most_on_table == 0
}
