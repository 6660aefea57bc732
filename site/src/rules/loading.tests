import random

// Follows the trips with plain sums. None may overload the trolley or a drawer, the last files go
// together if they fit, and the table is a last resort. Returns the number of trips, the drawers
// that they open between them, and the most that's on the table.
fn follow(parcels: [Parcel], depth: Depth, trolley: Trolley) -> (Int, Int, Int) {
  timings = choose(parcels, depth, trolley)
  for at, timing in timings {
    expect if parcels[at].stays { timing == Timing {} } else { 1 <= timing.lifted <= timing.placed }
  }

  var places = parcels.map(parcel => parcel.from), opened = 0, most_on_table = 0
  all = List.filled_by(parcels.size, at => Size(at))
  count = timings.map(timing => timing.placed).max() else 0
  for trip in 1..=count {
    left = all.filter(at => timings[at].placed >= trip)
    cargo = left.filter(at => timings[at].lifted == trip or timings[at].placed == trip)
    expect cargo.size == 1 or 0 < cargo.sum(at => parcels[at].thickness) <= trolley
    if left.sum(at => parcels[at].thickness) <= trolley { expect trip == count }
    if cargo.any(at => timings[at].placed > trip) {
      expect is_blocked(parcels, places, left, depth, trolley)
    }

    var touched = Set<Int>()
    for at in cargo {
      touched.add(places[at])
      places[at] = if timings[at].placed == trip { parcels[at].to } else { 0 }
      touched.add(places[at])
    }

    loads = loads_of(parcels, places)
    for at in cargo { expect places[at] == 0 or loads[places[at]] <= depth }
    opened += touched.size - if touched.has(0) { 1 } else { 0 }
    most_on_table = max(most_on_table, loads[0])
  }

  expect places == parcels.map(parcel => parcel.to)
  (count, opened, most_on_table)
}

// Place 0 is the table.
fn loads_of(parcels: [Parcel], places: [Int]) -> List<Int> {
  var loads = List.filled(1 + (parcels.map(it => max(it.from, it.to)).max() else 0), 0)
  for at, parcel in parcels { loads[places[at]] += parcel.thickness }
  loads
}

// Whether no trip of one file, or of two, could put its files into their drawers.
fn is_blocked(parcels: [Parcel], places: [Int], left: [Size], depth: Int, trolley: Int) -> Bool {
  var loads = loads_of(parcels, places)
  for a in left {
    loads[places[a]] -= parcels[a].thickness
    loads[parcels[a].to] += parcels[a].thickness
    if loads[parcels[a].to] <= depth { return false }
    for b in left {
      if b == a or parcels[a].thickness + parcels[b].thickness > trolley { continue }
      after = (loads[parcels[a].to], loads[parcels[b].to] + parcels[b].thickness)
      freed = (parcels[a].to == places[b], parcels[b].to == places[b])
      if after.0 - (if freed.0 { parcels[b].thickness } else { 0 }) <= depth
          and after.1 - (if freed.1 { parcels[b].thickness } else { 0 }) <= depth {
        return false
      }
    }

    loads[places[a]] += parcels[a].thickness
    loads[parcels[a].to] -= parcels[a].thickness
  }

  true
}

// Fills drawers in turn, up to `limit`, and gives each file's drawer.
fn packed(thicknesses: [Int], order: [Size], limit: Int) -> List<Int> {
  var drawers = List.filled(order.size, 0), drawer = 1, load = 0
  for at in order {
    if load > 0 and load + thicknesses[at] > limit { (drawer, load) = (drawer + 1, 0) }
    load += thicknesses[at]
    drawers[at] = drawer
  }

  drawers
}

// Files whose old order is the new one with its runs of `run` files shuffled, as letters are.
fn shuffled(seed: u64, thicknesses: [Int], run: Int, today: Int, planned: Int) -> List<Parcel> {
  var rng = random.new(seed)
  new_order = List.filled_by(thicknesses.size, at => Size(at))
  var runs = new_order.chunks(run).map(chunk => chunk.map(at => at))
  rng.shuffle(edit runs)
  from = packed(thicknesses, runs.flat_map(it => it), today)
  to = packed(thicknesses, new_order, planned)
  new_order.map(at => Parcel {
    thickness: thicknesses[at],
    from: from[at],
    to: to[at],
    stays: from[at] == to[at] and rng.below(2) == 0,
  })
}

fn drawn(seed: u64, count: Int, least: Int, most: Int) -> List<Int> {
  var rng = random.new(seed)
  List.filled_by(count, _ => least + rng.below(most - least + 1))
}

// Full drawers of `count` files each, whose files all go on to the next, and the last's to the
// first.
fn ring(first: Int, drawers: Int, count: Int, thickness: Int) -> List<Parcel> {
  List.filled_by(drawers * count, at => Parcel {
    thickness,
    from: first + at / count,
    to: first + (at / count + 1) % drawers,
    stays: false,
  })
}

expect choose([], 100, 50) == []

test "files that stand anywhere, in drawers however full, reach their own" (
  files: List<(u8, u8, Bool)>,
  is_coarse: Bool,
  size: u8,
) {
  thicknesses = files.map(((width, _, _)) => {
    if is_coarse { Int(width) % 10 * 10 + 10 } else { Int(width) % 100 + 1 }
  })

  to = packed(thicknesses, List.filled_by(files.size, at => Size(at)), 100)
  parcels = List.filled_by(files.size, at => {
    from = Int(files[at].1) % (to[to.size - 1] + 1) + 1
    Parcel { thickness: thicknesses[at], from, to: to[at], stays: from == to[at] and files[at].2 }
  })

  _ = follow(parcels, 100, 50 + Int(size))
}

// Drawers that are full both before and after are what calls for the table.
test "full drawers are always unblocked, and the table is the last resort" {
  set_time_limit(120s)
  var with_table = 0
  for seed in 0..1500 {
    thicknesses = drawn(u64(seed), 3 + seed % 17, 1 + seed % 5, 10).map(tens => 10 * tens)
    parcels = shuffled(u64(seed), thicknesses, 1 + seed % 2, [100, 100, 140][seed % 3], 100)
    (_, _, most_on_table) = follow(parcels, 100, 50 + 10 * (seed % 23))
    if most_on_table > 0 { with_table += 1 }
  }

  expect with_table > 100
}

test "a ring of full drawers that fits on the trolley needs no table" {
  expect follow(ring(1, 3, 1, 100) + ring(4, 3, 1, 100), 100, 400) == (2, 6, 0)
  expect follow(ring(1, 3, 20, 20), 400, 800) == (2, 6, 0)
}

test "a ring that's longer than the trolley needs just one file on the table" {
  (_, _, most_on_table) = follow(ring(1, 12, 5, 20), 100, 100)
  expect most_on_table == 20
}

test "two files change places only if both fit the trolley, and both drawers" {
  pair = [
    Parcel { thickness: 60, from: 1, to: 2, stays: false },
    Parcel { thickness: 70, from: 2, to: 1, stays: false },
  ]

  others = pair.map(it => Parcel { ..it, from: it.from + 2, to: it.to + 2 })
  expect follow(pair + others, 100, 130) == (2, 4, 0)
  expect follow(pair + others, 100, 129).2 > 0

  // Until this leaves drawer 1, the thicker of the two can't go in.
  third = Parcel { thickness: 40, from: 1, to: 2, stays: false }
  expect follow(pair + [third], 100, 130).0 == 2
}

test "a thousand files of mixed thickness go in nearly the fewest trips, which open few drawers" {
  set_time_limit(120s)
  parcels = shuffled(1, drawn(2, 1000, 3, 35), 30, 400, 320)
  fewest = parcels.filter(it => not it.stays).sum(it => it.thickness).ceil_div(800)
  (count, opened, most_on_table) = follow(parcels, 400, 800)
  expect count <= fewest + 1 and opened <= 9 * count and most_on_table == 0
}
