// Chooses where to break a row of folders. It weighs three things: few runs, short labels and even
// loads. These are only proposals, and packing.stet has the last word on what fits.
import ./keys
import ./labels { needed_length }
import ./packing { Span }
import ./shelf { Folder, are_spelled_alike }

// So one run more is worth about eight letters of label, once its share of the slack is counted.
const run_cost = 300
const letter_cost = 60
const most_letters_counted = 20
const namesake_cost = 100_000

// A run holds no more than `wanted`. One whose folders are all spelled alike may go on to `most`,
// since it's better to use up the room for growth than to part them.
pub data Limits { wanted: Int, most: Int } where 1 <= wanted <= most

fn cost_of_break(folders: [Folder], at: Size) -> Int {
  if are_spelled_alike(folders[at - 1], folders[at]) { return namesake_cost }

  // A number counts as one letter, however long it is.
  letters =
    folders[at].key.ranks[..needed_length(folders, at)].count(rank => not keys.is_digit(rank))
  letter_cost * (min(letters, most_letters_counted) - 1)
}

// The slack is squared, so two runs that are half empty cost less than one full and one empty.
fn cost_of_run(load: Int, limits: Limits) -> Int {
  slack_percent = max(limits.wanted - load, 0) * 100 / limits.wanted
  run_cost + slack_percent * slack_percent / 25
}

// The cheapest way to divide the folders from some position to the end of the span.
data Best { cost: Int, next_break: Size }

// Returns the positions inside the span at which a new run should begin.
pub fn choose(folders: [Folder], span: Span, limits: Limits) -> List<Size> {
  row = folders[span.start..span.end]
  var best = List.filled(row.size + 1, Best { cost: 0, next_break: row.size })
  for start in reverse 0..row.size {
    best[start] = best_from(start, row, best, limits)
    if start > 0 { best[start].cost += cost_of_break(row, start) }
  }

  var breaks = List<Size>(), at = best[0].next_break
  while at < row.size {
    breaks.push(span.start + at)
    at = best[at].next_break
  }

  breaks
}

fn best_from(start: Size, row: [Folder], later: [Best], limits: Limits) -> Best {
  var load: Int = row[start].file.thickness
  var best = Best { cost: cost_of_run(load, limits) + later[start + 1].cost, next_break: start + 1 }
  for last in start + 1..row.size {
    load += row[last].file.thickness
    if load > limits.most { break }
    if load > limits.wanted and not are_spelled_alike(row[start], row[last]) { break }
    cost = cost_of_run(load, limits) + later[last + 1].cost
    if cost <= best.cost { best = Best { cost, next_break: last + 1 } }
  }

  best
}
