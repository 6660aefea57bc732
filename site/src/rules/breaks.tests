import ./examples { Sketch, sketched }

// What it costs to break at these positions, or none if a run would be too long.
fn total_cost(folders: [Folder], cuts: [Size], limits: Limits) -> Int? {
  var total = cuts.sum(at => cost_of_break(folders, at))
  for span in packing.spans_between(cuts, folders.size) {
    load = packing.load(folders, span)
    is_one_title = are_spelled_alike(folders[span.start], folders[span.end - 1])
    if load > (if is_one_title { limits.most } else { limits.wanted }) { return none }
    total += cost_of_run(load, limits)
  }

  total
}

test "no other choice of breaks costs less" (first: Sketch, rest: List<Sketch>) {
  folders = shelf.shelve(sketched([first] + rest[..min(rest.size, 7)], :acutes, 0))
  if folders.is_empty() { return }
  limits = Limits { wanted: 70, most: 100 }
  var costs = List<Int>()
  for bits in 0..1 << (folders.size - 1) {
    var cuts = List<Size>()
    for at in 1..folders.size {
      if ((bits >> (at - 1)) & 1) == 1 { cuts.push(at) }
    }

    if total_cost(folders, cuts, limits) is some(cost) { costs.push(cost) }
  }

  chosen = choose(folders, Span { start: 0, end: folders.size }, limits)
  expect total_cost(folders, chosen, limits) == costs.min()
}
