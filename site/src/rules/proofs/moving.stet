// Facts about lists that the moving list's claims rest on.
part of moving

// Numbers that rise among some of a list's items rise among them all.
proof fn rise_in_the_whole(kept: [Size], whole: [Size], is_picked: fn(Size) -> Bool) {
  require rise_among(kept, whole.filter(is_picked)), every number in kept { is_picked(number) }
  claim rise_among(kept, whole)

  if whole.last() is some(last) {
    rest = whole[..whole.size - 1]
    rise_in_the_whole(kept, rest, is_picked)
  }
}

proof fn order_permutes(order: [Size], journeys: [Journey]) {
  require is_order_of(order, journeys.size)
  claim is_permutation(order.map(at => journeys[at]), journeys)

  sorted = order.sorted()
  counts_up(sorted)
  prove sorted.map(at => journeys[at]) == journeys
}

proof fn counts_up(numbers: [Size]) {
  require every at in 1..numbers.size { numbers[at - 1] < numbers[at] }
  require numbers.is_empty() or numbers[numbers.size - 1] < numbers.size
  claim every at, number in numbers { number == at }

  if not numbers.is_empty() { counts_up(numbers[..numbers.size - 1]) }
}
