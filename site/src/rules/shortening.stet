// A label's second end may leave out the words that both ends begin with, as "Is 9 – 10" does. The
// label has no mark to say so, and so it does that only where a clerk can tell what's missing.
import ./keys { end_of_title, is_digit, is_length, precedes, shared_length, word_gap }
import ./labels { Label, is_past }

// How many ranks of a label's second end aren't written.
pub fn left_out(label: Label) -> Size {
  // What's left out is whole words that both ends begin with, and it's all of them or none.
  claim result == 0 or shares_words(label, result)
  claim result == 0 or every more in result + 1..=label.to.size { not shares_words(label, more) }

  // An end in quotation marks runs to the end of its title.
  claim if label.from.has(end_of_title) or label.to.has(end_of_title) { result == 0 }

  // A clerk supplies just what's missing, which is nothing if the label is in full.
  claim if not is_past(label.from, label.to) {
    understood(label.from, label.to[result..]) == result
  }

  if label.from.has(end_of_title) or label.to.has(end_of_title) { return 0 }
  shared = shared_words(label)
  rest = label.to[shared..]
  if understood(label.from, rest) != shared or looks_cut_short(label.from, rest) { return 0 }
  shared
}

// Whether the second end's first `size` ranks are whole words of the first end, and then a gap.
spec fn shares_words(label: Label, size: Int) -> Bool {
  0 < size <= label.to.size
    and label.to[size - 1] == word_gap
    and label.from.starts_with(label.to[..size - 1])
    and (label.from.size == size - 1 or label.from[size - 1] == word_gap)
}

// Two labels that each cover something are never written alike, whichever archives they're from.
// So a shortened label can't be taken for another, shortened or not.
pub proof fn never_written_alike(a: Label, in_a: [Int], b: Label, in_b: [Int]) {
  require a.covers(in_a), b.covers(in_b), a != b
  claim a.from != b.from or a.to[left_out(a)..] != b.to[left_out(b)..]
}

// Someone who reads a shortened label as it stands isn't sent to its drawer for any title, so it
// can't seem to overlap another.
pub proof fn never_misleads(label: Label, key: [Int]) {
  require left_out(label) > 0
  claim precedes(key, label.from) or is_past(key, label.to[left_out(label)..])
}

// The ranks of the whole words that both ends begin with, each with the gap after it.
fn shared_words(label: Label) -> Size {
  alike = label.to[..shared_length(with_gap(label.from), label.to)]
  if alike.find_last_where(rank => rank == word_gap) is some(gap) { gap + 1 } else { 0 }
}

fn with_gap(from: [Int]) -> List<Int> {
  var words: List<Int> = from
  words.push(word_gap)
  words
}

// How many ranks a clerk takes to be missing from a second end. If the label seems to run backward,
// that end takes over from the word that's filed nearest before it, or else follows all the words.
fn understood(from: [Int], ending: [Int]) -> Size {
  if not is_past(from, ending) { return 0 }
  next = first_word(ending)
  var place = from.size + 1, nearest = from[..0]
  for at in 1..from.size {
    if from[at - 1] != word_gap { continue }
    word = first_word(from[at..])
    if precedes(word, next) and not precedes(word, nearest) { (place, nearest) = (at, word) }
  }

  place
}

fn first_word(ranks: [Int]) -> [Int] { ranks[..(ranks.find(word_gap) else ranks.size)] }

// "2001 – 8" would be taken for 2001 to 2008, even where the 8 is a volume of 2001.
fn looks_cut_short(from: [Int], ending: [Int]) -> Bool {
  before = from.last_where(rank => not is_digit(rank)) else return false
  after = ending.first() else return false
  is_length(before) and after < before and ending[1..].all(is_digit)
}
