// A label's second end may leave out the words that both ends begin with, as "Is 9 – 10" does. The
// label has no mark to say so, and so it does that only where a clerk can tell what's missing.
import ./keys { end_of_title, is_digit, is_length, precedes, shared_length, word_gap }
import ./labels { Label, is_past }

// How many ranks of a label's second end aren't written.
pub fn left_out(label: Label) -> Size {
  if label.from.has(end_of_title) or label.to.has(end_of_title) { return 0 }
  shared = shared_words(label)
  rest = label.to[shared..]
  if understood(label.from, rest) != shared or looks_cut_short(label.from, rest) { return 0 }
  shared
}

// The ranks of the whole words that both ends begin with, each with the gap after it.
fn shared_words(label: Label) -> Size {
  alike = label.to[..shared_length(with_gap(label.from), label.to)]
  if alike.find_last_where(rank => rank == word_gap) is some(gap) { gap + 1 } else { 0 }
}

fn with_gap(from: [Int]) -> List<Int> {
  var words: List<Int> = from
  words.push(word_gap)
  words
}

// How many ranks a clerk takes to be missing from a second end. If the label seems to run backward,
// that end takes over from the word that's filed nearest before it, or else follows all the words.
fn understood(from: [Int], ending: [Int]) -> Size {
  if not is_past(from, ending) { return 0 }
  next = first_word(ending)
  var place = from.size + 1, nearest = from[..0]
  for at in 1..from.size {
    if from[at - 1] != word_gap { continue }
    word = first_word(from[at..])
    if precedes(word, next) and not precedes(word, nearest) { (place, nearest) = (at, word) }
  }

  place
}

fn first_word(ranks: [Int]) -> [Int] { ranks[..(ranks.find(word_gap) else ranks.size)] }

// "2001 – 8" would be taken for 2001 to 2008, even where the 8 is a volume of 2001.
fn looks_cut_short(from: [Int], ending: [Int]) -> Bool {
  before = from.last_where(rank => not is_digit(rank)) else return false
  after = ending.first() else return false
  is_length(before) and after < before and ending[1..].all(is_digit)
}
