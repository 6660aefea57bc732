// A key is a title turned into numbers, so that comparing two keys compares their titles in an
// alphabet's order. Titles are filed word by word, and without regard to case or punctuation.
import unicode
import ./alphabet { Alphabet, Casing }
import ./matcher { Matcher }

// The ranks, in filing order: the end of a title, a gap between words, numbers by their value, the
// alphabet's letters, and last any letters that it lacks. A number may be too large for one rank,
// so it has one for its length, which is far below a billion, and then one for each of its digits.
pub const end_of_title = 0
pub const word_gap = 1
const first_digit = 2
const first_length = first_digit + 10
const first_letter = first_length + 1_000_000_000

pub type Rank = Int where it >= word_gap

// Whether a rank only goes on with a number that began before it.
pub fn is_digit(rank: Int) -> Bool { first_digit <= rank < first_length }

// Whether a rank begins a number. Of two that do, the lower one's number has fewer digits.
pub fn is_length(rank: Int) -> Bool { first_length <= rank < first_letter }

// One rank of a title. `end` counts the title's characters up to the end of its letter, its gap or
// its whole number.
pub data Symbol { rank: Rank, end: Size }

// An alphabet that's been made ready to read titles.
pub type Order { casing: Casing, letters: Matcher, first_lacking: Rank }

pub fn Order.new(alphabet: Alphabet) -> Order {
  casing = Casing(alphabet)
  letters = Matcher(alphabet.letters.map(letter => casing.fold(letter.small)))
  Order { casing, letters, first_lacking: first_letter + alphabet.letters.size }
}

pub fn Order.symbols(self, title: Str) -> List<Symbol> {
  chars = @casing.fold(title)
  var symbols = List<Symbol>(), at: Size = 0, is_after_gap = false
  while at < chars.size {
    (some(rank), size) = @next_symbol(chars[at..]) else {
      is_after_gap = is_after_gap or is_gap(chars[at])
      at += 1
      continue
    }

    if is_after_gap and not symbols.is_empty() { symbols.push(Symbol { rank: word_gap, end: at }) }
    is_after_gap = false
    end = at + size
    symbols.push(Symbol { rank, end })
    if rank < first_letter {
      for digit in without_leading_zeros(chars[at..end]) {
        symbols.push(Symbol { rank: first_digit + Int(digit) - Int('0'), end })
      }
    }

    at = end
  }

  symbols
}

// The first rank of the letter or number that the text begins with, if it does, and its size there.
fn Order.next_symbol(self, text: [Char]) -> (Rank?, Size) {
  if @letters.longest(text) is some(letter) { return (first_letter + letter.index, letter.size) }
  digits = text.find_where(char => char is not '0'..='9') else text.size
  if digits > 0 {
    return (first_length + without_leading_zeros(text[..digits]).size, digits)
  }

  if unicode.is_letter(text[0]) { return (@first_lacking + Int(text[0]), 1) }
  (none, 0)
}

fn without_leading_zeros(digits: [Char]) -> [Char] {
  digits[(digits.find_where(digit => digit != '0') else digits.size)..]
}

// Unicode counts the minus sign as a symbol, but a clerk can't tell it from a dash.
fn is_gap(char: Char) -> Bool {
  char.is_space() or char is '/' | '−' or unicode.category(char) == :dash_punctuation
}

pub fn ranks_of(symbols: [Symbol]) -> List<Int> { symbols.map(symbol => Int(symbol.rank)) }

pub fn Order.ranks(self, title: Str) -> List<Int> { ranks_of(@symbols(title)) }

// A title as labels write it. They have a use of their own for dashes and quotation marks, so it
// has none, and yet it's filed just as the title is.
pub fn Order.plain(self, title: Str) -> Text {
  pieces = @plain_pieces(title)
  joined = pieces.join("")
  (chars, folded) = (joined.char_list(), @casing.fold(joined))
  var written = "", at: Size = 0, has_symbol = false
  for piece in pieces {
    (rank, size) = @next_symbol(folded[at..])
    has_symbol = has_symbol or rank is not none
    written.add(piece)

    // Without its marks, s«h» would read as the letter sh, and 2«5» as 25.
    at += piece.char_count()
    if size > piece.char_count() or is_joining_accent(chars, at) { written.add("·") }
  }

  if has_symbol { written } else { "…" }
}

// Whether this character would make another letter of the one before it.
fn is_joining_accent(chars: [Char], at: Size) -> Bool {
  chars.get(at) is some(char) and unicode.compose_chars(chars[at - 1], char) is not none
}

// The letters, numbers, spaces and other marks that a label keeps of a title. Filing passes over a
// soft hyphen, so that's left off and not made a space. A mark that's part of a letter stays.
fn Order.plain_pieces(self, title: Str) -> List<Text> {
  (chars, folded) = (title.char_list(), @casing.fold(title))
  var pieces = List<Text>(), at: Size = 0
  while at < chars.size {
    (char, (_, size)) = (chars[at], @next_symbol(folded[at..]))
    if size > 0 {
      pieces.push(Text.from_chars(chars[at..at + size]))
    } else if is_gap(char) and char != '/' {
      if not pieces.is_empty() and pieces.last() != " " { pieces.push(" ") }
    } else if char != soft_hyphen and not is_quotation_mark(char) {
      pieces.push("{char}")
    }

    at += max(size, 1)
  }

  if pieces.last() == " " { pieces.truncate(pieces.size - 1) }
  pieces
}

const soft_hyphen = '\u{ad}'

fn is_quotation_mark(char: Char) -> Bool { char is '«' | '»' | '“' | '”' | '„' | '"' }

// The letters of a title that the alphabet has no place for, in their small forms.
pub fn Order.lacking(self, title: Str) -> List<Char> {
  @ranks(title)
    .filter(rank => rank >= @first_lacking)
    .filter_map(rank => Char.of(u32(rank - @first_lacking)))
}

pub const end_of_titles = -1

// What a file is sorted by: its new title, then its old title, and then its number. So two files
// never tie, even if they come to be spelled alike.
pub type Key { pub readonly ranks: List<Int> }
  claim @ranks.size >= 2
  claim every at, rank in @ranks { (rank == end_of_titles) == (at == @ranks.size - 2) }

pub fn Key.new(new_title: [Symbol], old_title: [Symbol], id: Size) -> Key {
  claim result.ranks
    == ranks_of(new_title) + [end_of_title] + ranks_of(old_title) + [end_of_titles, id]
  claim result.id() == id

  var ranks = ranks_of(new_title)
  ranks.push(end_of_title)
  ranks.append(ranks_of(old_title))
  ranks.push(end_of_titles)
  ranks.push(id)
  Key { ranks }
}

pub fn Key.id(self) -> Int { @ranks[@ranks.size - 1] }

pub fn Key.titles(self) -> [Int] { @ranks[..@ranks.size - 2] }

// How many ranks two lists have in common, from their starts.
pub fn shared_length(a: [Int], b: [Int]) -> Size {
  claim result <= a.size and result <= b.size
  claim every at in 0..result { a[at] == b[at] }
  claim result == a.size or result == b.size or a[result] != b[result]

  var length: Size = 0
  while length < a.size and length < b.size and a[length] == b[length] { length += 1 }
  length
}

// Dictionary order: the first ranks that differ decide, and a beginning comes before the whole.
pub fn precedes(a: [Int], b: [Int]) -> Bool {
  at = shared_length(a, b)
  at < b.size and (at == a.size or a[at] < b[at])
}

pub proof fn is_dictionary_order(a: List<Int>, b: List<Int>) { claim precedes(a, b) == (a < b) }

// The end of a title ranks below all of it, so what follows that in a key can only settle a tie.
pub spec fn begins_with_title(key: [Int], title: [Int]) -> Bool {
  title.size < key.size
    and key[title.size] == end_of_title
    and every at, rank in title { key[at] == rank and rank > end_of_title }
}
