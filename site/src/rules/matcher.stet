// Finds which of several patterns comes next in a text. A letter such as "sh" and a spelling such
// as "ия" are both read this way: the longest one wins.

type Pattern { chars: List<Char>, index: Size }

// The patterns are kept under their first characters, longest first.
pub type Matcher { patterns: Map<Char, List<Pattern>> }

// `index` says which pattern it was, and `size` is its number of characters.
pub data Match { index: Size, size: Size } where size > 0

// An empty pattern never matches. Of two that are the same, the earlier one wins.
pub fn Matcher.new(all: [List<Char>]) -> Matcher {
  var patterns = Map<Char, List<Pattern>>()
  for index, chars in all {
    if chars.first() is some(first) {
      patterns.get_or_insert(first, []).push(Pattern { chars, index })
    }
  }

  for _, edit alike in patterns { alike.sort_by(pattern => -pattern.chars.size) }
  Matcher { patterns }
}

pub fn Matcher.longest(self, text: [Char]) -> Match? {
  for pattern in try @patterns.get(try text.first()) {
    if text.starts_with(pattern.chars) {
      return Match { index: pattern.index, size: pattern.chars.size }
    }
  }

  none
}
