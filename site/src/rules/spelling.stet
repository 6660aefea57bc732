// Respells a title by a table of old and new spellings.
import json { Json }
import unicode
import ./alphabet { Alphabet, Casing }
import ./matcher { Matcher }

// An empty `after` drops the letters, as happens to the soft sign.
pub data Spelling is Json { key before: Text, after: Text }

pub type Speller {
  old_casing: Casing,
  new_casing: Casing,
  befores: Matcher,
  spellings: List<Spelling>,
}

pub fn Speller.new(
  spellings: [Spelling],
  old_alphabet: Alphabet,
  new_alphabet: Alphabet,
) -> Speller {
  old_casing = Casing(old_alphabet)
  befores = Matcher(spellings.map(spelling => old_casing.fold(spelling.before)))
  Speller { old_casing, new_casing: Casing(new_alphabet), befores, spellings }
}

// Whatever has no spelling in the table is kept as it is. So is a title of which nothing would be
// left, since its folder needs something on its label.
pub fn Speller.respell(self, title: Str) -> Text {
  (chars, folded) = (title.char_list(), @old_casing.fold(title))

  // `even` has none of the capitals that were typed in the table, and says where the file goes.
  var respelled = "", even = "", at: Size = 0
  while at < chars.size {
    found = @befores.longest(folded[at..]) else {
      respelled.push_char(chars[at])
      even.push_char(chars[at])
      at += 1
      continue
    }

    (spelling, part) = (@spellings[found.index], chars[at..at + found.size])
    letters = @in_case(spelling.after, case_at(chars, at))
    even.add(letters)
    if keeps_its_capitals(spelling, part) {
      respelled.add(@if_filed_alike(@as_typed(spelling.after, part), letters))
    } else {
      respelled.add(letters)
    }

    at += found.size
  }

  // An accent that stood apart from an old letter may make one character with the new letter, as
  // a stressed а makes á. It has to be filed as it will read.
  if respelled.is_blank() { title } else { unicode.nfc(@if_filed_alike(respelled, even)) }
}

// ДЖ → DJ only says which letters to use, so Джамбул isn't DJambul.
fn keeps_its_capitals(spelling: Spelling, part: [Char]) -> Bool {
  part.any(unicode.is_upper)
    and part.any(unicode.is_lower)
    and (spelling.before + spelling.after).char_list().any(unicode.is_lower)
}

// Only the first letter follows the title.
fn Speller.as_typed(self, letters: Str, part: [Char]) -> Text {
  var chars = letters.char_list()
  if chars.find_where(unicode.is_letter) is some(at) {
    small = @new_casing.small(chars[at])
    is_capital = part.first_where(unicode.is_letter) is some(first) and unicode.is_upper(first)
    chars[at] = if is_capital { @new_casing.capital(small) } else { small }
  }

  Text.from_chars(chars)
}

// Typed capitals mustn't move a file. They could where two letters share a capital, as Mı and MI
// are filed apart in 2018, or where an accent that follows joins only one form of a letter.
fn Speller.if_filed_alike(self, typed: Str, even: Str) -> Text {
  is_alike =
    typed == even or @new_casing.fold(unicode.nfc(typed)) == @new_casing.fold(unicode.nfc(even))
  if is_alike { typed } else { even }
}

type Case = small | initial | capitals

// Ш alone can't say whether it's Sh or SH, so the next letter decides, or else the one before.
fn case_at(chars: [Char], at: Size) -> Case {
  if not unicode.is_upper(chars[at]) { return :small }
  if chars.get(at + 1) is some(next) and unicode.is_letter(next) {
    return if unicode.is_upper(next) { :capitals } else { :initial }
  }

  if at > 0 and unicode.is_upper(chars[at - 1]) { :capitals } else { :initial }
}

fn Speller.in_case(self, letters: Str, case: Case) -> Text {
  var written = ""
  for at, char in letters.char_list() {
    small = @new_casing.small(char)
    is_capital = case == :capitals or (case == :initial and at == 0)
    written.push_char(if is_capital { @new_casing.capital(small) } else { small })
  }

  written
}
