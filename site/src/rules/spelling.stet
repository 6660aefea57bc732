// Respells a title by a table of old and new spellings.
import json { Json }
import unicode
import ./alphabet { Alphabet, Casing }
import ./matcher { Matcher }

// An empty `after` drops the letters, as happens to the soft sign.
pub data Spelling is Json { key before: Text, after: Text }

pub type Speller { old_casing: Casing, new_casing: Casing, befores: Matcher, afters: List<Text> }

pub fn Speller.new(
  spellings: [Spelling],
  old_alphabet: Alphabet,
  new_alphabet: Alphabet,
) -> Speller {
  old_casing = Casing(old_alphabet)
  befores = Matcher(spellings.map(spelling => old_casing.fold(spelling.before)))
  afters = spellings.map(spelling => spelling.after)
  Speller { old_casing, new_casing: Casing(new_alphabet), befores, afters }
}

// Whatever has no spelling in the table is kept as it is. So is a title of which nothing would be
// left, since its folder needs something on its label.
pub fn Speller.respell(self, title: Str) -> Text {
  (chars, folded) = (title.char_list(), @old_casing.fold(title))
  var respelled = "", at: Size = 0
  while at < chars.size {
    found = @befores.longest(folded[at..]) else {
      respelled.push_char(chars[at])
      at += 1
      continue
    }

    respelled.add(@in_case(@afters[found.index], case_at(chars, at)))
    at += found.size
  }

  // An accent that stood apart from an old letter may make one character with the new letter, as
  // a stressed а makes á. It has to be filed as it will read.
  if respelled.is_blank() { title } else { unicode.nfc(respelled) }
}

type Case = small | initial | capitals

// Ш alone can't say whether it's Sh or SH, so the next letter decides, or else the one before.
fn case_at(chars: [Char], at: Size) -> Case {
  if not unicode.is_upper(chars[at]) { return :small }
  if chars.get(at + 1) is some(next) and unicode.is_letter(next) {
    return if unicode.is_upper(next) { :capitals } else { :initial }
  }

  if at > 0 and unicode.is_upper(chars[at - 1]) { :capitals } else { :initial }
}

fn Speller.in_case(self, letters: Str, case: Case) -> Text {
  var written = ""
  for at, char in letters.char_list() {
    small = @new_casing.small(char)
    is_capital = case == :capitals or (case == :initial and at == 0)
    written.push_char(if is_capital { @new_casing.capital(small) } else { small })
  }

  written
}
