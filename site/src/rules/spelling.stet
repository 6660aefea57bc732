// Respells a title by a table of old and new spellings.
import json { Json }
import unicode
import ./alphabet { Alphabet, Casing }
import ./matcher { Matcher }

// An empty `after` drops the letters, as happens to the soft sign.
pub data Spelling is Json { key before: Text, after: Text }

pub type Speller {
  old_casing: Casing,
  new_casing: Casing,
  befores: Matcher,
  spellings: List<Spelling>,
}

pub fn Speller.new(
  spellings: [Spelling],
  old_alphabet: Alphabet,
  new_alphabet: Alphabet,
) -> Speller {
  old_casing = Casing(old_alphabet)
  befores = Matcher(spellings.map(spelling => old_casing.fold(spelling.before)))
  Speller { old_casing, new_casing: Casing(new_alphabet), befores, spellings }
}

// A stretch of a new title. `usual` has the old title's capitals, and says where the file goes.
// `typed` has those of its spelling instead, if it's a name such as Nur-Sultan and may keep them.
data Part { usual: Text, typed: Text? = none }

// Whatever has no spelling in the table is kept as it is. So is a title of which nothing would be
// left, since its folder needs something on its label.
pub fn Speller.respell(self, title: Str) -> Text {
  respelled = @join(@parts_of(title))

  // An accent that stood apart from an old letter may make one character with the new letter, as
  // a stressed а makes á. It has to be filed as it will read.
  if respelled.is_blank() { title } else { unicode.nfc(respelled) }
}

fn Speller.parts_of(self, title: Str) -> List<Part> {
  (chars, folded) = (title.char_list(), @old_casing.fold(title))
  var parts = List<Part>(), at: Size = 0
  while at < chars.size {
    found = @befores.longest(folded[at..]) else {
      parts.push(Part { usual: "{chars[at]}" })
      at += 1
      continue
    }

    spelling = @spellings[found.index]
    usual = @in_case(spelling.after, case_at(chars, at))
    typed = @with_typed_capitals(spelling, chars[at..at + found.size], usual)
    parts.push(Part { usual, typed })
    at += found.size
  }

  parts
}

// Typed capitals that are harmless in their own part may still move the file, where an accent that
// follows joins only one form of a letter. Then the whole title does without them.
fn Speller.join(self, parts: [Part]) -> Text {
  usual = parts.map(part => part.usual[..]).join("")
  if parts.all(part => part.typed is none) { return usual }
  typed = parts.map(part => part.typed else part.usual).join("")
  if @are_filed_alike(typed, usual) { typed } else { usual }
}

// It's none if the spelling has no capitals to keep, or if they'd move the file. They could where
// two letters share a capital, as Mı and MI are filed apart in 2018.
fn Speller.with_typed_capitals(self, spelling: Spelling, replaced: [Char], usual: Str) -> Text? {
  if not keeps_its_capitals(spelling, replaced) { return none }
  typed = @as_typed(spelling.after, replaced)
  if @are_filed_alike(typed, usual) { typed } else { none }
}

// ДЖ → DJ only says which letters to use, so Джамбул isn't DJambul.
fn keeps_its_capitals(spelling: Spelling, replaced: [Char]) -> Bool {
  replaced.any(unicode.is_upper)
    and replaced.any(unicode.is_lower)
    and (spelling.before + spelling.after).char_list().any(unicode.is_lower)
}

// Only the first letter follows the title.
fn Speller.as_typed(self, letters: Str, replaced: [Char]) -> Text {
  var chars = letters.char_list()
  if chars.find_where(unicode.is_letter) is some(at) {
    small = @new_casing.small(chars[at])
    is_capital = replaced.first_where(unicode.is_letter) is some(first) and unicode.is_upper(first)
    chars[at] = if is_capital { @new_casing.capital(small) } else { small }
  }

  Text.from_chars(chars)
}

fn Speller.are_filed_alike(self, a: Str, b: Str) -> Bool {
  a == b or @new_casing.fold(unicode.nfc(a)) == @new_casing.fold(unicode.nfc(b))
}

type Case = small | initial | capitals

// Ш alone can't say whether it's Sh or SH, so the next letter decides, or else the one before.
fn case_at(chars: [Char], at: Size) -> Case {
  if not unicode.is_upper(chars[at]) { return :small }
  if chars.get(at + 1) is some(next) and unicode.is_letter(next) {
    return if unicode.is_upper(next) { :capitals } else { :initial }
  }

  if at > 0 and unicode.is_upper(chars[at - 1]) { :capitals } else { :initial }
}

fn Speller.in_case(self, letters: Str, case: Case) -> Text {
  var written = ""
  for at, char in letters.char_list() {
    small = @new_casing.small(char)
    is_capital = case == :capitals or (case == :initial and at == 0)
    written.push_char(if is_capital { @new_casing.capital(small) } else { small })
  }

  written
}
