// An alphabet is a list of letters in filing order. It also says which capital goes with which
// small letter, since languages disagree: in Kazakh's Latin alphabet, I is the capital of ı and not
// of i.
import json { Json }
import unicode

// A letter may take several characters, as "sh" does.
pub data Letter is Json { key small: Text, capital: Text }

pub data Alphabet is Json { letters: List<Letter> }
  where Set.of(letters.map(letter => letter.small)).size == letters.size

// An archive has two alphabets: the one that it's to be filed by, and today's.
pub table Age | word: Literal {
  new         | "new"
  old         | "old"
}

// Labels use these for a range, an exact title, a title with no letters, and to part two letters.
// If one were a letter too, a label could be read in two ways.
const label_marks = ['–', '“', '…', '·']

pub type Mistake = repeated(Text) | unreadable(Text) | reserved(Char)

pub fn Mistake.message(self) -> Text {
  match self {
    :repeated(letter) => "“{letter}” is there twice. Give each letter once, in its small form."
    :unreadable(word) => "“{word}” should be a letter and a capital of the same length, as in i/İ."
    :reserved(mark) => "The mark {mark} has its own meaning on labels, so it can't be in a letter."
  }
}

// The letter with the capital that most languages give it.
pub fn Letter.usual(text: Str) -> Letter {
  var small = "", capital = ""
  for at, char in text.char_list() {
    small.push_char(unicode.lower_char(char))
    capital.push_char(if at == 0 { unicode.upper_char(char) } else { unicode.lower_char(char) })
  }

  Letter { small, capital }
}

// Reads "sh", or a letter with its own capital, which may come first or second, as in "i/İ".
fn Letter.read(word: Str) -> Letter {
  (first, some(second)) = word.cut('/') else return Letter.usual(word)
  if first.is_empty() or second.has('/') or first.char_count() != second.char_count() {
    fail Mistake.unreadable(word)
  }

  if is_capital_of(second, first) { return Letter { small: first, capital: second } }
  if is_capital_of(first, second) { return Letter { small: second, capital: first } }
  fail Mistake.unreadable(word)
}

// If a character were one letter's capital and another's small form, case would change the filing.
fn is_capital_of(capital: Str, small: Str) -> Bool {
  smalls = small.char_list()
  for at, char in capital.char_list() {
    if char != smalls[at] and not unicode.is_upper(char) { return false }
  }

  not smalls.any(unicode.is_upper)
}

// Reads letters that are separated by spaces or commas.
pub fn Alphabet.read(text: Str) -> Alphabet fails Mistake {
  var letters = List<Letter>()
  for word in unicode.words(unicode.nfc(text).replace(",", " ").replace("’", "'")) {
    for char in word.chars {
      if label_marks.has(char) { fail Mistake.reserved(char) }
    }

    letter = Letter.read(word)
    if letters.any(other => other.small == letter.small) { fail Mistake.repeated(letter.small) }
    letters.push(letter)
  }

  Alphabet { letters }
}

pub fn Alphabet.write(self) -> Text {
  words = @letters.map(letter => {
    is_usual = letter == Letter.usual(letter.small)
    if is_usual { copy letter.small } else { "{letter.small}/{letter.capital}" }
  })

  words.join(" ")
}

// An alphabet that was saved or opened hasn't been through `read`, and might not get through it.
pub fn Alphabet.mistake(self) -> Mistake? {
  _ = Alphabet.read(@write()) catch mistake { return mistake }
  none
}

// Changes the case of characters as an alphabet says, and otherwise as Unicode does.
pub type Casing { smalls: Map<Char, Char>, capitals: Map<Char, Char> }

// Where two letters share a capital, it's read as the earlier of them.
pub fn Casing.new(alphabet: Alphabet) -> Casing {
  var smalls = Map<Char, Char>(), capitals = Map<Char, Char>()
  for letter in alphabet.letters {
    capital_chars = letter.capital.char_list()
    for at, small in letter.small.char_list() {
      capital = capital_chars.get(at) else break
      if capital == small { continue }
      if not smalls.has(capital) { smalls[capital] = small }
      if not capitals.has(small) { capitals[small] = capital }
    }
  }

  Casing { smalls, capitals }
}

pub fn Casing.capital(self, char: Char) -> Char {
  @capitals.get(char) else unicode.upper_char(char)
}

pub fn Casing.small(self, char: Char) -> Char { @smalls.get(char) else unicode.lower_char(char) }

// The form in which text is compared. Word processors curl apostrophes, so they're made straight.
pub fn Casing.fold(self, text: Str) -> List<Char> {
  text.char_list().map(char => if char == '’' { '\'' } else { @small(char) })
}
