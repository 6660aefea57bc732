// Checks on the tables of spellings and letters.
import unicode
import ./alphabet { Alphabet, Casing, Letter }
import ./archive { Archive, differ_only_in_spellings, tidy }
import ./keys { Order }
import ./presets { Preset }
import ./spelling { Spelling }

pub type Fault = blank | repeated(Text)

pub fn Fault.message(self) -> Text {
  match self {
    :blank => "A spelling needs at least one old letter."
    :repeated(letters) => "“{letters}” has a spelling already."
  }
}

// Replaces the table of spellings, unless it would be unclear which row applies.
pub fn set_spellings(edit archive: Archive, spellings: [Spelling]) fails Fault {
  claim differ_only_in_spellings(archive, old archive)
  claim if fails { identical(archive, old archive) }

  casing = Casing(archive.old_alphabet)
  tidied = spellings.map(row => Spelling { before: tidy(row.before), after: tidy(row.after) })
  var seen = Set<List<Char>>()
  for row in tidied {
    if row.before.is_empty() { fail Fault.blank }
    folded = casing.fold(row.before)
    if seen.has(folded) { fail Fault.repeated(row.before) }
    seen.add(folded)
  }

  archive.spellings = tidied
}

pub fn preset_of(archive: Archive) -> Preset? {
  Preset.all.first_where(preset => {
    preset.alphabet() == archive.new_alphabet and preset.spellings() == archive.spellings
  })
}

// A letter that an alphabet has no place for, and how many titles have it.
pub data Stranger { key letter: Text, titles: Int }

// They're in the order that they're filed in.
pub fn strangers(alphabet: Alphabet, titles: [Str]) -> List<Stranger> {
  order = Order(alphabet)
  var counts = Map<Char, Int>()
  for title in titles {
    for letter in Set.of(order.strangers(title)) { counts.get_or_insert(letter, 0) += 1 }
  }

  counts
    .map((letter, count) => Stranger { letter: "{letter}", titles: count })
    .sorted_by(stranger => stranger.letter[..])
}

pub fn lacking_letters(alphabet: Alphabet, titles: [Str]) -> List<Letter> {
  casing = Casing(alphabet)
  strangers(alphabet, titles).map(stranger => {
    capital = Text.from_chars(stranger.letter.char_list().map(char => casing.capital(char)))
    Letter { small: stranger.letter, capital }
  })
}

// The capitals that a list of an alphabet's letters and its lacking ones doesn't explain, each with
// the small letter that it's filed as. Two letters may share one, or a title may have one of its
// own.
pub fn capitals_in_doubt(alphabet: Alphabet, lacking: [Letter], titles: [Str]) -> List<Letter> {
  casing = Casing(alphabet)
  var listed = Set<Char>(), in_doubt = Set<Char>()
  for letter in alphabet.letters + lacking {
    capitals = letter.capital.char_list()
    for at, small in letter.small.char_list() {
      // The h of sh has its usual capital, though the letter is listed as Sh.
      given = capitals.get(at) else small
      capital = if given == small { unicode.upper_char(small) } else { given }
      listed.add(capital)
      if casing.small(capital) != small { in_doubt.add(capital) }
    }
  }

  for title in titles {
    for char in title.chars {
      if not listed.has(char) and casing.small(char) != char { in_doubt.add(char) }
    }
  }

  in_doubt.keys().map(capital => Letter { small: "{casing.small(capital)}", capital: "{capital}" })
}
