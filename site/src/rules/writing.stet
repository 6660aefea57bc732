// An alphabet with the titles that it has to sort, and what it leaves unsaid about their letters.
import unicode
import ./alphabet { Age, Alphabet, Casing, Letter }
import ./archive { Archive }
import ./keys { Order }
import ./plan { Plan }

pub data Writing { alphabet: Alphabet, titles: List<Text> }

pub fn Writing.new(age: Age, archive: Archive, plan: Plan) -> Writing {
  titles = match age {
    :new => plan.folders.map(folder => folder.new_title)
    :old => archive.files.map(file => Text(file.title))
  }

  Writing { alphabet: archive.alphabet(age), titles }
}

// A letter that the alphabet lacks, and how many of the titles have it.
pub data Lacking { letter: Letter, titles: Int }

// They're in the order that they're filed in.
pub fn Writing.lacking(self) -> List<Lacking> {
  (order, casing) = (Order(@alphabet), Casing(@alphabet))
  var counts = Map<Char, Int>()
  for title in @titles {
    for small in Set.of(order.lacking(title)) { counts.get_or_insert(small, 0) += 1 }
  }

  all = counts.map((small, titles) => {
    Lacking { letter: Letter { small: "{small}", capital: "{casing.capital(small)}" }, titles }
  })

  all.sorted_by(it => it.letter.small[..])
}

// The capitals that a list of an alphabet's letters and its lacking ones doesn't explain, each with
// the small letter that it's filed as. Two letters may share one, or a title may have one of its
// own.
pub fn Writing.capitals_in_doubt(self, lacking: [Letter]) -> List<Letter> {
  casing = Casing(@alphabet)
  var listed = Set<Char>(), in_doubt = Set<Char>()
  for letter in @alphabet.letters + lacking {
    capitals = letter.capital.char_list()
    for at, small in letter.small.char_list() {
      // The h of sh has its usual capital, though the letter is listed as Sh.
      given = capitals.get(at) else small
      capital = if given == small { unicode.upper_char(small) } else { given }
      listed.add(capital)
      if casing.small(capital) != small { in_doubt.add(capital) }
    }
  }

  for title in @titles {
    for char in title.chars {
      if not listed.has(char) and casing.small(char) != char { in_doubt.add(char) }
    }
  }

  in_doubt.keys().map(capital => Letter { small: "{casing.small(capital)}", capital: "{capital}" })
}
