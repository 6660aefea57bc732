import ./edits { Edited }
import ./presets { Preset }

fn spelled(preset: Preset, title: Str) -> Text {
  Speller(preset.spellings(), presets.cyrillic(), preset.alphabet()).respell(title)
}

expect spelled(:umlauts, "Қазақстан Республикасы") == "Qazaqstan Respublikasy"
expect spelled(:acutes, "Қазақстан Республикасы") == "Qazaqstan Respýblıkasy"
expect spelled(:apostrophes, "Шымкент, сәбіз") == "S'ymkent, sa'biz"

test "capitals follow the new alphabet" {
  expect spelled(:umlauts, "Іле Иман") == "Ile İman"
  expect spelled(:umlauts, "тіл ТІЛ ки КИ") == "tıl TIL ki Kİ"
}

test "an old title's capitals are read as the old alphabet has them" {
  rows = [Spelling { before: "ı", after: "y" }, Spelling { before: "i", after: "e" }]
  expect Speller(rows, Alphabet.read("ı/I i/İ"), Alphabet.read("e y")).respell("Iı İi") == "Yy Ee"
}

test "a letter that becomes two is in capitals only among capitals" {
  expect spelled(:acutes, "Шу АҚШ ШҚО Ш.") == "Shý AQSH SHQO Sh."
}

test "the longest spelling wins" { expect spelled(:umlauts, "Азия, аян") == "Azia, aian" }

test "what the table leaves out is kept" {
  expect spelled(:umlauts, "№ 12 Wi-Fi желісі") == "№ 12 Wi-Fi jelısı"
}

test "a sign is dropped, unless it's the whole title" {
  expect spelled(:umlauts, "Эльтай") == "Eltai"
  expect spelled(:umlauts, "Ь") == "Ь"
}

test "a new spelling isn't respelled in its turn" {
  alphabet = Alphabet.read("a b")
  swap = [Spelling { before: "A", after: "b" }, Spelling { before: "b", after: "A" }]
  expect Speller(swap, alphabet, alphabet).respell("Abba") == "Baab"
}

// Respells by a ready-made table, with rows such as "ш=SH" put in front of its own.
fn spelled_with(rows: [Str], title: Str, preset: Preset = :umlauts) -> Text {
  added = rows.map(row => Spelling { before: row.cut('=').0, after: row.cut('=').1 else "" })
  Speller(added + preset.spellings(), presets.cyrillic(), preset.alphabet()).respell(title)
}

test "a name keeps the capitals that were typed inside it" {
  rows = ["Нұр-Сұлтан=Nur-Sultan", "ҚазМұнайГаз=KazMunayGas", "Нью-Йорк=New York"]
  expect spelled_with(rows, "Нұр-Сұлтан қаласы") == "Nur-Sultan qalasy"
  expect spelled_with(rows, "ҚазМұнайГаз АҚ") == "KazMunayGas AQ"
  expect spelled_with(rows, "Нью-Йорк") == "New York"
  expect spelled_with(rows, "НҰР-СҰЛТАН ҚАЛАСЫ") == "NUR-SULTAN QALASY"
  expect spelled_with(rows, "нұр-сұлтан") == "nur-sultan"
}

test "a name's first letter follows the title's, and a spelling in capitals follows the whole title" {
  rows = ["әл-Фараби=al-Farabi", "ДЖ=DJ", "ш=SH"]
  expect spelled_with(rows, "әл-Фараби") == "al-Farabi"
  expect spelled_with(rows, "Әл-Фараби") == "Al-Farabi"
  expect spelled_with(rows, "Джамбул") == "Djambul" and spelled_with(rows, "Шу") == "Shu"
}

test "a name's first letter follows the title's even if it comes after a mark" {
  rows = ["«Нұр Отан»=«nur Otan»", "«ҚазМұнайГаз»=KazMunayGas"]
  expect spelled_with(rows, "«Нұр Отан», «ҚазМұнайГаз»") == "«Nur Otan», KazMunayGas"
}

test "a part keeps the title's capitals if its typed ones would move the file" {
  rows = ["ҚР Министрі=QR Mınıstri", "Нью-Йорк=New York"]
  expect spelled_with(rows, "ҚР Министрі, Нью-Йорк", :acutes) == "QR MINISTRI, New York"
  expect spelled_with(rows, "ҚР Министрі, Нью-Йорк", :umlauts) == "QR Mınıstri, New York"
}

// Sİ is filed as Si is, but only the small i makes one character with an accent.
test "a whole title does without typed capitals if an accent after them would move the file" {
  rows = ["Нью-Йорк=New York", "Си=Sİ"]
  expect spelled_with(rows, "Нью-Йорк, Си", :acutes) == "New York, Sİ"
  expect spelled_with(rows, "Нью-Йорк, Си\u{301}", :acutes) == "New york, Sí"
}

// Tries each row of the table at each place. It's only for text in small letters.
fn plainly_respelled(title: Str, table_rows: [Spelling]) -> Text {
  var rest = title, respelled = ""
  while not rest.is_empty() {
    kept = Spelling { before: rest.first_chars(1), after: rest.first_chars(1) }
    rows = table_rows.filter(row => rest.starts_with(row.before))
    longest = rows.sorted_by(row => -row.before.size).first() else kept
    respelled.add(longest.after)
    rest = rest[longest.before.size..]
  }

  if respelled.is_blank() { title } else { unicode.nfc(respelled) }
}

fn in_small_letters(text: Str) -> Text { unicode.lower(text).replace("’", "'") }

fn in_capitals(text: Str) -> Text { unicode.nfc(unicode.upper(text)) }

test "any edited table respells as a plain model does" (edited: Edited) {
  archive = edited.archive()
  rows = archive.spellings.map(row => {
    Spelling { before: in_small_letters(row.before), after: in_small_letters(row.after) }
  })

  speller = Speller(archive.spellings, presets.cyrillic(), Alphabet.read("a"))
  for file in archive.files {
    title = in_small_letters(file.title)
    expect speller.respell(title) == plainly_respelled(title, rows)

    // A title's capitals change nothing but the case.
    expect in_capitals(speller.respell(file.title))
      == in_capitals(speller.respell(unicode.lower(file.title)))
  }
}

// Every text of three characters, each from its own choices.
fn triples(first: Str, second: Str, third: Str) -> List<Text> {
  first.char_list().flat_map(a => {
    second.char_list().flat_map(b => third.char_list().map(c => "{a}{b}{c}"))
  })
}

// The presets disagree about the capitals of i and ı, and only some of those can take a stress
// mark.
test "any mix of capitals is written as typed, if the title has a mix and would be filed no other way" {
  (alphabet, stress) = (each(Preset.all).alphabet(), each("", "\u{301}"))
  (casing, olds) = (Casing(alphabet), triples("сС", "иИ", "хХ"))
  for before in olds {
    for after in triples("sSıI", "hHiıIİ", "-aAiıIİ") {
      speller = Speller([Spelling { before, after }], presets.cyrillic(), alphabet)
      smalls = casing.fold(after)
      capitals = smalls.map(char => casing.capital(char))
      is_in_capitals = before == "СИХ" and not after.char_list().any(unicode.is_lower)
      for title in olds {
        first = if title.starts_with("С") { capitals[0] } else { smalls[0] }
        rest = if title.starts_with("СИ") { capitals[1..] } else { smalls[1..] }
        usual = unicode.nfc("{first}{Text.from_chars(rest)}{stress}")
        typed = unicode.nfc("{first}{Text.from_chars(after.char_list()[1..])}{stress}")
        written = speller.respell(title + stress)

        // No file moves for its capitals.
        expect casing.fold(written) == casing.fold(usual)
        is_exempt = is_in_capitals or title is "сих" | "СИХ"
        expect written
          == if is_exempt or casing.fold(typed) != casing.fold(usual) { usual } else { typed }
      }
    }
  }
}
