import ./presets { Preset }

fn spelled(preset: Preset, title: Str) -> Text {
  Speller(preset.spellings(), presets.cyrillic(), preset.alphabet()).respell(title)
}

expect spelled(:umlauts, "Қазақстан Республикасы") == "Qazaqstan Respublikasy"
expect spelled(:acutes, "Қазақстан Республикасы") == "Qazaqstan Respýblıkasy"
expect spelled(:apostrophes, "Шымкент, сәбіз") == "S'ymkent, sa'biz"

test "capitals follow the new alphabet" {
  expect spelled(:umlauts, "Іле Иман") == "Ile İman"
  expect spelled(:umlauts, "тіл ТІЛ ки КИ") == "tıl TIL ki Kİ"
}

test "a letter that becomes two is in capitals only among capitals" {
  expect spelled(:acutes, "Шу АҚШ ШҚО Ш.") == "Shý AQSH SHQO Sh."
}

test "the longest spelling wins" { expect spelled(:umlauts, "Азия, аян") == "Azia, aian" }

test "what the table leaves out is kept" {
  expect spelled(:umlauts, "№ 12 Wi-Fi желісі") == "№ 12 Wi-Fi jelısı"
}

test "a sign is dropped, unless it's the whole title" {
  expect spelled(:umlauts, "Эльтай") == "Eltai"
  expect spelled(:umlauts, "Ь") == "Ь"
}

test "a new spelling isn't respelled in its turn" {
  alphabet = Alphabet.read("a b")
  swap = [Spelling { before: "A", after: "b" }, Spelling { before: "b", after: "A" }]
  expect Speller(swap, alphabet, alphabet).respell("Abba") == "Baab"
}
