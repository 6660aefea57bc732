import ./spelling { Speller }

test "a preset spells every Cyrillic letter with letters of its own alphabet" {
  preset = each(Preset.all)
  speller = Speller(preset.spellings(), cyrillic(), preset.alphabet())
  every_letter = cyrillic_letters.replace(" ", "")
  expect keys.Order(preset.alphabet()).lacking(speller.respell(every_letter)) == []
}

expect cyrillic().letters.size == 42
expect Preset.all.map(preset => Int(preset.alphabet().letters.size)) == [31, 32, 32]
