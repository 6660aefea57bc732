test "a table can't spell the same letters twice, or spell nothing" {
  var made = Archive()
  expect set_spellings(
    edit made,
    made.spellings + [Spelling { before: " Ш", after: "sh" }],
  ) fails Fault.repeated("Ш")
  expect set_spellings(edit made, [Spelling { before: " ", after: "a" }]) fails Fault.blank
  expect preset_of(made) == :umlauts
  set_spellings(edit made, [Spelling { before: "ш ", after: " " }])
  expect made.spellings == [Spelling { before: "ш", after: "" }] and preset_of(made) is none
}

test "the old alphabet says which rows are the same but for case" {
  var made = Archive()
  rows = [Spelling { before: "i", after: "e" }, Spelling { before: "I", after: "y" }]
  expect set_spellings(edit made, rows) fails Fault.repeated("I")
  made.old_alphabet = Alphabet.read("ı/I i/İ")
  expect set_spellings(edit made, rows) succeeds
}

test "a stranger is counted once for each title" {
  expect strangers(Alphabet.read("a"), ["Wawa", "awx", "a 1"])
    == [Stranger { letter: "w", titles: 2 }, Stranger { letter: "x", titles: 1 }]
}

fn in_doubt(letters: Str, titles: [Str]) -> List<Text> {
  alphabet = Alphabet.read(letters)
  capitals_in_doubt(alphabet, lacking_letters(alphabet, titles), titles)
    .map(letter => "{letter.capital} {letter.small}")
}

test "a capital is in doubt if two letters share it, or if no letter has it" {
  expect in_doubt("ı i/İ sh", ["Iİ Sh W"]) == []
  expect in_doubt("i ı", []) == ["I i"] and in_doubt("ı ia", []) == ["I ı"]
  expect in_doubt("ı", ["ı"]) == [] and in_doubt("ı", ["i"]) == ["I ı"]
  expect in_doubt("i", ["İi"]) == ["İ i"] and in_doubt("a/S hs", []) == ["S a"]
  expect in_doubt("i/İ ı ia", []) == ["I ı"] and in_doubt("as b/S s/C", []) == ["S b"]
}
