import ./alphabet { Alphabet }

test "a table can't spell the same letters twice, or spell nothing" {
  var made = Archive()
  expect set_spellings(
    edit made,
    made.spellings + [Spelling { before: " Ш", after: "sh" }],
  ) fails Fault.repeated("Ш")
  expect set_spellings(edit made, [Spelling { before: " ", after: "a" }]) fails Fault.blank
  expect preset_of(made) == :umlauts
  set_spellings(edit made, [Spelling { before: "ш ", after: " " }])
  expect made.spellings == [Spelling { before: "ш", after: "" }] and preset_of(made) is none
}

test "the old alphabet says which rows are the same but for case" {
  var made = Archive()
  rows = [Spelling { before: "i", after: "e" }, Spelling { before: "I", after: "y" }]
  expect set_spellings(edit made, rows) fails Fault.repeated("I")
  made.old_alphabet = Alphabet.read("ı/I i/İ")
  expect set_spellings(edit made, rows) succeeds
}
