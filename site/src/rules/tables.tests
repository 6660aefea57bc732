test "a table can't spell the same letters twice, or spell nothing" {
  var made = Archive()
  expect set_spellings(
    edit made,
    made.spellings + [Spelling { before: " Ш", after: "sh" }],
  ) fails Fault.repeated("Ш")
  expect set_spellings(edit made, [Spelling { before: " ", after: "a" }]) fails Fault.blank
  expect preset_of(made) == :umlauts
  set_spellings(edit made, [Spelling { before: "ш ", after: " " }])
  expect made.spellings == [Spelling { before: "ш", after: "" }] and preset_of(made) is none
}

test "a stranger is counted once for each title" {
  expect strangers(Alphabet.read("a"), ["Wawa", "awx", "a 1"])
    == [Stranger { letter: "w", titles: 2 }, Stranger { letter: "x", titles: 1 }]
}
