import ./examples { archive_of }

fn written_in(letters: Str, titles: [Text]) -> Writing {
  Writing { alphabet: Alphabet.read(letters), titles }
}

test "each alphabet is paired with its own titles" {
  made = archive_of(["Шу 10", "Абай 10"])
  expect Writing(:new, made, Plan(made))
    == Writing { alphabet: made.new_alphabet, titles: ["Abai", "Şu"] }
  expect Writing(:old, made, Plan(made))
    == Writing { alphabet: made.old_alphabet, titles: ["Шу", "Абай"] }
}

test "a lacking letter is counted once for each title" {
  expect written_in("a", ["Wawa", "awx", "a 1"]).lacking() == [
    Lacking { letter: Letter.usual("w"), titles: 2 },
    Lacking { letter: Letter.usual("x"), titles: 1 },
  ]
}

fn in_doubt(letters: Str, titles: [Text]) -> List<Text> {
  writing = written_in(letters, titles)
  lacking = writing.lacking().map(it => it.letter)
  writing.capitals_in_doubt(lacking).map(letter => "{letter.capital} {letter.small}")
}

test "a capital is in doubt if two letters share it, or if no letter has it" {
  expect in_doubt("ı i/İ sh", ["Iİ Sh W"]) == []
  expect in_doubt("i ı", []) == ["I i"] and in_doubt("ı ia", []) == ["I ı"]
  expect in_doubt("ı", ["ı"]) == [] and in_doubt("ı", ["i"]) == ["I ı"]
  expect in_doubt("i", ["İi"]) == ["İ i"] and in_doubt("a/S hs", []) == ["S a"]
  expect in_doubt("i/İ ı ia", []) == ["I ı"] and in_doubt("as b/S s/C", []) == ["S b"]
}
