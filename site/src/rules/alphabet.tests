import ./edits { Edited }

fn letters(text: Str) -> List<Text> {
  Alphabet.read(text).letters.map(letter => "{letter.capital} {letter.small}")
}

expect letters("a, Ә  SH\nı/I İ/i") == ["A a", "Ә ә", "Sh sh", "I ı", "İ i"]
expect letters("") == []
expect letters("a’") == ["A' a'"]

// An accent that's typed after its letter is the same as one that's part of it.
expect letters("a\u{308}") == ["Ä ä"]

expect Alphabet.read("a b A") fails Mistake.repeated("a")
expect Alphabet.read("a sh/S") fails Mistake.unreadable("sh/S")
expect Alphabet.read("/") fails Mistake.unreadable("/")

// A letter with a slash in it couldn't be written back.
expect Alphabet.read("I//") fails Mistake.unreadable("I//")
expect Alphabet.read("AB/a/") fails Mistake.unreadable("AB/a/")

// Two capitals would change places each time that the order was retyped.
expect Alphabet.read("I/İ") fails Mistake.unreadable("I/İ")

// With h as a capital, Ha and ha would be filed apart.
expect Alphabet.read("a h 2/h") fails Mistake.unreadable("2/h")
expect Alphabet.read("i/ı") fails Mistake.unreadable("i/ı")
expect letters("sh/SH I'/i'") == ["SH sh", "I' i'"]

test "a mark that labels use can't be a letter, or in one" {
  mark = each('–', '“', '…', '·')
  expect Alphabet.read(each("a {mark}", "l{mark}l", "a/{mark}")) fails Mistake.reserved(_)
}

test "an alphabet is written with only the capitals that are unusual" {
  expect Alphabet.read("a ä ı/I i/İ sh").write() == "a ä ı i/İ sh"
}

test "an alphabet's own capitals come before Unicode's" {
  casing = Casing(Alphabet.read("ı/I i/İ"))
  expect casing.fold("IİQ’") == "ıiq'".char_list()
  expect casing.capital('i') == 'İ' and casing.capital('q') == 'Q'
}

test "a capital that two letters share is read as the first" {
  expect Casing(Alphabet.read("i/I ı/I")).small('I') == 'i'
}

test "an order that's retyped just as it's shown doesn't change" (edited: Edited) {
  archive = edited.archive()
  for alphabet in [archive.old_alphabet, archive.new_alphabet] {
    expect Alphabet.read(alphabet.write()) == alphabet
  }
}
