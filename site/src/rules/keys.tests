fn filed(letters: Str, titles: [Text]) -> List<Text> {
  order = Order(Alphabet.read(letters))
  titles.sorted_by(title => order.ranks(title))
}

test "titles follow the alphabet that was entered, whatever their case" {
  expect filed("c b a", ["ab", "Ca", "bb", "aC"]) == ["Ca", "bb", "aC", "ab"]
}

test "a letter of two characters is filed as one" {
  expect filed("a h s z sh", ["sha", "za", "sza", "saz"]) == ["saz", "sza", "za", "sha"]
  expect filed("a a' b", ["a’a", "ab", "ba"]) == ["ab", "a’a", "ba"]
}

test "filing is word by word, and punctuation is passed over" {
  expect filed("a b", ["aa", "a-b", "«a» a", "a", "a.b"]) == ["a", "«a» a", "a-b", "aa", "a.b"]
  order = Order(Alphabet.read("a b"))
  expect order.ranks(" - a,  b! ") == order.ranks("a b")
}

test "numbers come before letters, in the order of their values" {
  expect filed("a", ["a a", "a 10", "a 9", "a 100"]) == ["a 9", "a 10", "a 100", "a a"]
  expect filed("a", ["a", "999999999999", "999999999998"]) == ["999999999998", "999999999999", "a"]
}

test "letters that the alphabet lacks come last, and are reported" {
  expect filed("z", ["b", "z", "a"]) == ["z", "a", "b"]
  expect Order(Alphabet.read("z sh")).lacking("Shz, 12 Ws") == ['w', 's']
}

test "each symbol knows where it ends in its title" {
  symbols = Order(Alphabet.read("a sh")).symbols("«Sha» 12")
  expect symbols.map(symbol => Int(symbol.end)) == [3, 4, 6, 8, 8, 8]
}

fn plain(letters: Str, title: Str) -> Text { Order(Alphabet.read(letters)).plain(title) }

test plain {
  "a b", "– «A» — b-a, „b“/a’ –"              => "A b a, b/a’"
  // A dot parts what would otherwise become one letter or number.
  "s h", "S«h»"                               => "Sh"
  "s h sh", "S«h» 2«5» s«s»"                  => "S·h 2·5 ss"
  "a", "123456789«0»"                         => "123456789·0"
  "s c h sch", "s«ch»"                        => "s·ch"
  "a a'", "«a»'"                              => "a·'"
  "a b", "a\u{2011}b a \u{2011} b 2\u{2011}5" => "a b a b 2 5"
  // Filing passes over a soft hyphen, so a space would lead elsewhere.
  "a b", "a\u{ad}b a \u{ad} b 2\u{ad}5"       => "ab a b 2·5"
  // A mark that's part of a letter isn't the title's punctuation.
  `a a" b-`, `"a" b-a-a`                      => `a" b-a a`
}

// This model spells each title with one ASCII character for each letter, and compares those.
test "any order of any letters agrees with a plain model" (seed: u8, a: List<Pick>, b: List<Pick>) {
  pool = ["ä", "қ", "sh", "b"]
  letter_at = List.filled_by(4, place => pool[(place * 3 + Int(seed)) % 4])
  order = Order(Alphabet.read(letter_at.join(" ")))
  (first, second) =
    (a.map(pick => letter_at[pick]).join(""), b.map(pick => letter_at[pick]).join(""))
  expect (order.ranks(first) < order.ranks(second))
    == (a.map(pick => "{pick}").join("") < b.map(pick => "{pick}").join(""))
}

type Pick = Int where 0 <= it < 4

test "a title is filed and labeled alike, whichever dash it has" {
  order = Order(Alphabet.read("a b"))
  ranges = unicode.category_ranges("Pd") else panic("that's no category")
  for range in (ranges + [0x2212, 0x2212]).chunks(2) {
    for code in range[0]..=range[1] {
      title = "*a*b * a**2*5*".replace("*", "{Char(u32(code))}")
      expect order.ranks(title) == order.ranks("a b a 2 5") and order.plain(title) == "a b a 2 5"
    }
  }
}
