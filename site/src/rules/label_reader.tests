// A clerk who has only the printed labels and the two alphabets. She shares no code with the keys
// or the labels, so she can test their wording, which the proofs stop short of. labels.tests gives
// her generated archives, and views/advice.tests gives her only what the printed sheet says.
import unicode
import ./alphabet { Alphabet }
import ./archive { Archive }
import ./shelf { Folder }

pub const common_dashes = "-‐‑‒–—―−"

// With these, it's all of Unicode 17's dash punctuation, and the minus sign.
pub const dashes = common_dashes
  + "\u{58a}\u{5be}\u{1400}\u{1806}\u{2e17}\u{2e1a}\u{2e3a}\u{2e3b}\u{2e40}\u{2e5d}\u{301c}"
  + "\u{3030}\u{30a0}\u{fe31}\u{fe32}\u{fe58}\u{fe63}\u{ff0d}\u{10d6e}\u{10ead}"

pub const soft_hyphen = "\u{ad}"
pub const quotation_marks = `«»“”„"`
const unwritten = dashes + soft_hyphen + quotation_marks

// On paper, an accent that was typed after its letter looks like one that's part of it.
pub fn in_small_letters(title: Str, alphabet: Alphabet) -> Text {
  smalls = unicode.nfc(title).replace("’", "'").char_list().map(char => {
    owner = alphabet.letters.first_where(letter => letter.capital.first_chars(1) == "{char}")
    owner.map(letter => Text(letter.small.first_chars(1))) else unicode.lower_simple("{char}")
  })

  smalls.join("")
}

const gap = "0000000001"

// Writes each letter and gap of a title as ten digits, and each number at the width of the longest
// that a title can hold, so that text order is filing order.
pub fn in_digits(title: Str, alphabet: Alphabet) -> Text {
  words_in_digits(title, alphabet).join(gap)
}

pub fn words_in_digits(title: Str, alphabet: Alphabet) -> List<Text> {
  small = in_small_letters(title, alphabet)
  var rest = small[..], words: List<Text> = [""]
  while not rest.is_empty() {
    (next, number) = (rest.first_chars(1), rest[..rest.bytes.skip(0, ascii_set("0123456789"))])
    letter = alphabet.letters.filter(it => rest.starts_with(it.small)).max_by(it => it.small.size)
    (written, size) = if letter is some(found) {
      ("{2_000_000_000 + (alphabet.letters.find(found) else 0)}", found.small.size)
    } else if not number.is_empty() {
      ("1{number.pad_start(200, fill: '0')}", number.size)
    } else if next.char_list().any(unicode.is_letter) {
      ("{3_000_000_000 + Int(next.char_list()[0])}", next.size)
    } else {
      if next is " " | "/" or dashes.contains(next) { words.push("") }
      rest = rest[next.size..]
      continue
    }

    words[words.size - 1].add(written)
    rest = rest[size..]
  }

  words.filter(word => not word.is_empty())
}

// She would take a dash for the middle of a label, and a quotation mark for an exact title. She
// knows those that are in her alphabet's letters, but the label's own two always mislead her.
fn read_words(words: Str, alphabet: Alphabet) -> Text {
  marks = words.char_list().filter(char => unwritten.contains("{char}"))
  has_stray = marks.any(mark => {
    mark is '–' | '“' or not alphabet.letters.any(letter => letter.small.contains("{mark}"))
  })

  if has_stray { panic("a stray mark: {words}") }
  if words.is_blank() or words != archive.tidy(words) { panic("a stray space: {words}") }
  in_digits(words, alphabet)
}

// An exact title, and any note after it. A closing quotation mark may be a letter of either title,
// so the title ends at the last one that could close it.
fn cut_quoted(ending: Str) -> (Text, Text)? {
  inside = try ending.strip_prefix("“")
  if inside.strip_suffix("”") is some(title) { return (title, "") }
  parts = inside.split_text("” (").list()
  (parts[..parts.size - 1].join("” ("), parts[parts.size - 1])
}

// How a file compares with one end of a label: below 0 if it's before, and 0 if that end covers it.
// `missing` has the words that the end leaves out, in digits.
pub fn compare_with(ending: Str, folder: Folder, archive: Archive, missing: [Text] = []) -> Int {
  title = in_digits(folder.new_title, archive.new_alphabet)
  (quoted, note) = cut_quoted(ending) else {
    start = missing.map(word => word + gap).join("") + read_words(ending, archive.new_alphabet)
    return if title.starts_with(start) { 0 } else if title < start { -1 } else { 1 }
  }

  named = read_words(quoted, archive.new_alphabet)
  if title != named {
    return if title < named { -1 } else { 1 }
  }

  (old_title, some(number)) = note.trim_suffix(")").cut_text(", № ") else return 0
  ours = (in_digits(folder.file.title, archive.old_alphabet), Int(folder.file.id))
  theirs = (read_words(old_title, archive.old_alphabet), number.to_int() else 0)
  if ours == theirs { 0 } else if ours < theirs { -1 } else { 1 }
}

// The words that she supplies in front of a second end, by the README's three steps.
fn missing_words(first: [Text], second: [Text]) -> List<Text> {
  (from, to) = (first.join(gap), second.join(gap))
  if from.starts_with(to) or from < to { return [] }
  nearest = first.filter(word => word < second[0]).max() else return first
  first[..(first.find_last_where(word => word == nearest) else panic("it was just found"))]
}

pub fn leads_to(label: Str, folder: Folder, archive: Archive) -> Bool {
  (from, second_end) = label.cut_text(" – ")
  (to, alphabet) = (second_end else from, archive.new_alphabet)
  missing: List<Text> = if label.contains("“") {
    []
  } else {
    missing_words(words_in_digits(from, alphabet), words_in_digits(to, alphabet))
  }

  compare_with(from, folder, archive) >= 0
    and compare_with(to, folder, archive, missing: missing) <= 0
}

// How many digits the number has that ends a word in digits, if one does.
fn final_digits(word: Str) -> Int? {
  is_number = word.starts_with("1")
  width = if is_number { 201 } else { 10 }
  if word.size > width { return final_digits(word[width..]) }
  if is_number { width - word.bytes.skip(1, ascii_set("0")) } else { none }
}

// How many words a label should leave out, given its ends in full.
pub fn words_to_leave_out(from: Str, to: Str, alphabet: Alphabet) -> Size {
  if from.contains("“") or to.contains("“") { return 0 }
  (first, second) = (words_in_digits(from, alphabet), words_in_digits(to, alphabet))
  var shared: Size = 0
  while shared < first.size and first[shared] == second[shared] { shared += 1 }
  if missing_words(first, second[shared..]).size != shared { return 0 }

  // It's never "2001 – 8".
  [word] = second[shared..] else return shared
  after = final_digits(word) else return shared
  before = final_digits(first[first.size - 1]) else return shared
  if word.size == 201 and after < before { 0 } else { shared }
}
