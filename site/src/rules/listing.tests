fn shown(text: Str) -> List<Text> {
  read(text).entries.map(entry => "{entry.title}|{entry.thickness}|{entry.drawer_today else 0}")
}

expect shown("Абай, Семей\t12\t3\r\n\r\n  Шу  өзені\t2,1 мм\r\n")
  == ["Абай, Семей|12|3", "Шу өзені|3|0"]

expect shown("\"Абай, Семей\",12\nШу, 7, 2") == ["Абай, Семей|12|0", "Шу|7|2"]
expect shown("Абай;2,5\nШу;7;1") == ["Абай|3|0", "Шу|7|1"]
expect shown("Шу \"Су\" АҚ\t7") == ["Шу \"Су\" АҚ|7|0"]
expect shown("\"Су\" АҚ\t7\nШу\t2") == ["\"Су\" АҚ|7|0", "Шу|2|0"]
expect shown("\u{feff}Абай,1") == ["Абай|1|0"]
expect shown(" \n") == []
expect shown("Шу;1,5\nЖем;1,5;1") == ["Шу|2|0", "Жем|2|1"]
expect shown("Шу; Жем, 7, 1\nІс; 2, 5") == ["Шу; Жем|7|1", "Іс; 2|5|0"]
expect shown("Шу,2,5\nЖем, 2, 5\nАрал, 2.5") == ["Шу|2|5", "Жем|2|5", "Арал|3|0"]
expect shown("\"Абай, Семей\nжолы, 2\",12") == ["Абай, Семей жолы, 2|12|0"]

test "only the first row can be headings, and only if it has no number for a thickness" {
  expect read("Title,Thickness\nШу,7")
    == Listing { entries: [Entry { title: "Шу", thickness: 7 }], has_headings: true }
  expect read("Шу,7x\nАбай,3") fails BadRow { row: 1, .. }
  expect read("Шу,7\nАбай,thin") fails BadRow { row: 2, .. }
}

test "a mistake is reported with its row" {
  expect read("Шу,7\n\nАбай") fails BadRow {
    row: 3,
    reason: "“Абай” needs a thickness from 1 to 2000 mm after it.",
  }

  expect read("Шу,0") fails BadRow { row: 1, .. }
  expect read("Шу,7\n,7") fails BadRow { row: 2, .. }
  expect read("Шу,7,top") fails BadRow {
    row: 1,
    reason: "“top” isn't a drawer's number, from 1 to 9999.",
  }

  expect read("Шу,7,1,1") fails BadRow { row: 1, .. }
}

test "any text is read or refused, without a panic" (text: Text) {
  _ = read(text) catch _ { return }
}

test "a first file with a comma in its title isn't dropped as headings" {
  expect read("Абай, Семей, 12\nШу, 7") fails BadRow { row: 1, .. }
}

test "a stray quotation mark doesn't run several files into one" {
  expect read("\"Абай\t7\nШу\t5\nҚұбыр 12\"\t4") fails BadRow { row: 1, .. }
}

test "a decimal comma isn't read as the start of a drawer's number" {
  expect read("Шу, 2,5\nЖем, 3,5") fails BadRow { row: 1, .. }
}

table Bit | text: Str {
  word    | "Шу"
  space   | " "
  comma   | ", "
  quote   | "\""
}

type Bits = List<Bit> where 1 <= it.size <= 3
data Typed { title: Bits, millimeters: u8, has_half: Bool, drawer: u8? }

// Titles have no digits here, since nothing could tell "Том, 2, 15" from a file in drawer 15.
test "a list gives each line's own thickness and drawer, or else is refused" (lines: List<Typed>) {
  (separator, line_end) = (each("\t", ";", ", "), each("\n", "\r\n", "\r"))
  var text = "", wanted = List<(Int, Int)>()
  for line in lines {
    (whole, drawer) = (Int(line.millimeters) + 1, line.drawer.map(number => Int(number) + 1))
    text.add(line.title.map(bit => bit.text).join(""))
    text.add("{separator}{whole}{if line.has_half { ",5" } else { "" }}")
    if drawer is some(number) { text.add("{separator}{number}") }
    text.add(line_end)
    wanted.push((if line.has_half { whole + 1 } else { whole }, drawer else 0))
  }

  listing = read(text) catch _ {
    expect lines.any(line => {
      line.title.any(bit => bit != :word) or (line.has_half and separator == ", ")
    })

    return
  }

  expect listing.entries.map(entry => (Int(entry.thickness), Int(entry.drawer_today else 0)))
    == wanted
}
