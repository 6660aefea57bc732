fn settings(columns: [List<Text>], cell: Str) -> List<Setting> {
  Fit(columns).pieces(cell).map(piece => piece.setting)
}

test "an ordinary title is one plain piece" {
  title = "Жылдық есеп, 2003"
  expect Fit([[title]]).pieces(title) == [Piece { text: title, setting: :plain }]
}

// Three columns have 1599 each, and a digit takes 62.
test "a word that nearly has room is set smaller, and one that's far from it is broken" {
  for (digits, setting) in [
    (25, Setting.plain),
    (26, :whole(99)),
    (36, :whole(71)),
    (37, :broken),
  ] {
    number = "9".repeat(digits)
    expect settings(List.filled(3, [number]), number) == [setting]
  }
}

test "a word that's broken anyway takes no room from another column" {
  (hopeless, long) = ("9".repeat(200), "9".repeat(65))
  expect settings([[hopeless], [long], ["Drawer 3"]], long) == [:plain]
}

test "short words are set smaller if even they have no room" {
  word = "Щ".repeat(12)
  expect settings(List.filled(5, [word]), word) == [:whole(70)]
}

// A cell is a few runs, each of one character and then perhaps a mark.
type Runs = List<(u8, u8)> where 1 <= it.size <= 4
type Columns = List<List<Runs>> where 1 <= it.size <= 7

fn cell_of(runs: Runs) -> Text {
  words = runs.map(((pick, length)) => {
    ["а", "i", "Щ", "9"][pick % 4].repeat(Int(length) % 50 + 1) + [" ", "", "-", "/"][pick / 4 % 4]
  })

  words.join("").trim()
}

test "any table keeps all of its text, breaks no short word, and fits the sheet" (drawn: Columns) {
  columns = drawn.map(cells => cells.map(cell_of))
  fit = Fit(columns)
  var total = 0
  for cells in columns {
    var widest = 0
    for cell in cells {
      pieces = fit.pieces(cell)
      expect pieces.map(piece => piece.text).join("") == cell
      for piece in pieces {
        match piece.setting {
          :plain => for word in piece.text.words() { widest = max(widest, widths.in_table(word)) }
          :whole(percent) => {
            widest = max(widest, widths.in_table(piece.text) * percent / 100)
            expect percent >= 70 or piece.text.char_count() <= 12
          }
          :broken => expect piece.text.char_count() > 12 and not piece.text.contains("/")
        }
      }
    }

    total += widest + cell_padding
  }

  expect total <= sheet_width
}
