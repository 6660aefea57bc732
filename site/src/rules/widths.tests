test "each kind of character has its own width on a label, and in a table" {
  kinds = ["i", "r", "a", "A", "I", "m", "M", "中"]
  expect kinds.map(char => on_label(char).to_fixed(2))
    == ["0.37", "0.62", "0.62", "0.85", "0.85", "0.97", "1.20", "0.62"]
  expect kinds.map(char => in_table(char)) == [38, 38, 62, 78, 38, 88, 108, 130]
}
