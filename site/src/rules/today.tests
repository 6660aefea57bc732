import ./examples { archive_of }

// Each file's drawer, in the old order, with a ~ if it's a guess.
fn located(lines: [Text]) -> Text {
  folders = shelf.shelve(archive_of(lines))
  order = old_order(folders)
  found = locate(folders, order, 100)
  order
    .map(
      at => "{folders[at].file.title}{if found[at].is_guess { "~" } else { "" }}{found[at].drawer}"
    )
    .join(" ")
}

test "with no drawers entered, they're taken to be filled in the old order" {
  expect located(["Х 1", "В 50", "Ж 50", "А 60"]) == "А~1 В~2 Ж~2 Х~3"
}

test "a file follows the one before it, so the first of each drawer is enough" {
  expect located(["А 10 3", "Б 10", "В 10 7", "Г 10"]) == "А3 Б~3 В7 Г~7"
}

test "a guess counts the files that are known to be in a drawer" {
  expect located(["А 60 1", "Б 50", "В 10 3"]) == "А1 Б~2 В3"
}

test "a guess between two files of one drawer is that drawer, even if it's full" {
  expect located(["А 60 1", "Б 50", "В 40 1"]) == "А1 Б~1 В1"
}
