import ./examples { archive_of }

// Each file's drawer, in the old order, with a ~ if it's a guess.
fn located(lines: [Text]) -> Text {
  folders = shelf.shelve(archive_of(lines))
  order = old_order(folders)
  found = locate(folders, order, 100)
  order
    .map(
      at => "{folders[at].file.title}{if found[at].is_guess { "~" } else { "" }}{found[at].drawer}"
    )
    .join(" ")
}

test "with no drawers entered, they're taken to be filled in the old order" {
  expect located(["Х 1", "В 50", "Ж 50", "А 60"]) == "А~1 В~2 Ж~2 Х~3"
}

test "a file follows the one before it" {
  expect located(["А 10 3", "Б 10", "В 10 7", "Г 10"]) == "А3 Б~3 В7 Г~7"
}

test "a guess counts the files that are known to be in a drawer" {
  expect located(["А 60 1", "Б 50", "В 10 3"]) == "А1 Б~2 В3"
}

test "a guess between two files of one drawer is that drawer, even if it's full" {
  expect located(["А 60 1", "Б 50", "В 40 1"]) == "А1 Б~1 В1"
}

test "what overflows is taken to be in a skipped drawer, unless the file before that is entered" {
  expect located(["А 60 1", "Б 50", "В 50", "Г 10 3"]) == "А1 Б~2 В~2 Г3"
  expect located(["А 60 1", "Б 50", "В 50 1", "Г 10 3"]) == "А1 Б~1 В1 Г3"
}

// The drawers of files that are given in the old order, each as its thickness and any drawer today.
fn guessed(files: [(Int, Int?)]) -> List<Int> {
  lines = List.filled_by(files.size, at => {
    (thickness, entered) = files[at]
    "Іс_{at} {thickness} {entered.map(drawer => "{drawer}") else ""}"
  })

  folders = shelf.shelve(archive_of(lines))
  order = old_order(folders)
  found = locate(folders, order, 100)
  order.map(at => found[at].drawer)
}

test "the first files and the very last are enough for 1,000 files in 50 crammed drawers" {
  files: List<(Int, Int?)> = List.filled_by(1000, at => {
    (5 + at % 3, if at % 20 == 0 or at == 999 { some(at / 20 + 1) } else { none })
  })

  expect guessed(files) == List.filled_by(1000, at => Int(at / 20 + 1))
}

type Drawer = Int where 1 <= it <= 6

// This covers what the claim leaves out: skipped numbers, and drawers that are out of order.
test "guesses agree with a plain model, whichever drawers are entered" (
  drawn: List<(examples.Width, Drawer, Bool)>,
) {
  files: List<(Int, Int?)> = drawn.map(((thickness, drawer, is_entered)) => {
    (Int(thickness), if is_entered { some(Int(drawer)) } else { none })
  })

  var model = List<Int>()
  for at, (thickness, entered) in files {
    if entered is some(known) {
      model.push(known)
      continue
    }

    earlier = files[..at].filter_map(file => file.1).last() else 1
    furthest = match files[at..].filter_map(file => file.1).first() {
      some(later) if later > earlier => later - 1
      some(later) if later == earlier => later
      else => Int.max_value()
    }

    placed =
      List.filled_by(files.size, n => (files[n].0, if n < at { model.get(n) } else { files[n].1 }))
    var drawer = model.last() else 1
    while drawer < furthest
        and placed.filter(file => file.1 == drawer).sum(file => file.0) + thickness > 100 {
      drawer += 1
    }

    model.push(drawer)
  }

  expect guessed(files) == model
}
