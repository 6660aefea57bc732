import ./examples { archive_of }

// The labels of the runs that begin at these positions.
fn written(titles: [Text], starts: [Size]) -> List<Text> {
  archive = archive_of(titles.map(title => "{title} 1"))
  folders = shelf.shelve(archive)
  (new_order, old_order) = (Order(archive.new_alphabet), Order(archive.old_alphabet))
  List.filled_by(starts.size, at => {
    (start, end) = (starts[at], starts.get(at + 1) else folders.size)
    if not (start < end <= folders.size) { panic("that's no run") }
    label = label_for(folders, start, end)
    from = wording(folders[start], label.from.size, new_order, old_order)
    "{from} – {wording(folders[end - 1], label.to.size, new_order, old_order)}"
  })
}

test "a label is as short as its neighbors allow" {
  expect written(["Абай", "Арал", "Балқаш", "Жем"], [0, 2]) == ["A – A", "B – J"]
  expect written(["Абай", "Ақсу", "Ақтау", "Жем"], [0, 2]) == ["A – Aqs", "Aqt – J"]
}

test "a label never looks as if it ran backward" {
  expect written(["Баян", "Балқаш", "Бородулиха", "Жем"], [0, 1, 3])
    == ["B – Bai", "Bal – Bo", "J – J"]
}

test "a title that begins the next one is quoted" {
  expect written(["Абай", "Абайлы"], [0, 1]) == ["A – “Abai”", "Abail – Abail"]
}

test "a label doesn't end with a space, or in the middle of a number" {
  expect written(["Абай_ауданы", "Абайлы"], [0, 1]) == ["A – Abai a", "Abail – Abail"]
  expect written(["Том_19", "Том_120"], [0, 1]) == ["T – Tom 19", "Tom 120 – Tom 120"]
}

test "a break between titles that are spelled alike names the files" {
  expect written(["Арал", "Эльтай", "Елтай", "Жем"], [0, 2])
    == ["A – “Eltai” (Елтай, № 3)", "“Eltai” (Эльтай, № 2) – J"]
}

test "an old title loses its dashes and quotation marks too" {
  expect written(["«Эльтай»-2", "Елтай_—_2"], [0, 1])
    == ["E – “Eltai 2” (Елтай 2, № 2)", "“Eltai 2” (Эльтай 2, № 1) – “Eltai 2” (Эльтай 2, № 1)"]
}

test "a title with no letter or number is written as three dots" {
  expect written(["—", "Абай"], [0]) == ["“…” – A"]
  expect written(["«»", "?!", "Абай"], [0, 1]) == ["“…” – “…” (…, № 1)", "“…” (…, № 2) – A"]
}
