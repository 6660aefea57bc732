import ./examples { archive_of }

fn listed(folders: [Folder]) -> List<Text> {
  folders.map(folder => "{folder.new_title} {folder.file.id}")
}

test "neighbors in the old order are parted in the new" {
  files: List<Text> = [
    "Жамбыл 1", "Кеген 1", "Қазалы 1", "Мақат 1", "Хромтау 1", "Іле 1", "Индер 1",
  ]
  expect listed(shelve(archive_of(files)))
    == ["Hromtau 5", "Ile 6", "İnder 7", "Jambyl 1", "Kegen 2", "Maqat 4", "Qazaly 3"]
}

test "titles that become the same stay separate, in their old order and then by number" {
  folders = shelve(archive_of(["Эльтай 1", "Елтай 1", "Елтай_2 1", "Елтай 1"]))
  expect listed(folders) == ["Eltai 2", "Eltai 4", "Eltai 1", "Eltai 2 3"]
  expect namesakes(folders) == [[0, 1, 2]]
}

test "files with one old title go by their numbers, and not by their drawers today" {
  expect listed(shelve(archive_of(["Абай 1 2", "Абай 1 1"]))) == ["Abai 1", "Abai 2"]
}

test "in the 2018 alphabet a capital I is filed as i, whichever letter it came from" {
  var made = archive_of(["иман 1", "іс 1", "Иман 1"])
  made.use_preset(:acutes)
  expect listed(shelve(made)) == ["Iman 3", "is 2", "ıman 1"]
}

test "titles that were always the same aren't reported as newly alike" {
  folders = shelve(archive_of(["Абай 1", "Абай 1", "Шахар 1", "Шаһар 1"]))
  expect namesakes(folders) == [[2, 3]]
}

expect namesakes(shelve(archive_of([]))) == []
