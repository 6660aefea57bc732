fn entry(title: Title, thickness: Thickness) -> Entry { Entry { title, thickness } }

test "files with the same title get their own numbers, which are never used again" {
  var archive = Archive()
  expect archive.add(entry("Абай", 10)) == 1
  expect archive.add(entry("Абай", 10)) == 2
  archive.remove([2])
  expect archive.add(entry("Шу", 10)) == 3
  expect archive.files.map(file => "{file.id} {file.title}") == ["1 Абай", "3 Шу"]
}

test "no file may be thicker than a drawer, whichever of the two changes" {
  var archive = Archive()
  id = archive.add(entry("Абай", 400))
  expect archive.add(entry("Шу", 401)) fails Refusal.too_thick("Шу", 401, 400)
  expect archive.correct(id, entry("Абай", 401)) fails Refusal.too_thick("Абай", 401, 400)
  expect archive.set_depth(399) fails Refusal.too_thick("Абай", 400, 399)
}

test "a file's dividers go with it" {
  var archive = Archive()
  id = archive.add(entry("Абай", 10))
  archive.dividers.push(Divider { kind: :card, before: id, is_pinned: true })
  archive.remove([id])
  expect archive.dividers == []
  expect archive.correct(id, entry("Шу", 10)) fails Refusal.gone
}

test "the file after the last that's allowed is refused" {
  var archive = Archive()
  for _ in 0..5000 { archive.add(entry("Абай", 1)) }
  expect archive.add(entry("Шу", 1)) fails Refusal.too_many
}

test "saved text that breaks a rule isn't read" {
  var archive = Archive()
  archive.add(entry("Абай", 300))
  archive.add(entry("Шу", 10))
  saved = json.encode(archive)
  expect json.try_decode<Archive>(saved) == archive
  expect json.try_decode<Archive>(saved.replace(`"depth":400`, `"depth":200`)) is none
  expect json.try_decode<Archive>(saved.replace(`"id":2`, `"id":1`)) is none
}

test "an archive that was saved before there was a trolley has none, and a wrong size isn't read" {
  var archive = Archive()
  archive.trolley = 60
  saved = json.encode(archive)
  expect json.try_decode<Archive>(saved) == archive
  expect json.try_decode<Archive>(saved.replace(`,"trolley":60`, "")) == Archive()
  expect json.try_decode<Archive>(saved.replace(`"trolley":60`, `"trolley":49`)) is none
}

expect tidy("  и\u{306}  a\u{a0}b\n") == "й a b"
