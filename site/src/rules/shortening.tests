import ./archive { Divider }
import ./examples { archive_of }
import ./plan { Plan }
import ./presets { Preset }

// The label of the second of three drawers, where that holds the middle two of these four titles.
fn middle_label(titles: Str, preset: Preset = :umlauts) -> Text {
  var archive = archive_of(titles.split('|').list().map(title => "{title.replace(" ", "_")} 1"))
  archive.use_preset(preset)
  archive.dividers = [Divider { kind: :drawer, before: 2 }, Divider { kind: :drawer, before: 4 }]
  plan = Plan(archive)
  plan.label(plan.drawers[1])
}

test "the second end leaves out the whole words that both ends begin with" {
  expect middle_label("Іс 8|Іс 9|Іс 10|Іс 11") == "Is 9 – 10"
  expect middle_label("Шарттар, А|Шарттар, Бек|Шарттар, Мұрат|Шарттар, Н") == "Şarttar, B – M"
  expect middle_label("Форма 2, 2000|Форма 2, 2001|Форма 2, 2008|Форма 2, 2009")
    == "Forma 2, 2001 – 2008"
  expect middle_label("2001, 1|2001, 2|2001, 7|2001, 8") == "2001, 2 – 7"
}

test "a second end may take over from any word, and go on for several" {
  before = "Есеп, 2019, 1|Есеп, 2019, 2"
  expect middle_label("{before}|Есеп, 2019, 4|Есеп, 2019, 5") == "Esep, 2019, 2 – 4"
  expect middle_label("{before}|Есеп, 2021, 4|Есеп, 2022") == "Esep, 2019, 2 – 2021"
  expect middle_label("{before}|Есеп, 2021, 4|Есеп, 2021, 5") == "Esep, 2019, 2 – 2021, 4"
  expect middle_label("Іс 2/1|Іс 2/2|Іс 2/5|Іс 2/6") == "Is 2/2 – 5"
  expect middle_label("Іс 5/1|Іс 5/2|Іс 5/5|Іс 5/6") == "Is 5/2 – 5"
}

test "a second end may follow the whole of the first" {
  expect middle_label("Жылдық есе|Жылдық есеп|Жылдық есеп 2004|Жылдық есеп 2005")
    == "Jyldyq esep – 2004"
}

test "punctuation goes with the words that are left out, and zeros in front of a number stay" {
  expect middle_label("Іс № 8|Іс № 9|Іс № 10|Іс № 11") == "Is № 9 – 10"
  expect middle_label("Іс (8)|Іс (9)|«ІС» — (10)|Іс (11)") == "Is (9 – 10"
  expect middle_label("Іс 07 008|Іс 07 009|Іс 7 010|Іс 7 011") == "Is 07 009 – 010"
}

test "no part of a word or a number is left out" {
  expect middle_label("2000|2001|2008|2009") == "2001 – 2008"
  expect middle_label("Іс 1.1|Іс 1.2|Іс 1.5|Іс 1.6") == "Is 1.2 – 1.5"
  expect middle_label("Іс 7а|Іс 7б|Іс 7д|Іс 7е") == "Is 7b – 7d"
  expect middle_label("Іс 8|Іс 9|Іссапар 1|Іссапар 2") == "Is 9 – Issapar 1"
}

test "a label stays in full if its short form is that of a drawer that runs further" {
  expect middle_label("Астан|Астана А|Астана П|Астана Р") == "Astana – Astana P"
  expect middle_label("Астана 1|Астана А|Астана П|Астана Р") == "Astana A – Astana P"
  expect middle_label("Астана 1|Астана А|Павлодар|Рудный") == "Astana A – P"
  expect middle_label("1 том 2|1 том 3|1 том 5|1 том 6") == "1 tom 3 – 1 tom 5"
  expect middle_label("1 том 2|1 том 3|5 том|6 том") == "1 tom 3 – 5"
  expect middle_label("Іс 5/1|Іс 5/2|Іс 5/7|Іс 5/8") == "Is 5/2 – Is 5/7"
  expect middle_label("Іс 5/1|Іс 5/2|Іс 7/1|Іс 8/1") == "Is 5/2 – 7"
}

test "a label stays in full if its second end alone would cover its first" {
  expect middle_label("Шарт А|Шарт Б|Шарт Ш|Шарт Ы") == "Şart B – Şart Ş"
}

test "which way a label runs goes by the archive's own alphabet" {
  titles = "Шарт А|Шарт Б|Шарт Т|Шарт Ы"
  expect middle_label(titles) == "Şart B – Şart T"
  expect middle_label(titles, preset: :acutes) == "Shart B – T"
}

test "a label never looks as if a number had been cut short" {
  expect middle_label("Есеп, 2000|Есеп, 2001|Есеп, 2001, 8|Есеп, 2001, 9")
    == "Esep, 2001 – Esep, 2001, 8"
  expect middle_label("Іс 3, 2000|Іс 3, 2001|Іс 8, 2001|Іс 9") == "Is 3, 2001 – Is 8"
  expect middle_label("Іс 3, 2000|Іс 3, 2001|Іс 8, 2001|Іс 8, 2002") == "Is 3, 2001 – 8, 2001"
}

test "a label stays in full if either end is in quotation marks" {
  expect middle_label("Іс 8|Іс 9|Іс 10|Іс 10 а") == "Is 9 – “Is 10”"
  expect middle_label("Іс 9|Іс 9|Іс 10|Іс 11") == "“Is 9” (Іс 9, № 2) – Is 10"
}
