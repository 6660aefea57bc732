// Generates what a clerk might do to the tables, and titles on which that makes a difference.
import ./alphabet { Alphabet }
import ./archive { Archive, Entry, Title, tidy }
import ./examples { Width, archive_of }
import ./presets { Preset }
import ./spelling { Spelling }
import ./tables

// There are few of each, so that edits meet one another and the titles. The first six are common.
const old_characters = "асхиСь" + "АХИі2 -–\u{2011}\u{ad}/.'’«“”()\u{301}"
const new_characters = "ashiı'" + `SIá2 -–−/."“”…·(` + "\u{301}"

pub type Few = List<u8> where 1 <= it.size <= 3

fn text_of(picks: [u8], characters: Str) -> Text {
  all = characters.char_list()
  Text.from_chars(picks.map(pick => {
    if pick % 3 == 2 { all[Int(pick) / 3 % all.size] } else { all[(Int(pick) - Int(pick) / 3) % 6] }
  }))
}

pub type LetterEdit = put(letter: Few, place: u8) | capital(Few, u8) | remove(u8) | turn_around

pub type Edit =
  | spell(before: Few, after: Few?)
  | forget(u8)
  | new_order(LetterEdit)
  | old_order(LetterEdit)

// Edits go in as they do on the page, so one that's refused changes nothing.
fn apply(edit archive: Archive, change: Edit) {
  match change {
    :spell(before, after) => {
      row = Spelling {
        before: text_of(before, old_characters),
        after: after.map(picks => text_of(picks, new_characters)) else "",
      }

      others = archive.spellings.filter(other => other.before != row.before)
      tables.set_spellings(edit archive, others + [row]) catch _ { return }
    }
    :forget(pick) => archive.spellings.retain(row => row.before != text_of([pick], old_characters))
    :new_order(how) => archive.new_alphabet = retyped(archive.new_alphabet, how, new_characters)
    :old_order(how) => archive.old_alphabet = retyped(archive.old_alphabet, how, old_characters)
  }
}

fn retyped(alphabet: Alphabet, change: LetterEdit, characters: Str) -> Alphabet {
  var words: List<Text> = alphabet.write().words().list().map(word => Text(word))
  match change {
    :put(picks, place) => {
      letter = text_of(picks, characters)
      words.retain(word => word.cut('/').0 != letter)
      words.insert(Int(place) % (words.size + 1), letter)
    }
    :capital(picks, pick) => {
      (letter, capital) = (text_of(picks, characters), ["I", "S", "С", "И"][pick % 4])
      words.retain(word => word.cut('/').0 != letter)
      words.push("{letter}/{capital}{text_of(picks[1..], characters)}")
    }
    :remove(pick) => words.retain(word => word.cut('/').0 != text_of([pick], characters))
    :turn_around => words.reverse()
  }

  Alphabet.read(words.join(" ")) catch _ { copy alphabet }
}

// Half of the titles begin with the stem, so labels have to go past it.
pub data Edited { preset: Preset, edits: List<Edit>, stem: Few, files: List<(Few, Bool, Width)> }

pub fn Edited.archive(self) -> Archive {
  var made = archive_of([])
  made.use_preset(@preset)
  for change in @edits { apply(edit made, change) }
  for (picks, has_stem, thickness) in @files {
    typed = text_of(if has_stem { @stem + picks } else { copy picks }, old_characters)
    made.add(Entry { title: Title.of(tidy(typed)) else continue, thickness })
  }

  made
}
