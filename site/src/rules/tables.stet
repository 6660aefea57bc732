// Changes the table of spellings, and tells whether the tables are still a ready-made alphabet's.
import ./alphabet { Casing }
import ./archive { Archive, differ_only_in_spellings, tidy }
import ./presets { Preset }
import ./spelling { Spelling }

pub type Fault = blank | repeated(Text)

pub fn Fault.message(self) -> Text {
  match self {
    :blank => "A spelling needs at least one old letter."
    :repeated(letters) => "“{letters}” has a spelling already."
  }
}

// Replaces the table of spellings, unless it would be unclear which row applies.
pub fn set_spellings(edit archive: Archive, spellings: [Spelling]) fails Fault {
  claim differ_only_in_spellings(archive, old archive)
  claim if fails { identical(archive, old archive) }

  casing = Casing(archive.old_alphabet)
  tidied = spellings.map(row => Spelling { before: tidy(row.before), after: tidy(row.after) })
  var seen = Set<List<Char>>()
  for row in tidied {
    if row.before.is_empty() { fail Fault.blank }
    folded = casing.fold(row.before)
    if seen.has(folded) { fail Fault.repeated(row.before) }
    seen.add(folded)
  }

  archive.spellings = tidied
}

pub fn preset_of(archive: Archive) -> Preset? {
  Preset.all.first_where(preset => {
    preset.alphabet() == archive.new_alphabet and preset.spellings() == archive.spellings
  })
}
