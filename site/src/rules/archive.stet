// All that the clerk enters. Everything else on the page is worked out from an Archive.
import json { Json }
import unicode
import ./alphabet { Age, Alphabet }
import ./presets { Preset }
import ./spelling { Spelling }
import ./stamps { Batch }

pub const max_files = 5000
pub const max_title_length = 200

pub type FileId = Int where 1 <= it <= 1_000_000_000
pub type Title = Text where 1 <= it.char_count() <= max_title_length, "must be 1 to 200 characters"
pub type Thickness = Int where 1 <= it <= 2000, "must be 1 to 2000 mm"
pub type DrawerNumber = Int where 1 <= it <= 9999, "must be 1 to 9999"

// `drawer_today` is where the file stands before the move, if the clerk has said.
pub data Entry { title: Title, thickness: Thickness, drawer_today: DrawerNumber? = none }

pub data Record is Json {
  key id: FileId,
  title: Title,
  thickness: Thickness,
  drawer_today: DrawerNumber? = none,
}

pub type Depth = Int where 50 <= it <= 2000, "must be 50 to 2000 mm"
pub type DrawerCount = Int where 1 <= it <= 12, "must be 1 to 12"
pub type GrowthPercent = Int where 0 <= it <= 60, "must be 0 to 60"
pub type Spacing = Int where 20 <= it <= 2000, "must be 20 to 2000 mm"

// How much paper the clerk's trolley holds.
pub type Trolley = Int where 50 <= it <= 5000, "must be 50 to 5000 mm"

// How the clerk would like the cabinets filled. `spacing` is the most that goes behind one divider.
pub data Filling is Json {
  drawers_per_cabinet: DrawerCount = 4,
  growth_percent: GrowthPercent = 20,
  spacing: Spacing = 150,
}

// A divider either begins a drawer, or is a card inside one. It stands in front of a file, and
// stays with that file if the order changes. Only pinned ones outlast a refill.
pub type Kind = drawer | card
pub data Divider is Json { kind: Kind, before: FileId, is_pinned: Bool = false }

// The files that have a divider of this kind in front of them.
pub fn files_behind(dividers: [Divider], kind: Kind) -> Set<FileId> {
  claim every id: FileId {
    result.has(id) == any divider in dividers { divider.kind == kind and divider.before == id }
  }

  var ids = Set<FileId>()
  for divider in dividers {
    if divider.kind == kind { ids.add(divider.before) }
  }

  ids
}

pub type Archive {
  pub readonly files: List<Record> = [],
  pub readonly depth: Depth = 400,
  pub readonly next_id: FileId = 1,
  pub filling: Filling = Filling {},
  pub old_alphabet: Alphabet,
  pub new_alphabet: Alphabet,
  pub spellings: List<Spelling>,
  pub dividers: List<Divider> = [],
  pub trolley: Trolley? = none,
  pub batches: List<Batch> = [],
}
  // No two files share a number, so even two with the same title can be told apart.
  claim every at in 1..@files.size { @files[at - 1].id < @files[at].id }
  claim every file in @files { file.id < @next_id }
  // Every file fits in a drawer, so there's always a plan.
  claim every file in @files { file.thickness <= @depth }
  claim @files.size <= max_files

pub Archive is Json

// The files, their numbers, the depth, the tables and the settings are the same in both.
pub spec fn differ_only_in_dividers(a: Archive, b: Archive) -> Bool {
  identical(a, Archive { ..b, dividers: a.dividers })
}

pub spec fn differ_only_in_spellings(a: Archive, b: Archive) -> Bool {
  identical(a, Archive { ..b, spellings: a.spellings })
}

pub spec fn differ_only_in_stamps(a: Archive, b: Archive) -> Bool {
  identical(a, Archive { ..b, batches: a.batches })
}

pub type Refusal = too_thick(title: Text, thickness: Int, depth: Int) | too_many | gone

pub fn Refusal.message(self) -> Text {
  match self {
    :too_thick(title, thickness, depth) =>
      "“{title}” is {thickness} mm thick, which won't fit in a drawer of {depth} mm."
    :too_many => "An archive can have at most {max_files.with_commas()} files."
    :gone => "That file has been removed."
  }
}

// Gives typed text one space between its words, and one way to write each accent.
pub fn tidy(text: Str) -> Text { unicode.words(unicode.nfc(text)).join(" ") }

pub fn Archive.new() -> Archive {
  Archive {
    old_alphabet: presets.cyrillic(),
    new_alphabet: Preset.umlauts.alphabet(),
    spellings: Preset.umlauts.spellings(),
  }
}

pub fn Archive.alphabet(self, age: Age) -> edit Alphabet {
  if age == :new { @new_alphabet } else { @old_alphabet }
}

pub fn Archive.use_preset(edit self, preset: Preset) {
  claim identical(self, Archive {
    ..old self,
    new_alphabet: preset.alphabet(),
    spellings: preset.spellings(),
  })

  @new_alphabet = preset.alphabet()
  @spellings = preset.spellings()
}

fn check_fit(entry: Entry, depth: Depth) {
  if entry.thickness > depth { fail Refusal.too_thick(entry.title, entry.thickness, depth) }
}

fn Entry.numbered(self, id: FileId) -> Record {
  Record { id, title: @title, thickness: @thickness, drawer_today: @drawer_today }
}

pub fn Archive.add(edit self, entry: Entry) -> ignorable FileId {
  spec has_room = old @files.size < max_files and FileId.of(old @next_id + 1) is not none
  claim succeeds == (has_room and entry.thickness <= @depth)
  claim if succeeds { @files == old @files + [entry.numbered(result)] }
  claim if succeeds { result == old @next_id and @next_id == result + 1 }
  claim identical(self, Archive { ..old self, files: @files, next_id: @next_id })
  claim if fails { identical(self, old self) }

  check_fit(entry, @depth)
  id = @next_id
  if @files.size == max_files { fail Refusal.too_many }
  @next_id = FileId.of(id + 1) else fail Refusal.too_many
  @files.push(entry.numbered(id))
  id
}

pub fn Archive.correct(edit self, id: FileId, entry: Entry) {
  claim succeeds == (entry.thickness <= @depth and any file in old @files { file.id == id })
  claim identical(self, Archive { ..old self, files: @files })
  claim @files.size == old @files.size
  claim every at, file in old @files { file.id == id or @files[at] == file }
  claim if succeeds { @files.has(entry.numbered(id)) } else { identical(self, old self) }

  check_fit(entry, @depth)
  at = @files.find_where(file => file.id == id) else fail Refusal.gone
  @files[at] = entry.numbered(id)
}

pub fn Archive.remove(edit self, ids: [FileId]) {
  claim @files == (old @files).filter(file => not ids.has(file.id))
  claim @next_id == old @next_id
  claim @dividers == (old @dividers).filter(divider => not ids.has(divider.before))
  claim identical(self, Archive { ..old self, files: @files, dividers: @dividers })

  proof ids_ascend(@files)
  @files.retain(file => not ids.has(file.id))
  @dividers.retain(divider => not ids.has(divider.before))
}

// Unlike removing every file, this frees their numbers. The tables and the settings stay.
pub fn Archive.start_over(edit self) {
  claim identical(self, Archive { ..old self, files: [], dividers: [], next_id: 1 })

  @files = []
  @dividers = []
  @next_id = 1
}

pub fn Archive.set_depth(edit self, depth: Depth) {
  claim succeeds == every file in old @files { file.thickness <= depth }
  claim if succeeds { @depth == depth } else { identical(self, old self) }
  claim identical(self, Archive { ..old self, depth: @depth })

  if @files.max_by(file => file.thickness) is some(file) and file.thickness > depth {
    fail Refusal.too_thick(file.title, file.thickness, depth)
  }

  @depth = depth
}

// The type's claim compares only neighbors, since it's tested each time that an archive is read.
pub proof fn ids_ascend(files: [Record]) {
  require every at in 1..files.size { files[at - 1].id < files[at].id }
  claim every later in 0..files.size {
    every earlier in 0..later { files[earlier].id < files[later].id }
  }
}
