// The files in one long row, in the order of the new alphabet, before they're put into drawers.
import ./archive { Archive, Record, Title, ids_ascend }
import ./keys { Key, Order, Symbol, precedes }
import ./spelling { Speller }

// `symbols` are those of the new title. Only this module can make a folder, or change one.
pub type Folder {
  pub readonly file: Record,
  pub readonly new_title: Text,
  pub readonly symbols: List<Symbol>,
  pub readonly key: Key,
}
  claim keys.begins_with_title(@key.ranks, keys.ranks_of(@symbols))

// What the folder was sorted by before: its old title, and then its number.
pub fn Folder.old_key(self) -> [Int] { @key.ranks[@symbols.size + 1..] }

pub spec fn is_in_order(folders: [Folder]) -> Bool {
  every later in 0..folders.size {
    every earlier in 0..later {
      precedes(folders[earlier].key.ranks, folders[later].key.ranks)
    }
  }
}

// Whether a folder's new title is its own old title respelled by the archive's table, and its key
// is that new title in the new alphabet, then its old title in the old one, and then its number.
pub spec fn follows_tables(folder: Folder, archive: Archive) -> Bool {
  speller = Speller(archive.spellings, archive.old_alphabet, archive.new_alphabet)
  (new_order, old_order) = (Order(archive.new_alphabet), Order(archive.old_alphabet))
  old_key = old_order.ranks(folder.file.title) + [keys.end_of_titles, folder.file.id]
  folder.new_title == speller.respell(folder.file.title)
    and folder.symbols == new_order.symbols(folder.new_title)
    and folder.key.ranks == new_order.ranks(folder.new_title) + [keys.end_of_title] + old_key
    and folder.old_key() == old_key
}

// The tables of an archive, ready to use.
type Reader { speller: Speller, old_order: Order, new_order: Order }

fn Reader.new(archive: Archive) -> Reader {
  Reader {
    speller: Speller(archive.spellings, archive.old_alphabet, archive.new_alphabet),
    old_order: Order(archive.old_alphabet),
    new_order: Order(archive.new_alphabet),
  }
}

fn Reader.folder(self, file: Record) -> Folder {
  claim result.file == file and result.key.id() == file.id

  new_title = @speller.respell(file.title)
  symbols = @new_order.symbols(new_title)
  key = Key(symbols, @old_order.symbols(file.title), file.id)
  Folder { file, new_title, symbols, key }
}

// The folder that a file with this title would have, if it were the next to be added.
pub fn folder_to_come(archive: Archive, title: Title) -> Folder {
  claim result.file.title == title and result.file.id == archive.next_id
  claim follows_tables(result, archive)

  Reader(archive).folder(Record { id: archive.next_id, title, thickness: 1 })
}

pub fn shelve(archive: Archive) -> List<Folder> {
  claim is_permutation(result.map(folder => folder.file), archive.files)
  claim every folder in result { follows_tables(folder, archive) }
  claim is_in_order(result)

  reader = Reader(archive)
  var folders = List<Folder>()
  for at, file in archive.files {
    invariant folders.map(folder => folder.file) == archive.files[..at]
    invariant every folder in folders { folder.key.id() == folder.file.id }
    invariant every folder in folders { follows_tables(folder, archive) }

    folders.push(reader.folder(file))
  }

  proof ids_ascend(archive.files)
  prove folders.all_distinct(folder => folder.key.id())
  spec unsorted = folders
  folders.sort_with((a, b) => precedes(a.key.ranks, b.key.ranks))
  proof permutation_distinct(folders, unsorted, folder => folder.key.id())
  prove every later in 0..folders.size {
    every earlier in 0..later { folders[earlier].key.id() != folders[later].key.id() }
  }

  prove every later in 0..folders.size {
    every earlier in 0..later {
      not precedes(folders[later].key.ranks, folders[earlier].key.ranks)
    }
  }

  folders
}

// Whether two folders' new titles are the same, apart from case and punctuation.
pub fn are_spelled_alike(a: Folder, b: Folder) -> Bool {
  a.key.ranks[..keys.shared_length(a.key.ranks, b.key.ranks)].has(keys.end_of_title)
}

// Each group has the positions of files whose different old titles have become one new title.
pub fn namesakes(folders: [Folder]) -> List<List<Size>> {
  var groups = List<List<Size>>(), start: Size = 0
  for end in 1..=folders.size {
    if end < folders.size and are_spelled_alike(folders[start], folders[end]) { continue }
    if folders[start].key.titles() != folders[end - 1].key.titles() {
      groups.push(List.filled_by(end - start, offset => Size(start + offset)))
    }

    start = end
  }

  groups
}
