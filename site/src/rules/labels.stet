// A label says which titles a run of folders holds, as in "Aq – Bal". Each end of it is the start
// of a folder's key, cut just long enough to differ from the folder next door.
import ./keys { Order, precedes, shared_length }
import ./shelf { Folder, is_in_order }

part proofs/labels

pub data Label { from: List<Int>, to: List<Int> }

// Whether a key comes after everything that begins with `ending`.
pub fn is_past(key: [Int], ending: [Int]) -> Bool {
  at = shared_length(key, ending)
  at < key.size and at < ending.size and key[at] > ending[at]
}

// A label is read as the spine of an encyclopedia is: "Aq – Bal" covers Aqtau, and Balqaş too.
pub fn Label.covers(self, key: [Int]) -> Bool { not precedes(key, @from) and not is_past(key, @to) }

// How much of the folder at `at` it takes to tell it from the one before.
pub fn needed_length(folders: [Folder], at: Size) -> Size {
  if at == 0 or at == folders.size { return 1 }
  shared_length(folders[at - 1].key.ranks, folders[at].key.ranks) + 1
}

// Whether this is a true label for the folders from `start` up to `end`.
pub spec fn is_label_of(label: Label, folders: [Folder], start: Size, end: Size) -> Bool {
  start < end <= folders.size
    and folders[start].key.ranks.starts_with(label.from)
    and folders[end - 1].key.ranks.starts_with(label.to)
    and label.from.size >= needed_length(folders, start)
    and label.to.size >= needed_length(folders, end)
    and not stops_in_a_number(folders[start].key.ranks, label.from.size)
    and not stops_in_a_number(folders[end - 1].key.ranks, label.to.size)
}

spec fn stops_in_a_number(key: [Int], length: Size) -> Bool {
  length < key.size and keys.is_digit(key[length])
}

pub fn label_for(folders: [Folder], start: Size, end: Size) -> Label {
  proved require is_in_order(folders) and start < end <= folders.size
  claim is_label_of(result, folders, start, end)

  (first, last) = (folders[start].key.ranks[..], folders[end - 1].key.ranks[..])
  from = cut(first, needed_length(folders, start))

  // "Bal – B" would be true, but it looks backward, so the end is written out as far as "Bal – Bo".
  unmistakable = min(from.size, shared_length(first, last) + 1)
  Label { from, to: cut(last, max(needed_length(folders, end), min(unmistakable, last.size))) }
}

// Cuts a key to at least this length, at a place where what's left can be written down. That's
// not straight after a gap, or inside a number. If it's past the new title, the label has to name
// the very file.
fn cut(key: [Int], length: Size) -> [Int] {
  proved require 1 <= length <= key.size
  claim key.starts_with(result) and result.size >= length
  claim not stops_in_a_number(key, result.size)

  if key[..length - 1].has(keys.end_of_title) { return key }
  var end = length
  while end < key.size and (key[end - 1] == keys.word_gap or keys.is_digit(key[end])) { end += 1 }
  key[..end]
}

// Writes the first `length` ranks of a folder's key, but for any whole words that are left out of
// its start. Quotation marks mean that title and no longer one. A title that several files share is
// followed by the old title and the file's number.
pub fn wording(
  folder: Folder,
  length: Size,
  new_order: Order,
  old_order: Order,
  left_out: Size = 0,
) -> Text {
  if folder.symbols.get(length - 1) is some(symbol) {
    // A gap ends where the next word begins, so the punctuation between them goes with it.
    start = if left_out == 0 { 0 } else { folder.symbols[left_out - 1].end }
    return new_order.plain(Text.from_chars(folder.new_title.char_list()[start..symbol.end]))
  }

  exact = "“{new_order.plain(folder.new_title)}”"
  if length == folder.symbols.size + 1 { return exact }
  "{exact} ({old_order.plain(folder.file.title)}, № {folder.file.id})"
}
