// Why true labels lead to their own folders, and never overlap.
part of labels

// No key is the beginning of another. So two neighbors differ at a place that both of them have,
// and a label that's cut after that place comes between them.
proof fn keys_differ(earlier: keys.Key, later: keys.Key) {
  require precedes(earlier.ranks, later.ranks)
  claim is_past(later.ranks, earlier.ranks)

  // The earlier key marks where its titles end, and the later one could only have that mark there
  // if it ended there too.
  prove earlier.ranks[earlier.ranks.size - 2] == -1
}

pub proof fn from_divides(label: Label, folders: [Folder], start: Size, end: Size, at: Size) {
  require is_in_order(folders), is_label_of(label, folders, start, end), at < folders.size
  claim precedes(folders[at].key.ranks, label.from) == (at < start)
}

proof fn to_divides(label: Label, folders: [Folder], start: Size, end: Size, at: Size) {
  require is_in_order(folders), is_label_of(label, folders, start, end), at < folders.size
  claim is_past(folders[at].key.ranks, label.to) == (at >= end)
}

pub proof fn covers_its_own(label: Label, folders: [Folder], start: Size, end: Size, at: Size) {
  require is_in_order(folders), is_label_of(label, folders, start, end), at < folders.size
  claim label.covers(folders[at].key.ranks) == (start <= at < end)
}

// `key` may be that of any title, and not just of one that's on file.
pub proof fn never_overlap(
  folders: [Folder],
  earlier: Label,
  earlier_start: Size,
  earlier_end: Size,
  later: Label,
  later_start: Size,
  later_end: Size,
  key: [Int],
) {
  require is_in_order(folders), earlier_end <= later_start
  require is_label_of(earlier, folders, earlier_start, earlier_end)
  require is_label_of(later, folders, later_start, later_end)
  claim not (earlier.covers(key) and later.covers(key))

  // The later label begins after the folder that's just before it.
  keys_differ(folders[later_start - 1].key, folders[later_start].key)

  // That folder is either the earlier label's last, or is itself past that label.
  if earlier_end < later_start {
    to_divides(earlier, folders, earlier_start, earlier_end, later_start - 1)
  }
}
