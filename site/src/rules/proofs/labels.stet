// Why true labels lead to their own folders, and never overlap.
part of labels

// No key is the beginning of another, so two neighbors differ at a place that both of them have.
proof fn neighbors_differ(folders: [Folder], at: Size) {
  require is_in_order(folders), at <= folders.size
  claim if 0 < at < folders.size { is_past(folders[at].key.ranks, folders[at - 1].key.ranks) }

  if 0 < at < folders.size { keys_differ(folders[at - 1].key, folders[at].key) }
}

proof fn keys_differ(earlier: keys.Key, later: keys.Key) {
  require precedes(earlier.ranks, later.ranks)
  claim is_past(later.ranks, earlier.ranks)

  prove earlier.ranks[earlier.ranks.size - 2] == -1
  prove shared_length(earlier.ranks, later.ranks) < earlier.ranks.size
}

proof fn stays_past(ending: [Int], key: [Int], later: [Int]) {
  claim if is_past(key, ending) and not precedes(later, key) { is_past(later, ending) }
}

proof fn keeps_order(a: [Int], b: [Int], c: [Int]) {
  claim if not precedes(b, a) and not precedes(c, b) { not precedes(c, a) }
}

proof fn follows_its_start(key: [Int], start: [Int]) {
  claim if key.starts_with(start) { not precedes(key, start) and not is_past(key, start) }
}

// Two keys that differ still do when both are cut after the place where they first differ.
proof fn cuts_differ(earlier: [Int], later: [Int], earlier_cut: [Int], later_cut: [Int]) {
  require is_past(later, earlier), earlier.starts_with(earlier_cut), later.starts_with(later_cut)
  require earlier_cut.size > shared_length(earlier, later)
  require later_cut.size > shared_length(earlier, later)
  claim is_past(later_cut, earlier_cut) and precedes(earlier_cut, later_cut)
}

proof fn from_divides(label: Label, folders: [Folder], start: Size, end: Size, at: Size) {
  require is_in_order(folders), is_label_of(label, folders, start, end), at < folders.size
  claim precedes(folders[at].key.ranks, label.from) == (at < start)

  (key, first) = (folders[at].key.ranks, folders[start].key.ranks)
  if at < start {
    before = folders[start - 1].key.ranks
    neighbors_differ(folders, start)
    cuts_differ(before, first, before, label.from)
    prove not precedes(before, key)
    keeps_order(label.from, key, before)
  } else {
    follows_its_start(first, label.from)
    prove not precedes(key, first)
    keeps_order(label.from, first, key)
  }
}

proof fn to_divides(label: Label, folders: [Folder], start: Size, end: Size, at: Size) {
  require is_in_order(folders), is_label_of(label, folders, start, end), at < folders.size
  claim is_past(folders[at].key.ranks, label.to) == (at >= end)

  (key, last) = (folders[at].key.ranks, folders[end - 1].key.ranks)
  if at >= end {
    next = folders[end].key.ranks
    neighbors_differ(folders, end)
    cuts_differ(last, next, label.to, next)
    prove not precedes(key, next)
    stays_past(label.to, next, key)
  } else {
    follows_its_start(last, label.to)
    prove not precedes(last, key)
    stays_past(label.to, key, last)
  }
}

pub proof fn covers_its_own(label: Label, folders: [Folder], start: Size, end: Size, at: Size) {
  require is_in_order(folders), is_label_of(label, folders, start, end), at < folders.size
  claim label.covers(folders[at].key.ranks) == (start <= at < end)

  from_divides(label, folders, start, end, at)
  to_divides(label, folders, start, end, at)
}

// `key` may be that of any title, and not just of one that's on file.
pub proof fn never_overlap(
  folders: [Folder],
  earlier: Label,
  earlier_start: Size,
  earlier_end: Size,
  later: Label,
  later_start: Size,
  later_end: Size,
  key: [Int],
) {
  require is_in_order(folders), earlier_end <= later_start
  require is_label_of(earlier, folders, earlier_start, earlier_end)
  require is_label_of(later, folders, later_start, later_end)
  claim not (earlier.covers(key) and later.covers(key))

  (before, first) = (folders[later_start - 1].key.ranks, folders[later_start].key.ranks)
  neighbors_differ(folders, later_start)
  if earlier_end == later_start {
    cuts_differ(before, first, earlier.to, later.from)
  } else {
    to_divides(earlier, folders, earlier_start, earlier_end, later_start - 1)
    cuts_differ(before, first, before, later.from)
    stays_past(earlier.to, before, later.from)
  }

  stays_past(earlier.to, later.from, key)
}
