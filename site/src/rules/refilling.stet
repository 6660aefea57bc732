// Places the dividers afresh, around those that the clerk has pinned.
import ./archive { Archive, Divider, Kind, differ_only_in_dividers }
import ./breaks { Limits }
import ./packing
import ./shelf { Folder }

// How much a refill puts in a drawer. The rest is room for growth.
pub fn fill_limit(archive: Archive) -> Int {
  archive.depth * (100 - archive.filling.growth_percent) / 100
}

pub fn refill(edit archive: Archive) {
  claim differ_only_in_dividers(archive, old archive)
  claim every divider in old archive.dividers {
    if divider.is_pinned { archive.dividers.has(divider) }
  }

  claim every divider in archive.dividers {
    if divider.is_pinned { (old archive.dividers).has(divider) }
  }

  var dividers = archive.dividers.filter(divider => divider.is_pinned)
  dividers.append(proposals(archive, dividers))
  archive.dividers = dividers
}

pub fn unpin_all(edit archive: Archive) {
  claim differ_only_in_dividers(archive, old archive)
  claim every divider in archive.dividers { not divider.is_pinned }

  archive.dividers.clear()
  refill(edit archive)
}

fn proposals(archive: Archive, pins: [Divider]) -> List<Divider> {
  folders = shelf.shelve(archive)
  pinned_drawers = positions(folders, pins, :drawer)
  drawer_limits = Limits { wanted: fill_limit(archive), most: archive.depth }
  drawers = breaks_between(pinned_drawers, folders, drawer_limits)

  fixed = pinned_drawers + drawers + positions(folders, pins, :card)
  card_limits = Limits { wanted: min(archive.filling.spacing, archive.depth), most: archive.depth }
  cards = breaks_between(fixed, folders, card_limits)

  drawers.map(at => Divider { kind: :drawer, before: folders[at].file.id })
    + cards.map(at => Divider { kind: :card, before: folders[at].file.id })
}

fn positions(folders: [Folder], dividers: [Divider], kind: Kind) -> List<Size> {
  ids = archive.files_behind(dividers, kind)
  var found = List<Size>()
  for at, folder in folders {
    if ids.has(folder.file.id) { found.push(at) }
  }

  found
}

fn breaks_between(fixed: [Size], folders: [Folder], limits: Limits) -> List<Size> {
  packing.spans_between(fixed, folders.size).flat_map(span => breaks.choose(folders, span, limits))
}

// Whether a change has touched anything that a refill goes by. If it hasn't, the dividers are left
// just as the clerk has them.
pub fn needs_refill(before: Archive, after: Archive) -> Bool {
  before.files.map(file => (file.id, file.title, file.thickness))
      != after.files.map(file => (file.id, file.title, file.thickness))
    or before.spellings != after.spellings
    or before.old_alphabet != after.old_alphabet
    or before.new_alphabet != after.new_alphabet
    or before.depth != after.depth
    or before.filling.growth_percent != after.filling.growth_percent
    or before.filling.spacing != after.filling.spacing
}
