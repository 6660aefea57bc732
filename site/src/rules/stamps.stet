// A file's number is given again after Undo, after starting over, and in another archive. So a tick
// that went by the number alone could pass to another file. A *stamp* prevents that. It's a random
// number that's saved with the archive, and only a number and a stamp together name a file.
//
// Files get a new stamp when they're added, and when their archive replaces another. Until then
// they have 0, as on a first visit, or in an archive that an earlier version saved.
import clock { random_id }
import json { Json }
import ./archive { Archive, FileId, Record, differ_only_in_stamps }

pub data Identity { id: FileId, stamp: Int }

// Files that came in together. They run from the number `first` up to the next batch.
pub data Batch is Json { first: FileId, stamp: Int }

pub fn stamp_of(archive: Archive, id: FileId) -> Int {
  archive.batches.last_where(batch => batch.first <= id)?.stamp else 0
}

pub fn identity(archive: Archive, id: FileId) -> Identity {
  Identity { id, stamp: stamp_of(archive, id) }
}

pub fn find(archive: Archive, wanted: Identity) -> read Record? {
  claim if result is some(file) {
    archive.files.has(file) and identity(archive, file.id) == wanted
  }

  claim if result is none {
    every file in archive.files { identity(archive, file.id) != wanted }
  }

  if identity(archive, wanted.id) != wanted { return none }
  archive.files.first_where(file => file.id == wanted.id)
}

// Which archive this is. Number 1 gets a new stamp only when all of the numbers begin again, and
// keeps it even if its file is removed.
pub fn archive_stamp(archive: Archive) -> Int { stamp_of(archive, 1) }

// Stamps any files that a change has added to the `earlier` archive.
pub fn stamp_added(edit changed: Archive, earlier: Archive) {
  if changed.next_id > earlier.next_id { stamp_from(edit changed, earlier.next_id, new_stamp()) }
}

// Stamps an archive that's to replace another, so that none of its files is taken for one of those.
pub fn stamp_all(edit archive: Archive) { stamp_from(edit archive, 1, new_stamp()) }

// It's random, so that no other tab gives the same one.
fn new_stamp() -> Int { 1 + random_id(1_000_000_000_000_000) }

fn stamp_from(edit archive: Archive, first: FileId, stamp: Int) {
  claim every id: FileId {
    identity(archive, id)
      == if id >= first { Identity { id, stamp } } else { identity(old archive, id) }
  }

  claim differ_only_in_stamps(archive, old archive)

  archive.batches.retain(batch => batch.first < first)
  archive.batches.push(Batch { first, stamp })
}

// Whether an archive has new stamps, and is otherwise just like the `earlier` one.
pub fn is_only_restamped(changed: Archive, earlier: Archive) -> Bool {
  if changed.batches == earlier.batches or changed.next_id != earlier.next_id { return false }
  var restamped = copy earlier
  restamped.batches = changed.batches
  restamped == changed
}
