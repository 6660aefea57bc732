// Where the files stand before the move.
import ./shelf { Folder }

// `drawer` is a number as people count. It's a guess if the clerk didn't enter it.
pub data Whereabouts { drawer: Int, is_guess: Bool }

// The folders' positions, in the order of the old alphabet.
pub fn old_order(folders: [Folder]) -> List<Size> {
  List.filled_by(folders.size, at => Size(at)).sorted_by(at => folders[at].old_key())
}

// A file whose drawer wasn't entered is taken to follow the one before it in the old order, in the
// next drawer if that one is full. But it's never put beyond the next file whose drawer is known.
pub fn locate(folders: [Folder], order: [Size], depth: Int) -> List<Whereabouts> {
  var loads = Map<Int, Int>()
  for folder in folders {
    if folder.file.drawer_today is some(known) {
      loads.get_or_insert(known, 0) += folder.file.thickness
    }
  }

  next_known = next_known_drawers(folders, order)
  var found = List.filled(folders.size, Whereabouts { drawer: 1, is_guess: true }), drawer = 1
  for turn, at in order {
    file = folders[at].file
    if file.drawer_today is some(known) {
      drawer = known
    } else {
      while (loads.get(drawer) else 0) + file.thickness > depth and next_known[turn] != drawer {
        drawer += 1
      }

      loads.get_or_insert(drawer, 0) += file.thickness
    }

    found[at] = Whereabouts { drawer, is_guess: file.drawer_today is none }
  }

  found
}

fn next_known_drawers(folders: [Folder], order: [Size]) -> List<Int?> {
  var next = List<Int?>(), known: Int? = none
  for at in reverse order {
    if folders[at].file.drawer_today is some(drawer) { known = drawer }
    next.push(known)
  }

  next.reversed()
}
