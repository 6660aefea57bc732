// Where the files stand before the move.
import ./shelf { Folder }

// `drawer` is a number as people count. It's a guess if the clerk didn't enter it.
pub data Whereabouts { drawer: Int, is_guess: Bool }

// Whether each position up to `size` is there once.
pub spec fn is_order_of(order: [Size], size: Int) -> Bool {
  order.size == size and every turn, at in order {
    at < size and every earlier in 0..turn { order[earlier] != at }
  }
}

// The folders' positions, in the order of the old alphabet.
pub fn old_order(folders: [Folder]) -> List<Size> {
  claim is_order_of(result, folders.size)
  claim every later in 0..result.size {
    every earlier in 0..later {
      folders[result[earlier]].old_key() <= folders[result[later]].old_key()
    }
  }

  var order = List.filled_by(folders.size, at => Size(at))
  order.sort_with((a, b) => folders[a].old_key() < folders[b].old_key())
  order
}

// Whether the files really stand in these drawers, which follow on in the old order with no number
// skipped, and the clerk has entered at least each drawer's first file and the very last file.
spec fn is_entered_from(folders: [Folder], order: [Size], drawers: [Int]) -> Bool {
  drawers.size == order.size and every turn, at in order {
    match folders[at].file.drawer_today {
      some(entered) =>
        entered == drawers[turn] and (turn == 0 or 0 <= entered - drawers[turn - 1] <= 1)
      none => 0 < turn < order.size - 1 and drawers[turn] == drawers[turn - 1]
    }
  }
}

// A file whose drawer wasn't entered is taken to follow the one before it in the old order, in the
// next drawer if that one is full. But it never goes on into or past the drawer of the next file
// that was entered, so a drawer may be crammed.
pub fn locate(folders: [Folder], order: [Size], depth: Int) -> List<Whereabouts> {
  proved require is_order_of(order, folders.size)
  claim result.size == folders.size

  // A drawer that was entered is taken as it is, and any other is marked as a guess.
  claim every at in order {
    result[at].is_guess == (folders[at].file.drawer_today is none)
      and (result[at].is_guess or folders[at].file.drawer_today == result[at].drawer)
  }

  // If the clerk has entered enough, every guess is right, however full the drawers are.
  claim every drawers: List<Int> {
    if is_entered_from(folders, order, drawers) {
      every turn, at in order { result[at].drawer == drawers[turn] }
    }
  }

  var loads = Map<Int, Int>()
  for folder in folders {
    if folder.file.drawer_today is some(known) {
      loads.get_or_insert(known, 0) += folder.file.thickness
    }
  }

  next_known = next_known_drawers(folders, order)
  var found = List.filled(folders.size, Whereabouts { drawer: 1, is_guess: true }), drawer = 1
  for turn, at in order {
    invariant every drawers: List<Int> {
      if is_entered_from(folders, order, drawers) and turn > 0 {
        drawer == drawers[turn - 1]
          and every earlier in 0..turn { found[order[earlier]].drawer == drawers[earlier] }
      }
    }

    file = folders[at].file
    if file.drawer_today is some(known) {
      drawer = known
    } else {
      while (loads.get(drawer) else 0) + file.thickness > depth
          and next_known[turn] != drawer
          and next_known[turn] != drawer + 1 {
        drawer += 1
      }

      loads.get_or_insert(drawer, 0) += file.thickness
    }

    found[at] = Whereabouts { drawer, is_guess: file.drawer_today is none }
  }

  found
}

fn next_known_drawers(folders: [Folder], order: [Size]) -> List<Int?> {
  proved require is_order_of(order, folders.size)
  claim every drawers: List<Int> {
    if is_entered_from(folders, order, drawers) {
      every turn, drawer in drawers { result[turn] == drawer or result[turn] == drawer + 1 }
    }
  }

  var next = List<Int?>(), known: Int? = none
  for at in reverse order {
    invariant every drawers: List<Int> {
      if is_entered_from(folders, order, drawers) {
        every back, ahead in next {
          ahead == drawers[order.size - 1 - back] or ahead == drawers[order.size - 1 - back] + 1
        }
      }
    }

    if folders[at].file.drawer_today is some(drawer) { known = drawer }
    next.push(known)
  }

  next.reversed()
}
