// Finds a file by its title, or the drawer that the labels send a title to.
import text_search
import ./archive { Archive, Title }
import ./keys { Key, precedes }
import ./plan { Plan, labels_never_overlap }
import ./shelf

// Follows the labels alone, as a person would. A title that falls between two labels belongs at the
// back of the earlier drawer.
pub fn drawer_for(plan: Plan, key: Key) -> Size? {
  claim (result is none) == plan.drawers.is_empty()
  claim every at, drawer in plan.drawers {
    if drawer.label.covers(key.ranks) { result == at }
  }

  if plan.drawers.is_empty() { return none }
  if plan.drawers.find_where(drawer => drawer.label.covers(key.ranks)) is some(first) {
    prove every at in first + 1..plan.drawers.size {
      not plan.drawers[at].label.covers(key.ranks)
    } by {
      labels_never_overlap(plan, first, at, key.ranks)
    }

    return first
  }

  plan.drawers.find_last_where(drawer => precedes(drawer.label.from, key.ranks)) else 0
}

pub data Place { new_title: Text, drawer: Size }

// Where a file with this title would go, if one were added without moving any divider.
pub fn place_for(archive: Archive, plan: Plan, title: Title) -> Place? {
  folder = shelf.folder_to_come(archive, title)
  Place { new_title: folder.new_title, drawer: try drawer_for(plan, folder.key) }
}

// The positions of the folders whose old or new title is filed just as this text would be, whatever
// its punctuation. After them come those that have the text somewhere in a title.
pub fn search(plan: Plan, text: Str, limit: Size) -> List<Size> {
  as_new = plan.new_order.ranks(text) + [keys.end_of_title]
  as_old = plan.old_order.ranks(text) + [keys.end_of_titles]
  var found = List<Size>(), in_part = List<Size>()
  for at, folder in plan.folders {
    if folder.key.ranks.starts_with(as_new) or folder.old_key().starts_with(as_old) {
      found.push(at)
    } else if in_part.size < limit and mentions(folder, text) {
      in_part.push(at)
    }
  }

  found.append(in_part)
  found.truncate(limit)
  found
}

fn mentions(folder: shelf.Folder, text: Str) -> Bool {
  text_search.contains(folder.new_title, text) or text_search.contains(folder.file.title, text)
}
