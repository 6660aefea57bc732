// The file or the divider that the clerk is looking at.
import ./desk
import ./rules/archive { FileId, Kind }
import ./rules/arranging { Shift }

// The folder at a position in the plan, or else the divider in front of it.
pub data Spot { at: Size, divider: Kind? = none }

// This is kept by the file's number, so that it follows the file when the order changes.
var picked: (FileId, Kind?)? = none

// It's none if the file or the divider has gone.
pub live spot: Spot? = {
  (id, divider) = try @picked
  at = try desk.plan.folders.find_where(folder => folder.file.id == id)
  if divider is none or divider == desk.plan.divider_at(at) { Spot { at, divider } } else { none }
}

pub fn pick(chosen: Spot) {
  @picked = (desk.plan.folders[chosen.at].file.id, chosen.divider)
}

// Picks something that may be out of sight, and scrolls to its drawer.
pub fn go_to(chosen: Spot) {
  pick(chosen)
  Window.scroll_into_view("drawer-{desk.plan.drawer_of(chosen.at)}")
}

pub fn clear() { @picked = none }

pub fn is_pinned(place: Spot) -> Bool {
  place.divider is some(kind)
    and arranging.is_pinned(desk.archive, kind, desk.plan.folders[place.at].file.id)
}

// A drawer's divider stands in for any card that's in front of the same file.
pub fn has_pinned_card(place: Spot) -> Bool {
  place.divider == :drawer and is_pinned(Spot { ..place, divider: :card })
}

// Makes a shift, and picks the divider in its new place.
pub fn shift(change: Shift) {
  if desk.shift_divider(change) and change.to is some(at) {
    pick(Spot { at, divider: change.kind })
  }
}

// The first drawer's divider has nothing in front of it to trade with, so it stays.
pub fn nudge(is_forward: Bool) {
  Spot { at, divider: some(kind) } = @spot else return
  if at > 0 { shift(arranging.nudge(desk.plan, kind, at, is_forward)) }
}
