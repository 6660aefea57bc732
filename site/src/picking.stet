// The file or the divider that the clerk is looking at.
import ./desk
import ./rules/archive { Kind }
import ./rules/arranging { Shift }
import ./rules/stamps { Identity }

// The folder at a position in the plan, or else the divider in front of it.
pub data Spot { at: Size, divider: Kind? = none }

// This is kept by the file's identity, so that it follows the file when the order changes.
var picked: (Identity, Kind?)? = none

// How the clerk came to it: by the id of an element, unless that's a divider's tab, which may move,
// and whether it was a file, before any button put a divider in front.
data Source { id: Text? = none, is_file: Bool = false }

var source = Source {}

// The element that she was last sent back to, and the file or divider there.
pub var returned_to: (Text, Spot)? = none

live position: Size? = {
  file = try stamps.find(desk.archive, (try @picked).0)
  desk.plan.folders.find_where(folder => folder.file.id == file.id)
}

// It's none if the file or the divider has gone.
pub live spot: Spot? = {
  ((_, divider), at) = (try @picked, try @position)
  if divider is none or divider == desk.plan.divider_at(at) { Spot { at, divider } } else { none }
}

pub fn pick(chosen: Spot, take from: Text? = none) {
  @source = Source { id: from, is_file: chosen.divider is none }
  follow(chosen)
}

fn follow(chosen: Spot) {
  @picked = (stamps.identity(desk.archive, desk.plan.folders[chosen.at].file.id), chosen.divider)
  @returned_to = none
}

// Picks something that may be out of sight, and scrolls to its drawer.
pub fn go_to(chosen: Spot, from: Str) {
  pick(chosen, from: from)
  Window.scroll_into_view("drawer-{desk.plan.drawer_of(chosen.at)}")
}

pub fn clear() { @picked = none }

// What she came from, as it now stands. For a divider that's been taken out, it's the one before.
pub live way_back: (Text, Spot)? = {
  var at = try @position
  if not @source.is_file { at = desk.plan.sections[desk.plan.section_of(at)].span.start }
  divider = if @source.is_file { none } else { desk.plan.divider_at(at) }
  (@source.id else "tab-{at}", Spot { at, divider })
}

// A link may have gone with a change to the plan, and then the file's folder stands in for it.
pub fn go_back() {
  (id, place) = @way_back else return
  @returned_to = @way_back
  is_gone = @source.id is not none and Window.find("#{id}", "id").is_empty()
  Window.focus(if is_gone { "spine-{place.at}" } else { id })
}

pub fn is_pinned(place: Spot) -> Bool {
  place.divider is some(kind)
    and arranging.is_pinned(desk.archive, kind, desk.plan.folders[place.at].file.id)
}

// A drawer's divider stands in for any card that's in front of the same file.
pub fn has_pinned_card(place: Spot) -> Bool {
  place.divider == :drawer and is_pinned(Spot { ..place, divider: :card })
}

// Makes a shift, and picks the divider in its new place.
pub fn shift(change: Shift) {
  if desk.shift_divider(change) and change.to is some(at) {
    follow(Spot { at, divider: change.kind })
  }
}

// The first drawer's divider has nothing in front of it to trade with, so it stays.
pub fn nudge(is_forward: Bool) {
  Spot { at, divider: some(kind) } = @spot else return
  if at > 0 { shift(arranging.nudge(desk.plan, kind, at, is_forward)) }
}
