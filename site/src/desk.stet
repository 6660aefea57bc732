// The archive, which is saved in the browser, and all that follows from it.
import storage
import extra/undo
import widgets/toasts
import ./rules/alphabet { Age }
import ./rules/archive { Archive, FileId, Kind, differ_only_in_dividers }
import ./rules/arranging { Shift }
import ./rules/flows
import ./rules/moving { Moving }
import ./rules/plan { Plan }
import ./rules/refilling
import ./rules/sample
import ./rules/stamps
import ./rules/trips { Trips }
import ./rules/writing { Writing }

live example = sample.ministry()

var history = undo.History<Archive>.new(max_steps: 100)

// Earlier versions of the page saved here. It's never written, and stands in until the next save.
live earlier_store = storage.slot("archive", @example)

// This area outlasts a killed browser. After another tab has saved, Undo would erase its work.
live store =
  storage.slot("archive", @earlier_store.value, area: :unsent, on.outside_change: @history.clear())

pub live archive = @store.value
pub live plan = Plan(@archive)
pub live moving = Moving(@plan)

// Only the papers read this, so no other screen waits for it.
pub live trips = @archive.trolley.map(trolley => Trips(@plan, @moving, trolley))

pub live can_undo = @history.can_undo()
pub live can_redo = @history.can_redo()

pub live is_unreadable =
  @store.is_unreadable or (@store.found is none and @earlier_store.is_unreadable)

pub live is_sample = @archive.files == @example.files
pub live pin_count = @archive.dividers.count(divider => divider.is_pinned)

pub live old_drawers = flows.old_drawers(@plan, @moving)

pub fn writing(age: Age) -> Writing { Writing(age, @archive, @plan) }

// Where one of today's drawers comes among them, since their numbers may have gaps.
pub fn rank_of(old_drawer: Int) -> Size {
  @old_drawers.partition_point(drawer => drawer.number < old_drawer)
}

// Today's drawers make a rainbow, so the new ones show at a glance how far they've been mixed.
pub fn hue_of(old_drawer: Int) -> Int { 20 + 340 * rank_of(old_drawer) / max(@old_drawers.size, 1) }

// Every change that the clerk makes comes through here, as one step for Undo and Redo to replay.
// She can't see stamps, so new ones alone are saved but make no step.
fn adopt(take changed: Archive) {
  if changed == @archive { return }
  if not stamps.is_only_restamped(changed, @archive) { @history.record(@archive) }
  @store.set(changed)
}

pub fn replace_archive(take other: Archive) {
  stamps.stamp_all(edit other)
  adopt(other)
}

// Makes a change as one step, and refills the cabinets if it calls for that.
pub fn revise<E>(change: fn(edit Archive) fails E) fails E {
  var changed = copy @archive
  change(edit changed)
  stamps.stamp_added(edit changed, @archive)
  if refilling.needs_refill(@archive, changed) { refilling.refill(edit changed) }
  adopt(changed)
}

pub fn refill() { revise(changed => refilling.refill(edit changed)) }

pub fn unpin_all() { revise(changed => refilling.unpin_all(edit changed)) }

pub fn undo() {
  var earlier = copy @archive
  if @history.undo(edit earlier) { @store.set(earlier) }
}

pub fn redo() {
  var later = copy @archive
  if @history.redo(edit later) { @store.set(later) }
}

// Returns false, and tells the clerk why, if the shift can't be made.
pub fn shift_divider(shift: Shift) -> Bool {
  claim before adopt(changed) { differ_only_in_dividers(changed, @archive) }

  var changed = copy @archive
  arranging.make(edit changed, @plan, shift) catch objection {
    toasts.show(objection.message(), kind: :warning)
    return false
  }

  adopt(changed)
  true
}

pub fn set_pinned(kind: Kind, before: FileId, is_pinned: Bool) {
  claim before adopt(changed) { differ_only_in_dividers(changed, @archive) }

  var changed = copy @archive
  arranging.set_pinned(edit changed, kind, before, is_pinned)
  adopt(changed)
}
