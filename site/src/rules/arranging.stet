// What the clerk does to dividers by hand. Each change touches one divider and leaves the rest.
import ./archive { Archive, Divider, FileId, Kind, differ_only_in_dividers }
import ./packing
import ./plan { Plan, Run }

// A divider's move from in front of one folder to in front of another, by their positions in the
// plan. With no `from` it's a new divider, and with no `to` it's taken out.
pub data Shift { kind: Kind, from: Size? = none, to: Size? = none }

// `drawer` is its number as people count, from 1.
pub data Load { drawer: Int, thickness: Int }

pub type Objection = no_gap | occupied | overfull(load: Load, depth: Int)

pub fn Objection.message(self) -> Text {
  match self {
    :no_gap => "A divider has to stand between two files."
    :occupied => "There's a divider there already."
    :overfull(load, depth) =>
      "Drawer {load.drawer} would hold {load.thickness} mm, and has room for {depth}."
  }
}

fn starts(runs: [Run]) -> List<Size> { runs.map(run => run.span.start) }

// A drawer may begin where a card stands, which it hides until it moves on.
fn is_occupied(plan: Plan, kind: Kind, at: Size) -> Bool {
  starts(if kind == :drawer { plan.drawers[..] } else { plan.sections[..] }).has(at)
}

// Returns what the drawers that a shift alters would then hold, or says why it can't be made.
pub fn try_out(plan: Plan, shift: Shift) -> List<Load> fails Objection {
  if shift.to is some(to) {
    if to == 0 or to >= plan.folders.size { fail Objection.no_gap }
    if shift.from != to and is_occupied(plan, shift.kind, to) { fail Objection.occupied }
  }

  if shift.kind == :card { return [] }
  var cuts = starts(plan.drawers).filter(at => shift.from != at)
  if shift.to is some(to) { cuts.push(to) }
  var loads = List<Load>()
  for at, span in packing.spans_between(cuts, plan.folders.size) {
    if plan.drawers[plan.drawer_of(span.start)].span == span { continue }
    load = Load { drawer: at + 1, thickness: packing.load(plan.folders, span) }
    if load.thickness > plan.depth { fail Objection.overfull(load, plan.depth) }
    loads.push(load)
  }

  loads
}

// A divider that's put somewhere by hand is pinned there, so that the next refill respects it.
pub fn make(edit archive: Archive, plan: Plan, shift: Shift) fails Objection {
  claim differ_only_in_dividers(archive, old archive)
  claim if fails { identical(archive, old archive) }

  // It's pinned in its new place and gone from its old one, and every other divider is as it was.
  claim if succeeds {
    every divider: Divider {
      archive.dividers.has(divider)
        == if is_at(divider, shift.kind, shift.to, plan) {
          divider.is_pinned
        } else {
          (old archive.dividers).has(divider) and not is_at(divider, shift.kind, shift.from, plan)
        }
    }
  }

  _ = try_out(plan, shift)
  if shift.from is some(from) {
    take_out(edit archive.dividers, shift.kind, plan.folders[from].file.id)
  }

  if shift.to is some(to) {
    set_pinned(edit archive, shift.kind, plan.folders[to].file.id, true)
  }
}

spec fn is_at(divider: Divider, kind: Kind, position: Size?, plan: Plan) -> Bool {
  divider.kind == kind and position is some(at) and plan.folders.get(at)?.file.id == divider.before
}

fn take_out(edit dividers: List<Divider>, kind: Kind, before: FileId) {
  dividers.retain(divider => divider.kind != kind or divider.before != before)
}

pub fn set_pinned(edit archive: Archive, kind: Kind, before: FileId, is_pinned: Bool) {
  claim differ_only_in_dividers(archive, old archive)

  // This divider is there, pinned or not as was asked, and every other is as it was.
  claim every divider: Divider {
    archive.dividers.has(divider)
      == if divider.kind == kind and divider.before == before {
        divider.is_pinned == is_pinned
      } else {
        (old archive.dividers).has(divider)
      }
  }

  take_out(edit archive.dividers, kind, before)
  archive.dividers.push(Divider { kind, before, is_pinned })
}

pub fn is_pinned(archive: Archive, kind: Kind, before: FileId) -> Bool {
  archive.dividers.has(Divider { kind, before, is_pinned: true })
}

// The move of a divider by one file, forward or back. A card hops over any dividers in its way.
pub fn nudge(plan: Plan, kind: Kind, from: Size, is_forward: Bool) -> Shift {
  step = if is_forward { 1 } else { -1 }
  var to = from + step
  while kind == :card and 0 < to < plan.folders.size and is_occupied(plan, kind, Size(to)) {
    to += step
  }

  Shift { kind, from, to: Size(max(to, 0)) }
}

// The gap between folders that's nearest to a point, which is measured from the drawer's front.
pub fn nearest_gap(plan: Plan, drawer: Run, millimeters: F64) -> Size {
  var edge = 0.0
  for at in drawer.span.start..drawer.span.end {
    thickness = F64(plan.folders[at].file.thickness)
    if millimeters < edge + thickness / 2.0 { return at }
    edge += thickness
  }

  drawer.span.end
}
