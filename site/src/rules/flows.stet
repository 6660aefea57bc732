// Sums up the move as the streams of files between today's drawers and the new ones.
import ./moving { Moving }
import ./plan { Plan }

// The streams that share a drawer lie side by side in it. An offset is the thickness of those that
// come before this one.
pub data Flow {
  from: Int,
  to: Int,
  files: Int = 0,
  thickness: Int = 0,
  from_offset: Int = 0,
  to_offset: Int = 0,
}

pub fn flows(moving: Moving) -> List<Flow> {
  var sums = Map<(Int, Int), Flow>()
  for journey in moving.journeys {
    edit flow =
      sums.get_or_insert((journey.from, journey.to), Flow { from: journey.from, to: journey.to })
    flow.files += 1
    flow.thickness += journey.thickness
  }

  var all = sums.values().sorted_by(flow => (flow.from, flow.to))
  var left = Map<Int, Int>(), arrived = Map<Int, Int>()
  for edit flow in all {
    (flow.from_offset, flow.to_offset) = (left.get(flow.from) else 0, arrived.get(flow.to) else 0)
    left[flow.from] = flow.from_offset + flow.thickness
    arrived[flow.to] = flow.to_offset + flow.thickness
  }

  all
}

// One of today's drawers, with the initials of its first and last old titles.
pub data OldDrawer { key number: Int, load: Int, first: Text, last: Text }

pub fn old_drawers(plan: Plan, moving: Moving) -> List<OldDrawer> {
  var drawers = Map<Int, List<Size>>()
  for journey in moving.as_they_stand() {
    drawers.get_or_insert(journey.from, []).push(journey.position)
  }

  drawers.map((number, positions) => OldDrawer {
    number,
    load: positions.sum(at => plan.folders[at].file.thickness),
    first: old_initial(plan, positions[0]),
    last: old_initial(plan, positions[positions.size - 1]),
  })
}

fn old_initial(plan: Plan, position: Size) -> Text {
  plan.old_order.plain(plan.folders[position].file.title).first_chars(1)
}
