// Follows a divider that's being dragged. Nothing changes until it's dropped.
import browser
import page
import extra/sortable/dragging
import ./desk
import ./picking { Spot }
import ./rules/arranging { Shift }

// The gap that's under the pointer. The one between two drawers may be pointed at in either.
data Aim { drawer: Size, gap: Size }

pub data Landing { drawer: Size, gap: Size, outcome: Text, is_refused: Bool }

pub var held: Spot? = none
var aim: Aim? = none

live drag = dragging.drag<Spot>(
  on.lift: lift(value),
  on.follow: take_aim(),
  on.drop: drop(),
  on.cancel: let_go(),
)

live shift: Shift? = {
  (spot, target) = (try @held, try @aim)
  Shift { kind: try spot.divider, from: spot.at, to: target.gap }
}

pub live landing: Landing? = {
  Aim { drawer, gap } = try @aim
  span = (try desk.plan.drawers.get(drawer)).span
  if span.start <= gap <= span.end { predict(try @shift, drawer, gap) } else { none }
}

fn predict(change: Shift, drawer: Size, gap: Size) -> Landing {
  loads = arranging.try_out(desk.plan, change) catch objection {
    return Landing { drawer, gap, outcome: objection.message(), is_refused: true }
  }

  outcome = if loads.is_empty() {
    "In front of {desk.plan.folders[gap].new_title}"
  } else {
    loads.map(load => "Drawer {load.drawer}: {load.thickness} mm").join(" · ")
  }

  Landing { drawer, gap, outcome, is_refused: false }
}

pub fn press(spot: Spot, event: PointerEvent) {
  if spot.at > 0 { @drag.begin(spot, event.handle, on_handle: true) }
}

fn lift(spot: Spot) {
  @held = spot
  if document.get_element_by_id("cabinets")?.as<HTMLElement>() is some(element) {
    @drag.capture_in(element)
  }

  take_aim()
}

fn take_aim() { @aim = aim_at(@drag.pointer) }

fn aim_at(pointer: dragging.Point) -> Aim? {
  for at, drawer in desk.plan.drawers {
    row = page.rect("#drawer-{at}") else continue
    if not (row.y <= pointer.y <= row.y + row.height and row.x <= pointer.x) { continue }
    tray = try page.rect("#tray-{at}")
    millimeters = (pointer.x - tray.x) / tray.width * F64(desk.plan.depth)
    return Aim { drawer: at, gap: arranging.nearest_gap(desk.plan, drawer, millimeters) }
  }

  none
}

fn drop() {
  (spot, change) = (copy @held, copy @shift)
  let_go()
  if spot is some(dropped) { picking.pick(dropped) }
  if change is some(made) and made.to != made.from { picking.shift(made) }
}

fn let_go() {
  @drag.stop()
  (@held, @aim) = (none, none)
}

// The positions in hand mean nothing in another plan, as after Undo or a change in another tab.
task let_go_of_a_changed_plan {
  restart on desk.plan

  let_go()
}

task let_go_at_escape {
  run while @held is not none

  await Window.wait_for_key("Escape")
  let_go()
}

task scroll_while_dragging {
  run while @held is not none

  var last_frame = await Window.next_frame()
  loop {
    now = await Window.next_frame()
    @drag.scroll_near_edges(document.body, now - last_frame)
    last_frame = now
    take_aim()
  }
}
