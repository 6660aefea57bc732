// Draws each drawer pulled out and seen from the side, with its folders to scale.
import icons { Icon }
import ../carrying
import ../desk
import ../picking { Spot }
import ../rules/plan { Run }
import ../rules/refilling
import ./label_text { LabelText, fits }

pub view Cabinets() {
  <div class="cabinets" id="cabinets" class.dragging={carrying.held is not none}>
    for cabinet in 0..desk.plan.cabinet_count() {
      drawers = desk.plan.drawers_in(cabinet)
      <section class="cabinet" id="cabinet-{cabinet}">
        <h3>"Cabinet {cabinet + 1} " <span>{desk.plan.cabinet_label(cabinet)}</span></h3>
        for at in drawers.start..drawers.end { <Drawer at={at} drawer={desk.plan.drawers[at]}/> }
      </section>
    }
  </div>
}

// How much of a drawer's depth this is, as a percentage.
fn share(millimeters: Int) -> F64 { F64(millimeters) * 100.0 / F64(desk.plan.depth) }

// How far from the front of its drawer the folder at this position begins.
fn offset(drawer: Run, position: Size) -> Int {
  desk.plan.folders[drawer.span.start..position].sum(folder => folder.file.thickness)
}

// A label is set in the largest type that fits the drawer's front, or else as a banner across the
// top of the drawer. The ems and lines are what cabinets.css leaves room for.
type Lettering = large | medium | small | banner

fn lettering_for(label: Str) -> Lettering {
  if fits(label, 5.9, 2) { return :large }
  if fits(label, 8.4, 4) { return :medium }
  if fits(label, 10.5, 5) { :small } else { :banner }
}

view Drawer(at: Size, drawer: Run) {
  live load = desk.plan.load(drawer)
  live limit = refilling.fill_limit(desk.archive)
  live sections = desk.plan.sections_in(drawer)
  live label = desk.plan.label(drawer)
  live lettering = lettering_for(@label)

  <div
    class="drawer lettering-{@lettering.name}"
    id="drawer-{at}"
    role="group"
    aria-label="Drawer {at + 1}"
  >
    if @lettering == :banner { <Plate label={@label}/> }
    <div class="front">
      <span class="drawer-number">"Drawer {at + 1}"</span>
      if @lettering != :banner { <Plate label={@label}/> }
      <span class="load" class.tight={@load > @limit}>"{@load} of {desk.plan.depth} mm"</span>
    </div>
    <div class="tray" id="tray-{at}">
      <div class="growth" style.width="{share(desk.plan.depth - @limit)}%"></div>
      for position in drawer.span.start..drawer.span.end { <Spine position={position}/> }
      <div class="free"><span>"{desk.plan.depth - @load} mm free"</span></div>
      for section in @sections.start..@sections.end {
        <Divider drawer={drawer} section={desk.plan.sections[section]}/>
      }
      if carrying.landing is some(landing) and landing.drawer == at { <Marker landing={landing}/> }
    </div>
  </div>
}

view Plate(label: Str) {
  <strong class="plate"><LabelText text={label}/></strong>
}

// There are too many folders for Tab to stop at, so the keys reach them through the outline.
view Spine(position: Size) {
  folder = desk.plan.folders[position]

  <button
    class="spine tinted"
    id="spine-{position}"
    tabindex="-1"
    aria-label={folder.new_title}
    class.picked={picking.spot == Spot { at: position }}
    title="{folder.new_title} ({folder.file.title})"
    on.click={picking.pick(Spot { at: position }, from: "spine-{position}")}
    style.width="{share(folder.file.thickness)}%"
    style.--hue={desk.hue_of(desk.moving.journeys[position].from)}
  >
    <span>{folder.new_title}</span>
  </button>
}

// A tab is never wider than the room before the next one, so no two overlap.
view Divider(drawer: Run, section: Run) {
  start = offset(drawer, section.span.start)
  spot = Spot { at: section.span.start, divider: if start == 0 { :drawer } else { :card } }
  end = if section.span.end == drawer.span.end {
    Int(desk.plan.depth)
  } else {
    offset(drawer, section.span.end)
  }

  (is_pinned, has_pinned_card) = (picking.is_pinned(spot), picking.has_pinned_card(spot))

  <div
    class="divider"
    class.begins-drawer={start == 0}
    class.pinned={is_pinned or has_pinned_card}
    class.lifted={carrying.held == spot}
    style.left="{share(start)}%"
    style.width="{share(end - start)}%"
  >
    <Tab
      spot={spot}
      words={desk.plan.tab(section)}
      is_pinned={is_pinned}
      has_pinned_card={has_pinned_card}
    />
  </div>
}

view Tab(spot: Spot, words: Str, is_pinned: Bool, has_pinned_card: Bool) {
  fn nudge(is_forward: Bool) {
    picking.pick(spot)
    picking.nudge(is_forward)
    if picking.spot is some(moved) { Window.focus("tab-{moved.at}") }
  }

  own_pin = if is_pinned { ", pinned" } else { "" }
  card_pin = if has_pinned_card { ", with a pinned card" } else { "" }

  <button
    class="tab"
    id="tab-{spot.at}"
    aria-label="Divider {words}{own_pin}{card_pin}"
    aria-pressed={picking.spot == spot}
    title={words}
    on.click={picking.pick(spot)}
    on.pointerdown={carrying.press(spot, event)}
    on.keydown.left.prevent={nudge(false)}
    on.keydown.right.prevent={nudge(true)}
  >
    if is_pinned { <Icon name={icons.pin}/> }
    if has_pinned_card { <Icon name={icons.pin}/> }
    <span>{words}</span>
  </button>
}

// Shows where a dragged divider would land, and what would come of it.
view Marker(landing: carrying.Landing) {
  left = share(offset(desk.plan.drawers[landing.drawer], landing.gap))

  <div
    class="marker"
    class.refused={landing.is_refused}
    class.near-the-back={left > 50.0}
    style.left="{left}%"
  >
    <p>{landing.outcome}</p>
  </div>
}
