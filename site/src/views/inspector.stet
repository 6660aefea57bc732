// A bar that describes the picked file or divider, and has the buttons that act on it.
import icons { Icon }
import ../desk
import ../picking { Spot }
import ../rules/archive { Kind }
import ../rules/arranging { Shift }

const buttons = ".inspector button:not([disabled])"

// Whether the first element that matches has the focus.
fn has_focus(selector: Str) -> Bool { Window.find(selector, "id").first()?.1 == true }

// The bar comes after every divider's tab. So Tab skips to it from wherever the thing was picked,
// and Shift+Tab skips back. This is for the element round them all, which is left with the focus if
// Undo takes the bar away.
pub fn hear_key(event: KeyEvent) {
  if event.key == "Escape" and event.target_is_self { close(is_by_key: true) }
  if event.key != "Tab" or picking.spot is none { return }
  if event.shift and has_focus(buttons) {
    event.prevent_default()
    picking.go_back()
  } else if not event.shift and picking.way_back is some((id, _)) and has_focus("#{id}") {
    event.prevent_default()
    Window.focus_match(buttons, 0)
  }
}

// Going back scrolls the page, which someone with a pointer wouldn't expect.
fn close(is_by_key: Bool) {
  if is_by_key { picking.go_back() }
  picking.clear()
}

pub view Inspector() {
  spot = picking.spot else return

  <aside
    class="inspector"
    aria-label="Picked"
    tabindex="-1"
    on.keydown.escape={close(is_by_key: true)}
  >
    if spot.divider is some(kind) {
      <DividerDetails kind={kind} at={spot.at}/>
    } else {
      <FileDetails at={spot.at}/>
    }
    <button
      class="ghost icon"
      aria-label="Close"
      on.click={close(is_by_key: event.click_count == 0)}
    >
      <Icon name={icons.x}/>
    </button>
  </aside>
}

view FileDetails(at: Size) {
  (folder, journey) = (desk.plan.folders[at], desk.moving.journeys[at])
  tab = desk.plan.tab_before(at)
  address = desk.plan.address(journey.to - 1)
  divider = desk.plan.divider_at(at)
  doubt = if journey.is_guess { " (a guess)" } else { "" }

  <div class="words" role="status">
    <strong>{folder.new_title}</strong>
    <p>"Was {folder.file.title} · № {folder.file.id} · {folder.file.thickness} mm"</p>
    <p>
      if journey.fate == :changes_drawer {
        "Moves from drawer {journey.from}{doubt} to {address}, behind {tab}."
      } else {
        "Stays{doubt} in {address}, behind {tab}."
      }
    </p>
  </div>
  <div class="buttons">
    <button disabled={divider is not none} on.click={picking.shift(Shift { kind: :card, to: at })}>
      "Put a divider in front"
    </button>
    <button disabled={divider == :drawer} on.click={picking.shift(Shift { kind: :drawer, to: at })}>
      "Start a drawer here"
    </button>
  </div>
}

view DividerDetails(kind: Kind, at: Size) {
  folder = desk.plan.folders[at]
  is_pinned = picking.is_pinned(Spot { at, divider: kind })
  has_pinned_card = picking.has_pinned_card(Spot { at, divider: kind })
  drawer = desk.plan.drawer_of(at) + 1

  <div class="words" role="status">
    <strong>"Divider {desk.plan.tab_before(at)}"</strong>
    <p>
      "{if kind == :drawer { "Begins" } else { "Inside" }} drawer {drawer}, in front of {folder.new_title}."
    </p>
    <p>
      if at == 0 {
        "The archive begins here, so this one can't be moved."
      } else if is_pinned {
        "Pinned, so it stays with this file through every refill."
      } else if has_pinned_card {
        "A refill may move the drawer's break."
      } else {
        "Not pinned, so a refill may move it."
      }
    </p>
    if has_pinned_card {
      <p>"A card is pinned here too, and comes back when the break moves on."</p>
    }
  </div>
  if at > 0 or is_pinned or has_pinned_card {
    <div class="buttons">
      if at > 0 {
        <button class="icon" aria-label="Move one file earlier" on.click={picking.nudge(false)}>
          <Icon name={icons.arrow_left}/>
        </button>
        <button class="icon" aria-label="Move one file later" on.click={picking.nudge(true)}>
          <Icon name={icons.arrow_right}/>
        </button>
      }
      if at > 0 or is_pinned {
        <button on.click={desk.set_pinned(kind, folder.file.id, not is_pinned)}>
          <Icon name={if is_pinned { icons.pin_off } else { icons.pin }}/>
          if is_pinned { "Unpin" } else { "Pin" }
        </button>
      }
      if has_pinned_card {
        <button on.click={desk.set_pinned(:card, folder.file.id, false)}>
          <Icon name={icons.pin_off}/>"Unpin the card"
        </button>
      }
      if at > 0 {
        <button
          on.click={
            picking.shift(Shift { kind, from: at })
            if picking.spot is none and event.click_count == 0 { picking.go_back() }
          }
        >
          "Take out"
        </button>
      }
    </div>
  }
}
