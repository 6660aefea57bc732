// The size of the furniture, how full to make it, and the buttons that refill it.
import icons { Icon }
import widgets/toasts
import ../desk
import ../rules/archive { Depth, DrawerCount, GrowthPercent, Spacing }

pub view Settings() {
  (depth, filling) = (desk.archive.depth, desk.archive.filling)

  <div class="settings">
    <Setting
      name="Drawer depth"
      unit="mm"
      number={depth}
      least={50}
      most={2000}
      on.set={set_depth(Depth(value))}
    />
    <Setting
      name="Drawers per cabinet"
      number={filling.drawers_per_cabinet}
      least={1}
      most={12}
      on.set={desk.revise(it => it.filling.drawers_per_cabinet = DrawerCount(value))}
    />
    <Setting
      name="Room for growth"
      unit="%"
      number={filling.growth_percent}
      least={0}
      most={60}
      on.set={desk.revise(it => it.filling.growth_percent = GrowthPercent(value))}
    />
    <Setting
      name="Dividers at most"
      unit="mm apart"
      number={filling.spacing}
      least={20}
      most={2000}
      on.set={desk.revise(it => it.filling.spacing = Spacing(value))}
    />
    <div class="buttons">
      <button data-tip="Place all but the pinned dividers afresh" on.click={refill()}>
        <Icon name={icons.refresh_cw}/>"Refill"
      </button>
      <button disabled={desk.pin_count == 0} on.click={desk.unpin_all()}>
        <Icon name={icons.pin_off}/>"Unpin all"
      </button>
    </div>
  </div>
}

fn set_depth(depth: Depth) {
  desk.revise(it => it.set_depth(depth)) catch refusal {
    toasts.show(refusal.message(), kind: :warning)
  }
}

fn refill() {
  desk.refill()
  pins = desk.pin_count
  toasts.show(
    if pins == 0 { "Refilled." } else { "Refilled around {pins.with_noun("pin", "pins")}." }
  )
}

// A number that's out of range is turned down, and the field goes back to what it was.
view Setting(name: Str, unit: Str = "", number: Int, least: Int, most: Int, on.set: Int) {
  fn enter(typed: Int) {
    if least <= typed <= most {
      on.set(typed)
    } else {
      toasts.show("{name} has to be from {least} to {most}.", kind: :warning)
    }
  }

  <label>
    {name}
    <span class="input">
      <input
        type="number"
        aria-label={name}
        min={least}
        max={most}
        value={number}
        on.change={enter(value)}
      />
      if not unit.is_empty() { <span>{unit}</span> }
    </span>
  </label>
}
