// Buttons that change to one of the ready-made alphabets.
import widgets/dialog
import ../desk
import ../rules/presets { Preset }
import ../rules/tables

pub view Presets(is_brief: Bool = false) {
  live chosen = tables.preset_of(desk.archive)

  action choose(preset: Preset) {
    skip if running

    question = "Replace your own spellings and new order?"
    if @chosen is none
        and not await dialog.confirm(question, accept: "Replace", is_destructive: true) {
      return
    }

    desk.revise(it => it.use_preset(preset))
  }

  <div class="presets" class.brief={is_brief} role="group" aria-label="Ready-made alphabets">
    if is_brief { <span>"Alphabet of"</span> }
    for preset in Preset.all {
      <button
        class.small={is_brief}
        aria-label={preset.title()}
        aria-pressed={@chosen == preset}
        on.click={choose(preset)}
      >
        if is_brief { "{preset.year}" } else { {preset.title()} }
      </button>
    }
  </div>
}
