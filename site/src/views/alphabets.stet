// The screen on which the clerk says how titles are respelled, and how they're ordered.
import widgets/dialog
import ../desk
import ../rules/presets { Preset }
import ../rules/tables
import ./letter_order { LetterOrder }
import ./spellings { Spellings }

pub view Alphabets() {
  <header class="intro">
    <h2>"Spellings and letter order"</h2>
    <p>
      "Start from one of Kazakh's Latin alphabets, and change whatever your instructions spell differently. Drag a letter to move it in the order. The cabinets are refilled after each change."
    </p>
  </header>
  <Presets/>
  <div class="tables">
    <Spellings/>
    <div class="stack">
      <LetterOrder
        age="new"
        alphabet={desk.archive.new_alphabet}
        titles={desk.plan.folders.map(folder => folder.new_title)}
        on.change={desk.revise(it => it.new_alphabet = copy value)}
      />
      <LetterOrder
        age="old"
        alphabet={desk.archive.old_alphabet}
        titles={desk.archive.files.map(file => Text(file.title))}
        on.change={desk.revise(it => it.old_alphabet = copy value)}
      />
    </div>
  </div>
}

pub view Presets() {
  live chosen = tables.preset_of(desk.archive)

  action choose(preset: Preset) {
    skip if running

    question = "Replace your own spellings and new order?"
    if @chosen is none
        and not await dialog.confirm(question, accept: "Replace", is_destructive: true) {
      return
    }

    desk.revise(it => it.use_preset(preset))
  }

  <div class="presets" role="group" aria-label="Ready-made alphabets">
    for preset in Preset.all {
      <button aria-pressed={@chosen == preset} on.click={choose(preset)}>{preset.title}</button>
    }
  </div>
}
