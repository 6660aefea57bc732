// The screen on which the clerk says how titles are respelled, and how they're ordered.
import ../desk
import ./letter_order { LetterOrder }
import ./preset_buttons { Presets }
import ./spellings { Spellings }

pub view Alphabets() {
  <header class="intro">
    <h2>"Spellings and letter order"</h2>
    <p>
      "Start from one of Kazakh's Latin alphabets, and change whatever your instructions spell "
      "differently. Drag a letter to move it in the order. "
      "The cabinets are refilled after each change."
    </p>
  </header>
  <Presets/>
  <div class="tables">
    <Spellings/>
    <div class="stack">
      <LetterOrder
        age="new"
        alphabet={desk.archive.new_alphabet}
        titles={desk.plan.folders.map(folder => folder.new_title)}
        on.change={desk.revise(it => it.new_alphabet = copy value)}
      />
      <LetterOrder
        age="old"
        alphabet={desk.archive.old_alphabet}
        titles={desk.archive.files.map(file => Text(file.title))}
        on.change={desk.revise(it => it.old_alphabet = copy value)}
      />
    </div>
  </div>
}
