// The screen on which the clerk says how titles are respelled, and how they're ordered.
import ../rules/alphabet { Age }
import ./letter_order { LetterOrder }
import ./preset_buttons { Presets }
import ./spellings { Spellings }

pub view Alphabets() {
  <header class="intro">
    <h2>"Spellings and letter order"</h2>
    <p>
      "Start from one of Kazakh's Latin alphabets, and change whatever your instructions spell "
      "differently. Drag a letter to move it in the order. "
      "The cabinets are refilled after each change."
    </p>
  </header>
  <Presets/>
  <div class="tables">
    <Spellings/>
    <div class="stack">
      for age in Age.all { <LetterOrder age={age}/> }
    </div>
  </div>
}
