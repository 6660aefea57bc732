// Re-sorts an archive under a new alphabet, and plans the moves and the labels.
import icons { Icon }
import widgets/dialog
import widgets/shortcuts { Command }
import widgets/tabs
import widgets/toasts
import widgets/tooltips
import ./desk
import ./rules/alphabet { Age }
import ./rules/archive { Archive }
import ./screens { Screen }
import ./views/alphabets { Alphabets }
import ./views/archive_menu { ArchiveMenu }
import ./views/files { FileList }
import ./views/plan_screen { PlanScreen }
import ./views/printing { Printing }

// Nothing on the page starts the archive over until the clerk has said yes.
claim before Archive.start_over(_) { dialog.confirm returned true }

type Shortcut = undo | redo

const commands: List<Command<Shortcut>> = [
  Command { id: :undo, label: "Undo", keys: "mod+z" },
  Command { id: :redo, label: "Redo", keys: "mod+shift+z" },
  Command { id: :redo, label: "Redo", keys: "mod+y" },
]

view Page() {
  var listener = shortcuts.Listener()

  <div
    class="app"
    on.keydown={match @listener.press(event, commands) else return {
      :undo => desk.undo()
      :redo => desk.redo()
    }}
  >
    <header class="masthead">
      <h1><span class="mark" aria-hidden="true">"Ә→Ä"</span>"Refiling in a New Alphabet"</h1>
      <tabs.Tabs
        id="screens"
        aria-label="Screens"
        items={Screen.all}
        selected={screens.current}
        on.select={screens.show(value)}
      >
        view label(screen) { {screen.title} }
      </tabs.Tabs>
      <Tools/>
    </header>
    <main>
      if desk.is_unreadable {
        <p class="alert warning" role="alert">
          "What this browser had saved can't be read, so this is "
          if desk.is_sample { "the sample." } else { "an older archive." }
        </p>
      }
      for age in Age.all { <OrderWarning age={age}/> }
      <tabs.Panel id="screens">
        match screens.current {
          :cabinets => <PlanScreen/>
          :files => <FileList/>
          :alphabets => <Alphabets/>
          :print => <Printing/>
        }
      </tabs.Panel>
    </main>
    <dialog.ConfirmDialog/>
    <toasts.ToastList/>
    <tooltips.Tooltips/>
  </div>
}

// Such an archive is still opened, so that no work is lost.
view OrderWarning(age: Age) {
  live alphabet = desk.archive.alphabet(age)

  mistake = @alphabet.mistake() else return

  <p class="alert warning" role="alert">
    "The labels may mislead until the {age.word} order is retyped. {mistake.message()}"
  </p>
}

view Tools() {
  <div class="tools">
    <button
      class="ghost icon"
      aria-label="Undo"
      data-tip="Undo"
      disabled={not desk.can_undo}
      on.click={desk.undo()}
    >
      <Icon name={icons.undo_2}/>
    </button>
    <button
      class="ghost icon"
      aria-label="Redo"
      data-tip="Redo"
      disabled={not desk.can_redo}
      on.click={desk.redo()}
    >
      <Icon name={icons.redo_2}/>
    </button>
    <ArchiveMenu/>
  </div>
}
