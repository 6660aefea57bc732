// The screen with the papers to print, one at a time.
import icons { Icon }
import widgets/toasts
import ../desk
import ../rules/archive { Trolley }
import ./index_sheet { Index }
import ./label_sheets { DrawerLabels, FolderLabels }
import ./moving_list { MovingList }

table Paper     | title: Str      | purpose: Str {
  drawer_labels | "Drawer labels" | "For the cabinets, the drawers and the dividers' tabs."
  folder_labels | "Folder labels" | "One for each file, in the order that they stand in today."
  moving_list   | "Moving list"   | "What to take out of each drawer, and where to put it."
  index         | "Index"         | "From each old spelling to the new one, and its drawer."
}

fn purpose_of(choice: Paper) -> Text {
  if choice == :folder_labels and desk.archive.trolley is not none {
    return "One for each file, in the order that the trips take them out."
  }

  choice.purpose
}

var paper = Paper.drawer_labels

pub view Printing() {
  <div class="print-room">
    <div class="chooser">
      for choice in Paper.all {
        <button
          class="choice"
          aria-label={choice.title}
          aria-pressed={@paper == choice}
          on.click={@paper = choice}
        >
          <strong>{choice.title}</strong>
          <small>{purpose_of(choice)}</small>
        </button>
      }
      <TrolleyField/>
      <button class="primary" disabled={desk.archive.files.is_empty()} on.click={Window.print()}>
        <Icon name={icons.printer}/>"Print this"
      </button>
      <p>"A later change can move dividers and put printed papers out of date."</p>
    </div>
    <article class="paper light">
      <h2>{@paper.title}</h2>
      if desk.archive.files.is_empty() {
        <p>"There's nothing to print until there are files."</p>
      } else {
        match @paper {
          :drawer_labels => <DrawerLabels/>
          :folder_labels => <FolderLabels/>
          :moving_list => <MovingList/>
          :index => <Index/>
        }
      }
    </article>
  </div>
}

fn read_trolley(typed: Str) -> Trolley? { Trolley.of(try typed.trim().parse_digits(10)) }

// The field takes text. One for numbers would read a slip as a blank, and so clear the trolley.
view TrolleyField() {
  fn enter(typed: Str) {
    trolley = read_trolley(typed)
    if trolley is none and not typed.is_blank() {
      toasts.show("The trolley has to hold from 50 to 5000 whole millimeters.", kind: :warning)
    } else {
      desk.revise(it => it.trolley = trolley)
    }
  }

  <label>
    "The trolley holds"
    <span class="input">
      <input
        aria-label="The trolley holds"
        inputmode="numeric"
        autocomplete="off"
        placeholder="optional"
        value={desk.archive.trolley.map(size => "{size}") else ""}
        on.change={enter(value)}
      />
      <span>"mm"</span>
    </span>
    <small>"Enter this to plan the move in trips."</small>
  </label>
}
