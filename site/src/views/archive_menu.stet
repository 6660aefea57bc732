// Saves the whole archive to a file, or replaces it with another.
import browser
import icons { Icon }
import json
import uploads
import widgets/dialog
import widgets/menus { Menu, MenuItem }
import widgets/toasts
import ../desk
import ../rules/archive { Archive }
import ../rules/sample
import ../screens

pub view ArchiveMenu() {
  var is_opening = false

  if desk.is_sample {
    <p class="sample">
      "A made-up archive. " <button class="link" on.click={start_empty()}>"Start your own"</button>
    </p>
  }
  <Menu class="ghost" aria-label="Archive">
    view label() {
      "Archive"<Icon name={icons.chevron_down}/>
    }
    <MenuItem on.click={save_copy()}>"Save a copy"</MenuItem>
    <MenuItem on.click={@is_opening = true}>"Open a copy…"</MenuItem>
    <MenuItem on.click={start_empty()}>"Start with no files…"</MenuItem>
    <MenuItem on.click={return_to_sample()}>"Return to the sample…"</MenuItem>
  </Menu>
  if @is_opening { <OpenDialog on.close={@is_opening = false}/> }
}

fn save_copy() {
  Files.download(File([json.encode(desk.archive)], "archive.json"))
}

const how_to_go_back =
  "Undo brings them back until you leave this page. To keep them, save a copy first."

action start_empty() {
  skip if running

  if await dialog.confirm(
    "Remove all the files?",
    detail: how_to_go_back,
    accept: "Remove all",
    is_destructive: true,
  ) {
    desk.revise(it => it.start_over())
    screens.show(:files)
  }
}

action return_to_sample() {
  skip if running

  question = "Replace your files and tables with the sample?"
  if await dialog.confirm(
    question,
    detail: how_to_go_back,
    accept: "Replace",
    is_destructive: true,
  ) {
    desk.replace_archive(sample.ministry())
  }
}

view OpenDialog(on.close) {
  var has_failed = false

  action open(file: File) {
    restart if running

    opened = json.try_decode<Archive>(await Files.read_text(file) else "") else {
      @has_failed = true
      return
    }

    desk.replace_archive(opened)
    toasts.show("Opened {opened.files.size.with_noun("file", "files")}.", kind: :success)
    await on.close()
  }

  <dialog.Dialog aria-label="Open a copy" on.close={on.close()}>
    <form>
      <h2>"Open a copy"</h2>
      <p>"It replaces the files and tables that are here now. {how_to_go_back}"</p>
      if @has_failed {
        <p class="problem" role="alert">
          "That isn't a copy that this page saved, so nothing has changed."
        </p>
      }
      <footer>
        <button type="button" on.click={on.close()}>"Cancel"</button>
        <uploads.FileButton
          class="primary"
          accept=".json"
          multiple={false}
          on.files={for file in value { open(file) }}
        >
          "Choose a file…"
        </uploads.FileButton>
      </footer>
    </form>
  </dialog.Dialog>
}
