// Adds many files at once, from text that's pasted or a CSV file.
import uploads
import widgets/dialog
import widgets/toasts
import ../desk
import ../rules/listing { Listing }

type Reading = read(Listing) | refused(Text)

// This is outside the view, so that closing the dialog doesn't throw away a long list.
var typed = ""

pub view ListDialog(on.close) {
  var problem: Text? = none

  live reading = read(@typed)
  live count = if @reading is :read(found) { found.entries.size } else { 0 }

  action load(file: File) {
    restart if running

    contents = await Files.read_text(file) else {
      @problem = "That file isn't UTF-8 text. In a spreadsheet, save it as “CSV UTF-8”."
      return
    }

    question = "Replace the list that's in the box?"
    if @typed.is_blank()
        or await dialog.confirm(
          question,
          accept: "Replace",
          decline: "Keep it",
          is_destructive: true,
        ) {
      (@typed, @problem) = (contents, none)
    }
  }

  fn add() {
    :read(found) = @reading else return
    desk.revise(it => for entry in found.entries { it.add(entry) }) catch refusal {
      @problem = refusal.message()
      return
    }

    toasts.show("Added {found.entries.size.with_noun("file", "files")}.", kind: :success)
    @typed = ""
    on.close()
  }

  <dialog.AlertDialog aria-label="Add a list of files" on.close={on.close()}>
    <form on.submit={add()}>
      <h2>"Add a list of files"</h2>
      <label>
        "One file to a line"
        <textarea
          autofocus
          placeholder="Арал теңізі, 24, 1"
          value={edit @typed}
          on.input={@problem = none}
        ></textarea>
        <small>
          "The old title, its thickness in mm, and its drawer today if you know it. "
          "You can paste the columns from a spreadsheet."
        </small>
      </label>
      if @problem is some(reason) { <p class="problem" role="alert">{reason}</p> }
      match @reading {
        :refused(reason) => <p class="problem" role="status">{reason}</p>
        :read(found) => if found.has_headings {
          <p class="muted">"The first row is taken as headings."</p>
        }
      }
      <footer>
        <uploads.FileButton
          accept=".csv,.tsv,.txt"
          multiple={false}
          on.files={for file in value { load(file) }}
        >
          "Read a CSV file…"
        </uploads.FileButton>
        <button type="button" on.click={on.close()}>"Close"</button>
        <button class="primary" disabled={@count == 0}>
          "Add {@count.with_noun("file", "files")}"
        </button>
      </footer>
    </form>
  </dialog.AlertDialog>
}

fn read(text: Str) -> Reading {
  Reading.read(listing.read(text)) catch mistake { :refused(mistake.message()) }
}
