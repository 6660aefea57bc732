// The table of old and new spellings.
import fields
import icons { Icon }
import extra/data_table { column }
import extra/data_table/grid
import widgets/toasts
import ../desk
import ../rules/alphabet { Casing }
import ../rules/spelling { Spelling }
import ../rules/tables
import ./steady { Steady }

data Row { before: Text, after: Text, example: Text }
Row is fields.Fields

const columns = [
  column("before", "Old", sortable: false, width: 80),
  column("after", "New", sortable: false, width: 100),
  column("example", "For example", sortable: false, cell_class: "worked-out"),
  data_table.actions_column("Remove"),
]

fn spelling_rows() -> List<Row> {
  casing = Casing(desk.archive.old_alphabet)
  titles = desk.plan.folders.map(folder => Text.from_chars(casing.fold(folder.file.title)))
  desk.archive.spellings.map(spelling => {
    Spelling { before, after } = spelling
    letters = Text.from_chars(casing.fold(before))
    leading = titles.find_where(title => title.starts_with(letters))
    found = if leading is none {
      titles.find_where(title => title.contains(letters))
    } else {
      leading
    }

    folder = found.map(position => desk.plan.folders[position])
    example = folder.map(it => "{it.file.title} → {it.new_title}") else ""
    Row { before, after, example }
  })
}

// Returns false, and tells the clerk why, if the table is refused.
fn change_spellings(change: fn(edit List<Spelling>)) -> ignorable Bool {
  var spellings = copy desk.archive.spellings
  change(edit spellings)
  desk.revise(it => tables.set_spellings(edit it, spellings)) catch fault {
    toasts.show(fault.message(), kind: :warning)
    return false
  }

  true
}

// The table may have changed since a cell was opened, so a row is known by the old letters that it
// had then, and only its edited cells are taken.
fn correct(changes: [grid.Edit<Row>]) {
  change_spellings(spellings => {
    for edit spelling in spellings {
      change = changes.first_where(it => it.before.before == spelling.before) else continue
      if change.fields.has("before") { spelling.before = change.after.before }
      if change.fields.has("after") { spelling.after = change.after.after }
    }
  })
}

fn remove(row: Row) {
  change_spellings(spellings => spellings.retain(other => other.before != row.before))
}

pub view Spellings() {
  live table = data_table.table(spelling_rows(), row => row.before, columns, is_paged: false)
  live cursor = grid.cursor(
    @table,
    can_edit: (_, field) => field is "before" | "after",
    on.edit: correct(value),
  )

  <section class="panel stack" id="spellings">
    <h3>"Spellings " <small>"Double-click to change one. The longest match wins."</small></h3>
    <SpellingForm/>
    <Steady cursor={@cursor}>
      <grid.Grid
        table={@table}
        cursor={@cursor}
        label="Spellings"
        empty="With no spellings, each title stays as it is."
        style.max-height="62vh"
      >
        view cell(row, field) {
          if field == "actions" {
            <button
              class="ghost icon small"
              aria-label="Remove the spelling of {row.before}"
              on.click={remove(row)}
            >
              <Icon name={icons.x}/>
            </button>
          } else if field == "after" and row.after.is_empty() {
            <span class="muted">"dropped"</span>
          } else {
            {@table.cell_text(row, field)}
          }
        }
      </grid.Grid>
    </Steady>
  </section>
}

// These are outside the view, so that they outlast a look at another screen.
var typed_before = ""
var typed_after = ""

// A new spelling goes at the top, where the clerk will see it.
view SpellingForm() {
  fn add() {
    spelling = Spelling { before: @typed_before, after: @typed_after }
    if change_spellings(spellings => spellings.insert(0, spelling)) {
      (@typed_before, @typed_after) = ("", "")
    }
  }

  <form class="line-of-fields" on.submit={add()}>
    <label>"Old letters" <input autocomplete="off" value={edit @typed_before}/></label>
    <label>"New letters" <input autocomplete="off" value={edit @typed_after}/></label>
    <button>"Add spelling"</button>
  </form>
}
