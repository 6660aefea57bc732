// The list of files, where they're added, corrected and removed.
import fields
import icons { Icon }
import extra/data_table { column }
import extra/data_table/grid
import widgets/toasts
import ../desk
import ../rules/archive { DrawerNumber, Entry, FileId, Refusal, Thickness, Title, tidy }
import ../rules/stamps { Identity }
import ./file_form { FileForm }
import ./list_dialog { ListDialog }
import ./steady { Steady }

data Row {
  id: FileId,
  stamp: Int,
  title: Title,
  thickness: Thickness,
  drawer_today: DrawerNumber?,
  guess: Int,
  new_title: Text,
  new_drawer: Int,
}

Row is fields.Fields

// The titles can't be sorted here, since a table would use the browser's alphabet and not the
// clerk's.
const columns = [
  column("id", "№", width: 80, numeric: true),
  column("title", "Old title", sortable: false),
  column("thickness", "Thickness, mm", width: 160, numeric: true, searchable: false),
  column("drawer_today", "Drawer today", width: 150, numeric: true, searchable: false),
  column("new_title", "New title", sortable: false, cell_class: "worked-out"),
  column(
    "new_drawer",
    "New drawer",
    width: 140,
    numeric: true,
    cell_class: "worked-out",
    searchable: false,
  ),
]

fn file_rows() -> List<Row> {
  desk.moving.journeys.map(journey => {
    folder = desk.plan.folders[journey.position]
    Row {
      id: folder.file.id,
      stamp: stamps.stamp_of(desk.archive, folder.file.id),
      title: folder.file.title,
      thickness: folder.file.thickness,
      drawer_today: folder.file.drawer_today,
      guess: journey.from,
      new_title: folder.new_title,
      new_drawer: journey.to,
    }
  })
}

pub view FileList() {
  var is_adding_list = false

  // Ticks and the open cell go by a row's key, so that has the file's stamp as well as its number.
  live table = data_table.table(
    file_rows(),
    row => "{row.id} {row.stamp}",
    columns,
    default_sort: "-id",
    is_paged: false,
    selectable: true,
  )

  fn remove_ticked() {
    ids = @table.selected_rows().map(row => row.id)
    desk.revise(it => it.remove(ids))
    @table.clear_selection()
    toasts.show("Removed {ids.size.with_noun("file", "files")}.")
  }

  <header class="intro">
    <h2>"{desk.archive.files.size.with_noun("file", "files")} on record"</h2>
    <p>
      "Double-click a cell to correct it. Where “Drawer today” is blank, it's guessed from the old "
      "order. Fill it in for the first file of each drawer, and for the very last file too. If a "
      "drawer is empty or its number is skipped, also fill it in for the last file before it."
    </p>
  </header>
  <div class="panel stack">
    <FileForm/>
    <div class="row">
      <data_table.Search table={@table} label="Search the files"/>
      <button class="end" on.click={@is_adding_list = true}>
        <Icon name={icons.clipboard_paste}/>"Add a list…"
      </button>
      <button disabled={@table.selected_rows().is_empty()} on.click={remove_ticked()}>
        <Icon name={icons.trash_2}/>"Remove ticked"
      </button>
    </div>
    // A block of cells goes by its place, so the grid begins afresh with each archive.
    <FileGrid table={@table} key={stamps.archive_stamp(desk.archive)}/>
  </div>
  if @is_adding_list { <ListDialog on.close={@is_adding_list = false}/> }
}

view FileGrid(table: data_table.table<Row>) {
  live cursor = grid.cursor(
    table,
    can_edit: (_, field) => field is "title" | "thickness" | "drawer_today",
    on.edit: correct(value),
  )

  <Steady cursor={@cursor}>
    <grid.Grid
      table={table}
      cursor={@cursor}
      label="All files"
      empty="There are no files yet. Add the first above."
      style.max-height="60vh"
    >
      view cell(row, field) {
        if field == "drawer_today" and row.drawer_today is none {
          <span class="muted">"≈ {row.guess}"</span>
        } else {
          {table.cell_text(row, field)}
        }
      }
    </grid.Grid>
  </Steady>
}

// Undo or another tab may have changed a file since its cell was opened, so only the edited cells
// are taken. A paste may change many rows. If any one of them is refused, none is changed.
fn correct(changes: [grid.Edit<Row>]) {
  var entries = List<(FileId, Entry)>()
  for change in changes {
    (row, edited) = (change.after, change.fields)
    file = stamps.find(desk.archive, Identity { id: row.id, stamp: row.stamp })
      else return toasts.show(Refusal.gone.message(), kind: :warning)
    title = Title.of(tidy(if edited.has("title") { row.title } else { file.title }))
      else return toasts.show("A file needs a title.", kind: :warning)
    thickness = if edited.has("thickness") { row.thickness } else { file.thickness }
    drawer_today = if edited.has("drawer_today") { row.drawer_today } else { file.drawer_today }
    entries.push((file.id, Entry { title, thickness, drawer_today }))
  }

  desk.revise(it => for (id, entry) in entries { it.correct(id, entry) }) catch refusal {
    toasts.show(refusal.message(), kind: :warning)
  }
}
