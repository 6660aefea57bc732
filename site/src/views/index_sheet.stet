// The index, which leads from each old title to its new one and its drawer.
import fields
import extra/data_table
import ../desk
import ../rules/loading { Passage }
import ./order_note { OrderNote }
import ./sheet { Sheet, column }

data Row {
  old_title: Text,
  new_title: Text,
  number: Int,
  cabinet: Int,
  drawer: Int,
  divider: Text,
  trip: Text,
}

Row is fields.Fields

const all_columns = [
  column("old_title", "Old title"),
  column("new_title", "New title"),
  column("number", "№", width: 56),
  column("cabinet", "Cabinet", width: 72),
  column("drawer", "Drawer", width: 72),
  column("divider", "Divider"),
  column("trip", "Trip", width: 64),
]

fn trips_of(passage: Passage) -> Text {
  (some(lifted), some(placed)) = (passage.lifted, passage.placed) else return ""
  if passage.is_set_aside() { "{lifted} and {placed}" } else { "{placed}" }
}

fn row_for(at: Size) -> Row {
  (folder, drawer) = (desk.plan.folders[at], desk.plan.drawer_of(at))
  Row {
    old_title: folder.file.title,
    new_title: folder.new_title,
    number: folder.file.id,
    cabinet: desk.plan.cabinet_of(drawer) + 1,
    drawer: drawer + 1,
    divider: desk.plan.tab_before(at),
    trip: if desk.trips is some(trips) { trips_of(trips.passages[at]) } else { "" },
  }
}

pub view Index() {
  live rows = desk.moving.old_order.map(row_for)
  live columns = all_columns.filter(it => it.field != "trip" or desk.trips is not none)
  live table = data_table.table(@rows, row => "{row.number}", @columns, is_paged: false)

  <p>
    "Look a file up by its old title, in the order of the old alphabet."
    if desk.trips is not none {
      " A file with no trip stays where it is. One with two is on the table between them."
    }
  </p>
  <OrderNote age={:new}/>
  <Sheet id="index" label="Index" table={@table}/>
}
