// The moving list and the index.
import fields
import extra/data_table { Column }
import ../desk
import ../rules/loading { Passage }
import ../rules/moving { Journey }
import ../rules/trips { Trip, Trips }
import ./order_note { NewOrder }
import ./sheet { Sheet }

// Each list has one right order, so no column sorts.
fn column(field: Str, label: Str, width: data_table.Width? = none) -> Column {
  data_table.column(field, label, sortable: false, width: width)
}

fn drawer_today(journey: Journey) -> Text {
  "{if journey.is_guess { "≈ " } else { "" }}{journey.from}"
}

data Step { done: Text = "☐", drawer: Text, title: Text, number: Int, then: Text }
Step is fields.Fields

fn taking_out(journey: Journey) -> Step {
  file = desk.plan.folders[journey.position].file
  then = if journey.fate == :reshuffled { "The same drawer" } else { "Drawer {journey.to}" }
  Step { drawer: drawer_today(journey), title: file.title, number: file.id, then }
}

fn putting_in(journey: Journey, behind: Size?) -> Step {
  folder = desk.plan.folders[journey.position]
  neighbor = behind.map(at => desk.plan.folders[at])
  then = neighbor.map(it => "Behind {it.new_title} (№ {it.file.id})") else "At the front"
  Step { drawer: "{journey.to}", title: folder.new_title, number: folder.file.id, then }
}

pub view MovingList() {
  if desk.trips is some(trips) { <InTrips trips={trips}/> } else { <AllAtOnce/> }
}

const nothing_moves = "Every file is already where it belongs, so only the labels change."

view AllAtOnce() {
  live lifted = desk.moving.to_take_out()

  if @lifted.is_empty() {
    <p>{nothing_moves}</p>
    <LeftOnAGuess/>
    return
  }

  <p>
    "Files to lift out: {@lifted.size}. Files that stay where they are: {desk.moving.count(:stays)}. "
    "Take them all out before you put any back, and no drawer will overflow."
    if @lifted.any(journey => journey.is_guess) {
      " A drawer marked ≈ is a guess from the old order."
    }
  </p>
  <LeftOnAGuess/>
  <h3>"First take out"</h3>
  <Steps
    id="take-out"
    label="Take out"
    steps={@lifted.map(taking_out)}
    headings={("From", "Old title", "Goes to")}
  />
  <h3>"Then put in"</h3>
  <Steps
    id="put-in"
    label="Put in"
    steps={desk.moving.to_put_in().map(it => putting_in(it, desk.moving.goes_behind(it)))}
    headings={("Into", "New title", "Where")}
  />
}

view InTrips(trips: Trips) {
  most_on_table = trips.most_on_table()

  <p id="trips-summary">
    "Trolley: {trips.trolley} mm. Trips: {trips.all.size}. "
    if most_on_table == 0 {
      "No table is needed."
    } else {
      "Most on the table: {most_on_table} mm."
    }
  </p>
  if trips.all.is_empty() {
    <p>{nothing_moves}</p>
  } else {
    <p>"Make the trips in order. In each, take all of its files out before you put any in."</p>
  }
  if desk.moving.journeys.any(journey => journey.is_guess) {
    <p id="room-on-a-guess">
      "The room in the drawers rests on guesses, so a drawer may be fuller than this list expects. "
      "A drawer marked ≈ is a guess from the old order."
    </p>
  }
  <LeftOnAGuess/>
  for trip in trips.all row_height 900 {
    <OneTrip trips={trips} trip={trip}/>
  }
}

view OneTrip(trips: Trips, trip: Trip) {
  <section class="trip" id="trip-{trip.number}">
    <h3>"Trip {trip.number}: {trip.load} mm"</h3>
    if trip.load > trips.trolley {
      <p class="by-hand">"This file is thicker than the trolley, so carry it by hand."</p>
    }
    <h4>"Take out"</h4>
    <Steps
      id="take-out-{trip.number}"
      label="Trip {trip.number}, take out"
      steps={trip.take_out.map(passage => taking_out_during(trip, passage))}
      headings={("From", "Old title", "Goes to")}
    />
    <h4>"Put in"</h4>
    <Steps
      id="put-in-{trip.number}"
      label="Trip {trip.number}, put in"
      steps={trip.put_in.map(passage => putting_in_during(trips, trip, passage))}
      headings={("Into", "New title", "Where")}
    />
    <p class="finishes">{finishing(trip)}</p>
  </section>
}

fn taking_out_during(trip: Trip, passage: Passage) -> Step {
  step = taking_out(passage.journey)
  if not passage.is_set_aside() { return step }
  if passage.lifted == trip.number {
    Step { ..step, then: "The table" }
  } else {
    Step { ..step, drawer: "The table" }
  }
}

fn putting_in_during(trips: Trips, trip: Trip, passage: Passage) -> Step {
  step = putting_in(passage.journey, trips.goes_behind(passage.journey, trip.number))
  if passage.placed is some(placed) and placed > trip.number {
    Step { ..step, drawer: "The table", then: "Set aside until trip {placed}" }
  } else {
    step
  }
}

fn finishing(trip: Trip) -> Text {
  used = trip.finishes.filter(drawer => drawer <= desk.plan.drawers.size)
  unused = trip.finishes.filter(drawer => drawer > desk.plan.drawers.size)
  var sentences = List<Text>()
  if not used.is_empty() { sentences.push("This trip finishes drawer{numbered(used)}.") }
  if not unused.is_empty() {
    sentences.push("Drawer{numbered(unused)} {if unused.size == 1 { "is" } else { "are" }} empty.")
  }

  if sentences.is_empty() { "This trip finishes no drawer." } else { sentences.join(" ") }
}

// What follows the word "drawer", as in "drawers 2, 3 and 4".
fn numbered(drawers: [Int]) -> Text {
  (others, last) = (drawers[..drawers.size - 1], drawers[drawers.size - 1])
  if others.is_empty() { " {last}" } else { "s {others.map(it => "{it}").join(", ")} and {last}" }
}

// If such a guess is wrong, the file is never moved, and no line of the list shows it.
view LeftOnAGuess() {
  count = desk.moving.journeys.count(journey => journey.is_guess and journey.fate == :stays)

  if count == 0 { return }
  <p id="left-on-a-guess">
    "{count.with_noun("file is", "files are")} left off this list on a guess from the old order. "
    "To be sure, enter the drawers that are marked ≈ on the Files screen."
  </p>
}

view Steps(id: HtmlName, label: Str, steps: List<Step>, headings: (Str, Str, Str)) {
  live columns = [
    column("done", "Done", width: 52),
    column("drawer", "{headings.0} drawer", width: 110),
    column("title", headings.1),
    column("number", "№", width: 64),
    column("then", headings.2),
  ]

  live table = data_table.table(steps, step => "{step.number}", @columns, is_paged: false)

  <Sheet id={id} label={label} table={@table}/>
}

data Entry {
  old_title: Text,
  new_title: Text,
  number: Int,
  cabinet: Int,
  drawer: Int,
  divider: Text,
  trip: Text,
}

Entry is fields.Fields

const index_columns = [
  column("old_title", "Old title"),
  column("new_title", "New title"),
  column("number", "№", width: 56),
  column("cabinet", "Cabinet", width: 72),
  column("drawer", "Drawer", width: 72),
  column("divider", "Divider"),
  column("trip", "Trip", width: 64),
]

fn trips_of(passage: Passage) -> Text {
  (some(lifted), some(placed)) = (passage.lifted, passage.placed) else return ""
  if passage.is_set_aside() { "{lifted} and {placed}" } else { "{placed}" }
}

fn index_entry(at: Size) -> Entry {
  (folder, drawer) = (desk.plan.folders[at], desk.plan.drawer_of(at))
  Entry {
    old_title: folder.file.title,
    new_title: folder.new_title,
    number: folder.file.id,
    cabinet: desk.plan.cabinet_of(drawer) + 1,
    drawer: drawer + 1,
    divider: desk.plan.tab_before(at),
    trip: if desk.trips is some(trips) { trips_of(trips.passages[at]) } else { "" },
  }
}

pub view Index() {
  live entries = desk.moving.old_order.map(index_entry)
  live columns = index_columns.filter(it => it.field != "trip" or desk.trips is not none)
  live table = data_table.table(@entries, entry => "{entry.number}", @columns, is_paged: false)

  <p>
    "Look a file up by its old title, in the order of the old alphabet."
    if desk.trips is not none {
      " A file with no trip stays where it is. One with two is on the table between them."
    }
  </p>
  <NewOrder/>
  <Sheet id="index" label="Index" table={@table}/>
}
