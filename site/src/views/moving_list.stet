// The moving list, which says what to take out of each drawer and where to put it.
import fields
import extra/data_table
import ../desk
import ../rules/loading { Passage }
import ../rules/moving { Journey }
import ../rules/trips { Trip, Trips }
import ./sheet { Sheet, column }

fn drawer_today(journey: Journey) -> Text {
  "{if journey.is_guess { "≈ " } else { "" }}{journey.from}"
}

data Step { done: Text = "☐", drawer: Text, title: Text, number: Int, then: Text }
Step is fields.Fields

fn taking_out(journey: Journey) -> Step {
  file = desk.plan.folders[journey.position].file
  then = if journey.fate == :reshuffled { "The same drawer" } else { "Drawer {journey.to}" }
  Step { drawer: drawer_today(journey), title: file.title, number: file.id, then }
}

fn putting_in(journey: Journey, behind: Size?) -> Step {
  folder = desk.plan.folders[journey.position]
  neighbor = behind.map(at => desk.plan.folders[at])
  then = neighbor.map(it => "Behind {it.new_title} (№ {it.file.id})") else "At the front"
  Step { drawer: "{journey.to}", title: folder.new_title, number: folder.file.id, then }
}

pub view MovingList() {
  if desk.trips is some(trips) { <InTrips trips={trips}/> } else { <AllAtOnce/> }
}

const nothing_moves = "Every file is already where it belongs, so only the labels change."

view AllAtOnce() {
  live lifted = desk.moving.to_take_out()

  if @lifted.is_empty() {
    <p>{nothing_moves}</p>
    <LeftOnAGuess/>
    return
  }

  <p>
    "Files to lift out: {@lifted.size}. Files that stay where they are: {desk.moving.count(:stays)}. "
    "Take them all out before you put any back, and no drawer will overflow."
    if @lifted.any(journey => journey.is_guess) {
      " A drawer marked ≈ is a guess from the old order."
    }
  </p>
  <LeftOnAGuess/>
  <h3>"First take out"</h3>
  <Steps
    id="take-out"
    label="Take out"
    steps={@lifted.map(taking_out)}
    headings={("From", "Old title", "Goes to")}
  />
  <h3>"Then put in"</h3>
  <Steps
    id="put-in"
    label="Put in"
    steps={desk.moving.to_put_in().map(it => putting_in(it, desk.moving.goes_behind(it)))}
    headings={("Into", "New title", "Where")}
  />
}

view InTrips(trips: Trips) {
  most_on_table = trips.most_on_table()

  <p id="trips-summary">
    "Trolley: {trips.trolley} mm. Trips: {trips.all.size}. "
    if most_on_table == 0 {
      "No table is needed."
    } else {
      "Most on the table: {most_on_table} mm."
    }
  </p>
  if trips.all.is_empty() {
    <p>{nothing_moves}</p>
  } else {
    <p>"Make the trips in order. In each, take all of its files out before you put any in."</p>
  }
  if desk.moving.journeys.any(journey => journey.is_guess) {
    <p id="room-on-a-guess">
      "The room in the drawers rests on guesses, so a drawer may be fuller than this list expects. "
      "A drawer marked ≈ is a guess from the old order."
    </p>
  }
  <LeftOnAGuess/>
  for trip in trips.all row_height 900 {
    <OneTrip trips={trips} trip={trip}/>
  }
}

view OneTrip(trips: Trips, trip: Trip) {
  <section class="trip" id="trip-{trip.number}">
    <h3>"Trip {trip.number}: {trip.load} mm"</h3>
    if trip.load > trips.trolley {
      <p class="by-hand">"This file is thicker than the trolley, so carry it by hand."</p>
    }
    <h4>"Take out"</h4>
    <Steps
      id="take-out-{trip.number}"
      label="Trip {trip.number}, take out"
      steps={trip.take_out.map(passage => taking_out_during(trip, passage))}
      headings={("From", "Old title", "Goes to")}
    />
    <h4>"Put in"</h4>
    <Steps
      id="put-in-{trip.number}"
      label="Trip {trip.number}, put in"
      steps={trip.put_in.map(passage => putting_in_during(trips, trip, passage))}
      headings={("Into", "New title", "Where")}
    />
    <p class="finishes">{finishing(trip)}</p>
  </section>
}

fn taking_out_during(trip: Trip, passage: Passage) -> Step {
  step = taking_out(passage.journey)
  if not passage.is_set_aside() { return step }
  if passage.lifted == trip.number {
    Step { ..step, then: "The table" }
  } else {
    Step { ..step, drawer: "The table" }
  }
}

fn putting_in_during(trips: Trips, trip: Trip, passage: Passage) -> Step {
  step = putting_in(passage.journey, trips.goes_behind(passage.journey, trip.number))
  if passage.placed is some(placed) and placed > trip.number {
    Step { ..step, drawer: "The table", then: "Set aside until trip {placed}" }
  } else {
    step
  }
}

fn finishing(trip: Trip) -> Text {
  used = trip.finishes.filter(drawer => drawer <= desk.plan.drawers.size)
  unused = trip.finishes.filter(drawer => drawer > desk.plan.drawers.size)
  var sentences = List<Text>()
  if used.size == 1 { sentences.push("This trip finishes drawer {used[0]}.") }
  if used.size > 1 { sentences.push("This trip finishes drawers {listed(used)}.") }
  if unused.size == 1 { sentences.push("Drawer {unused[0]} is empty.") }
  if unused.size > 1 { sentences.push("Drawers {listed(unused)} are empty.") }
  if sentences.is_empty() { "This trip finishes no drawer." } else { sentences.join(" ") }
}

// Two or more numbers, as in "2, 3 and 4".
fn listed(numbers: [Int]) -> Text {
  (others, last) = (numbers[..numbers.size - 1], numbers[numbers.size - 1])
  "{others.map(it => "{it}").join(", ")} and {last}"
}

// If such a guess is wrong, the file is never moved, and no line of the list shows it.
view LeftOnAGuess() {
  count = desk.moving.journeys.count(journey => journey.is_guess and journey.fate == :stays)

  if count == 0 { return }
  <p id="left-on-a-guess">
    "{count.with_noun("file is", "files are")} left off this list on a guess from the old order. "
    "To be sure, enter the drawers that are marked ≈ on the Files screen."
  </p>
}

view Steps(id: HtmlName, label: Str, steps: List<Step>, headings: (Str, Str, Str)) {
  live columns = [
    column("done", "Done", width: 52),
    column("drawer", "{headings.0} drawer", width: 110),
    column("title", headings.1),
    column("number", "№", width: 64),
    column("then", headings.2),
  ]

  live table = data_table.table(steps, step => "{step.number}", @columns, is_paged: false)

  <Sheet id={id} label={label} table={@table}/>
}
