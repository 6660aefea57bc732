// The replacement labels, laid out to be printed and cut apart.
import ../desk
import ../rules/moving { Journey }
import ./advice { Advice }
import ./label_text { LabelText, widest_word }

pub view DrawerLabels() {
  <Advice/>
  <h3>"For the cabinets"</h3>
  <ul class="cut-outs large" id="cabinet-labels">
    for cabinet in 0..desk.plan.cabinet_count() {
      drawers = desk.plan.drawers_in(cabinet)
      <li>
        <small>"Cabinet {cabinet + 1}"</small>
        <Words text={desk.plan.cabinet_label(cabinet)}/>
        <small>
          if drawers.start + 1 == drawers.end {
            "Drawer {drawers.end}"
          } else {
            "Drawers {drawers.start + 1} to {drawers.end}"
          }
        </small>
      </li>
    }
  </ul>
  <h3>"For the drawers"</h3>
  <ul class="cut-outs large" id="drawer-labels">
    for at, drawer in desk.plan.drawers key at {
      <li>
        <small>"Drawer {at + 1}"</small>
        <Words text={desk.plan.label(drawer)}/>
        <small>"Cabinet {desk.plan.cabinet_of(at) + 1}"</small>
      </li>
    }
  </ul>
  <h3>"For the dividers"</h3>
  <ul class="cut-outs tabs" id="divider-labels">
    for at, section in desk.plan.sections key at {
      <li>
        <Words text={desk.plan.tab(section)}/>
        <small>
          "Drawer {desk.plan.drawer_of(section.span.start) + 1}, before № {desk.plan.folders[section.span.start].file.id}"
        </small>
      </li>
    }
  </ul>
}

// A label that's long, or has a long word, is set smaller, and never cut short.
view Words(text: Str) {
  <strong class.long={text.char_count() > 12} style.--widest-word={widest_word(text)}>
    <LabelText text={text}/>
  </strong>
}

// These are in the order that the files stand in today, so they can be stuck on before the move.
// With a trolley they're in the order of its trips, so they can be stuck on a load at a time.
// The old title and the number are what tell namesakes apart afterward.
pub view FolderLabels() {
  <ul class="cut-outs folders" id="folder-labels">
    if desk.trips is some(trips) {
      for passage in trips.as_first_lifted(desk.moving) key passage.journey.position {
        <FolderLabel journey={passage.journey} trip={passage.lifted}/>
      }
    } else {
      for journey in desk.moving.as_they_stand() key journey.position {
        <FolderLabel journey={journey}/>
      }
    }
  </ul>
}

view FolderLabel(journey: Journey, trip: Int? = none) {
  folder = desk.plan.folders[journey.position]

  <li>
    <strong>{folder.new_title}</strong>
    <small>
      "{folder.file.title} · № {folder.file.id} · drawer {journey.to}"
      if trip is some(number) { " · trip {number}" }
    </small>
  </li>
}
