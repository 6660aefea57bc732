// What the move comes to, in a headline, a chart and any warnings.
import icons { Icon }
import ../desk
import ../picking { Spot }
import ../rules/shelf
import ../screens
import ./flow_chart { FlowChart }
import ./preset_buttons { Presets }

pub view Overview() {
  moved = desk.moving.count(:changes_drawer)
  files = desk.plan.folders.size.with_noun("file", "files")
  drawers = desk.plan.drawers.size.with_noun("drawer", "drawers")
  cabinets = desk.plan.cabinet_count().with_noun("cabinet", "cabinets")

  <section class="panel overview">
    <div class="story">
      <h2>
        "{moved.with_commas()} of {files} {if moved == 1 { "changes" } else { "change" }} drawers"
      </h2>
      <p id="needs">
        "The new order takes {drawers} in {cabinets}, where today's takes {desk.old_drawers.size}."
      </p>
      <Parting/>
      <Presets is_brief={true}/>
    </div>
    <FlowChart/>
    <Namesakes/>
    <LackingLetters/>
  </section>
}

// A file may have a link in more than one list.
view FileLink(list: Literal, at: Size, words: Str) {
  id = desk.plan.folders[at].file.id

  <button class="link" id="{list}-{id}" on.click={picking.go_to(Spot { at }, "{list}-{id}")}>
    {words}
  </button>
}

view Parting() {
  (a, b) = desk.moving.widest_parting() else return
  cabinets = (desk.plan.cabinet_of(a.to - 1) - desk.plan.cabinet_of(b.to - 1)).abs()
  distance = if cabinets > 1 {
    "{cabinets} cabinets"
  } else {
    (a.to - b.to).abs().with_noun("drawer", "drawers")
  }

  <p id="parting">
    <FileLink list="parting" at={a.position} words={desk.plan.folders[a.position].file.title}/>
    " and "
    <FileLink list="parting" at={b.position} words={desk.plan.folders[b.position].file.title}/>
    " are neighbors today, and will be {distance} apart."
  </p>
}

view Namesakes() {
  live groups = shelf.namesakes(desk.plan.folders)

  if @groups.is_empty() { return }
  <details class="note">
    <summary>
      "Different old titles now share {@groups.size.with_noun("spelling", "spellings")}. "
      "They stay separate files, and their folder labels give the old title too."
    </summary>
    <ul id="namesakes">
      for number, group in @groups key number {
        <li>
          <strong>"{desk.plan.folders[group[0]].new_title}: "</strong>
          for turn, at in group key at {
            if turn > 0 { ", " }
            <FileLink list="namesake" at={at} words={desk.plan.folders[at].file.title}/>
          }
        </li>
      }
    </ul>
  </details>
}

view LackingLetters() {
  live lacking = desk.writing(:new).lacking()

  if @lacking.is_empty() { return }
  <p class="note problem" id="lacking">
    <Icon name={icons.triangle_alert}/>
    " The new alphabet has no place for {@lacking.map(it => it.letter.small).join(", ")}, "
    "so those are filed after its last letter. "
    <button class="link" on.click={screens.show(:alphabets)}>"Mend the tables"</button>
  </p>
}
