// The main screen: what the move comes to, and the cabinets as they'll be.
import ../desk
import ../screens
import ./cabinets { Cabinets }
import ./finder { Finder }
import ./inspector { Inspector }
import ./outline { Outline }
import ./overview { Overview }
import ./settings { Settings }

pub view PlanScreen() {
  if desk.plan.folders.is_empty() {
    <div class="panel empty">
      <h2>"The cabinets are empty"</h2>
      <p>"Enter some titles and their thicknesses, and they'll be sorted into drawers here."</p>
      <button class="primary" on.click={screens.show(:files)}>"Add files"</button>
    </div>
    <Settings/>
    return
  }

  <div role="presentation" on.keydown={inspector.hear_key(event)}>
    <Overview/>
    <div class="workroom">
      <nav class="panel" aria-label="Outline"><Finder/><Outline/></nav>
      <div>
        <Settings/>
        <p class="hint">
          "Drag a divider's tab to move it and pin it. "
          "A folder has the color of the drawer that it's in today, "
          "and the hatching is room for growth."
        </p>
        <Cabinets/>
        <Inspector/>
      </div>
    </div>
  </div>
}
