// A press on a grid scrolls the page to show more of its table, and the grid to show the whole of
// the cell. That would slide another row under the rest of the press, or under the second half of a
// double one. So this puts both back, before the press goes on and before they're painted.
import browser
import fields
import extra/data_table/grid

pub view Steady<T: fields.Fields + Owned + Copy>(cursor: grid.cursor<T>, children: view()) {
  action hold_still() {
    restart if running

    boxes = document.query_selector_all("html, .data-grid")
    scrolled = boxes.map(box => (box, box.scroll_left, box.scroll_top))
    await next_draw()
    for (box, left, top) in scrolled { box.scroll_to(left, top) }
  }

  // A finger's mousedown comes after its pointerup, which the grid waits for to end a drag. It
  // would take the next touch for more of that drag.
  <div role="presentation" on.mousedown={hold_still()} on.mouseup={cursor.end_drag()}>
    children()
  </div>
}
