// A press on a grid gives its whole table the focus, and the browser then scrolls the page to show
// more of it. That would slide another row under the second half of a double click, so this puts
// the page back before it's painted.
import browser

pub view Steady(children: view()) {
  // How far the page was scrolled when a press began, for as long as that press lasts.
  var scrolled: (F64, F64)? = none

  <div
    role="presentation"
    on.pointerdown={@scrolled = (window.scroll_x, window.scroll_y)}
    on.focusin={if @scrolled is some((x, y)) { window.scroll_to(x, y) }}
    on.pointerup={@scrolled = none}
    on.pointerleave={@scrolled = none}
  >
    children()
  </div>
}
