// Today's drawers along the top, the new ones along the bottom, and a ribbon for the files that go
// from one to another. A ribbon is as wide as its files are thick.
import ../desk
import ../picking
import ../rules/flows { Flow }

const chart_width = 1000.0

// A full drawer's ribbons take up this much of its place in the row.
const fullest_share = 0.9

type Pointed = old_drawer(Int) | new_drawer(Int)

var pointed: Pointed? = none

live slot_width = chart_width / F64(max(max(desk.old_drawers.size, desk.plan.drawers.size), 1))

// Where a ribbon's edges meet a drawer, whose ribbons are centered on it. One of today's drawers
// may be fuller than it should be, and then its ribbons are squeezed to fit.
fn edges(slot: Int, load: Int, offset: Int, thickness: Int) -> (F64, F64) {
  scale = @slot_width * fullest_share / F64(max(load, desk.plan.depth))
  left = (F64(slot) + 0.5) * @slot_width + (F64(offset) - F64(load) / 2.0) * scale
  (left, left + F64(thickness) * scale)
}

// Pointing at a drawer lights its ribbons. Otherwise a picked file lights its own.
fn is_lit(flow: Flow) -> Bool {
  match @pointed {
    some(:old_drawer(number)) => flow.from == number
    some(:new_drawer(number)) => flow.to == number
    none => {
      picking.Spot { at, divider: none } = picking.spot else return true
      flow.from == desk.moving.journeys[at].from and flow.to == desk.moving.journeys[at].to
    }
  }
}

pub view FlowChart() {
  live streams = flows.flows(desk.moving)

  <figure
    class="chart"
    style.--slot="{@slot_width * 100.0 / chart_width}%"
    on.pointerleave={@pointed = none}
  >
    <span class="side">"Today"</span>
    <div class="slots" id="old-drawers">
      for drawer in desk.old_drawers {
        <div class="slot" on.pointerenter={@pointed = :old_drawer(drawer.number)}>
          <span class="box tinted" style.--hue={desk.hue_of(drawer.number)}>
            <small>{drawer.number}</small>
            <b>
              if drawer.first == drawer.last {
                {drawer.first}
              } else {
                "{drawer.first} – {drawer.last}"
              }
            </b>
          </span>
        </div>
      }
    </div>
    <svg
      viewBox="0 0 {chart_width} 100"
      preserveAspectRatio="none"
      role="img"
      aria-label="Where the files of each of today's drawers go"
    >
      for flow in @streams key (flow.from, flow.to) { <Ribbon flow={flow}/> }
    </svg>
    <span class="side">"After"</span>
    <div class="slots" id="new-drawers">
      for at, drawer in desk.plan.drawers key at {
        <div
          class="slot"
          class.begins-cabinet={at > 0 and at % desk.plan.drawers_per_cabinet == 0}
          on.pointerenter={@pointed = :new_drawer(at + 1)}
        >
          <button
            class="box new"
            aria-label="Show drawer {at + 1}"
            on.click={Window.scroll_to("drawer-{at}")}
          >
            <small>{at + 1}</small>
            <b>{desk.plan.label(drawer)}</b>
          </button>
        </div>
      }
    </div>
  </figure>
}

view Ribbon(flow: Flow) {
  slot = desk.rank_of(flow.from)
  (top, top_right) = edges(slot, desk.old_drawers[slot].load, flow.from_offset, flow.thickness)
  new_load = desk.plan.load(desk.plan.drawers[flow.to - 1])
  (bottom, bottom_right) = edges(flow.to - 1, new_load, flow.to_offset, flow.thickness)

  <path
    class="ribbon tinted"
    class.dimmed={not is_lit(flow)}
    style.--hue={desk.hue_of(flow.from)}
    d="M {top} 0 C {top} 55 {bottom} 45 {bottom} 100 H {bottom_right} C {bottom_right} 45 {top_right} 55 {top_right} 0 Z"
  >
    <title>
      "{flow.files.with_noun("file", "files")} from drawer {flow.from} to drawer {flow.to}"
    </title>
  </path>
}
