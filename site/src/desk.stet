// The archive, which is saved in the browser, and all that follows from it.
import storage
import ./rules/moving { Moving }
import ./rules/plan { Plan }
import ./rules/sample

live store = storage.slot("archive", sample.ministry())

pub live archive = @store.value
pub live plan = Plan(@archive)
pub live moving = Moving(@plan)

// The numbers of the drawers that have files in them today, in order.
pub live drawers_today = Set.of(@moving.journeys.map(journey => journey.from)).keys().sorted()

// Today's drawers make a rainbow, so the new ones show at a glance how far they've been mixed.
pub fn hue_of(drawer_today: Int) -> Int {
  rank = @drawers_today.partition_point(drawer => drawer < drawer_today)
  20 + 320 * rank / max(@drawers_today.size, 1)
}
