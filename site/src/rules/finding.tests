import ./edits { Edited }
import ./examples { Sketch, archive_of, sketched }
import ./presets { Preset }
import ./refilling

// The labels are "B – E" and "M – Ş".
fn drawer_of(title: Title) -> Size? {
  made = archive_of(["Бейнеу 50", "Есіл 50", "Мақат 50", "Шу 50"])
  place_for(made, Plan(made), title)?.drawer
}

expect drawer_of("Ертіс") == 0
expect drawer_of("Maqta") == 1

// These come before the first label, between the two, and after the last.
expect drawer_of("Абай") == 0
expect drawer_of("Кеген") == 0
expect drawer_of("Зайсан") == 1

test "a title is sent to a drawer in which it keeps the whole archive in order" (
  sketches: List<Sketch>,
  preset: Preset,
  newcomer: Sketch,
) {
  var made = sketched(sketches, preset, 20)
  refilling.refill(edit made)
  plan = Plan(made)
  title = (sketched([newcomer], preset, 0).files.first() else return).title
  place = place_for(made, plan, title) else return
  span = plan.drawers[place.drawer].span
  key = shelf.folder_to_come(made, title).key
  expect span.start <= plan.folders.count(folder => folder.key.ranks < key.ranks) <= span.end
}

test "a search gives the first matches, up to its limit" {
  expect search(Plan(archive_of(["Абай 1", "Есіл 1", "Елтай 1", "Ертіс 1"])), "е", 2) == [1, 2]
}

test "each file is found by either title, as it's written or as a label would have it" (
  edited: Edited,
) {
  plan = Plan(edited.archive())
  for at, folder in plan.folders {
    (old_title, new_title) = (Text(folder.file.title), copy folder.new_title)
    (old_words, new_words) = (plan.old_order.plain(old_title), plan.new_order.plain(new_title))
    for text in [old_title, new_title, old_words, new_words] {
      // Only the files that are filed under this very title may come before it.
      equals = plan.folders.count(other => {
        plan.old_order.ranks(other.file.title) == plan.old_order.ranks(text)
          or plan.new_order.ranks(other.new_title) == plan.new_order.ranks(text)
      })

      found = search(plan, text, Size(equals))
      expect found.has(at) and Set.of(found).size == found.size
    }
  }
}
