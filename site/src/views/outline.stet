// The plan as a tree of cabinets, drawers, dividers and files.
import extra/tree_view { Item }
import extra/viewers/trees
import ../desk
import ../picking { Spot }
import ../rules/packing { Span }
import ../rules/plan

// An item's id is its level and a number, as in "drawer 3". A divider or a file has its position.
fn cabinet_item(cabinet: Size) -> Item {
  drawers = desk.plan.drawers_in(cabinet)
  Item {
    id: "cabinet {cabinet}",
    label: "Cabinet {cabinet + 1}",
    detail: desk.plan.cabinet_label(cabinet),
    children: List.filled_by(drawers.end - drawers.start, n => drawer_item(drawers.start + n)),
    starts_open: true,
  }
}

fn drawer_item(at: Size) -> Item {
  drawer = desk.plan.drawers[at]
  sections = desk.plan.sections_in(drawer)
  Item {
    id: "drawer {at}",
    label: "Drawer {at + 1}",
    detail: desk.plan.label(drawer),
    children: desk.plan.sections[sections.start..sections.end].map(divider_item),
  }
}

fn divider_item(section: plan.Run) -> Item {
  Span { start, end } = section.span
  Item {
    id: "divider {start}",
    label: desk.plan.tab(section),
    detail: (end - start).with_noun("file", "files"),
    children: List.filled_by(end - start, n => file_item(start + n)),
  }
}

fn file_item(at: Size) -> Item {
  folder = desk.plan.folders[at]
  Item { id: "file {at}", label: folder.new_title, detail: folder.file.title }
}

fn choose(id: Str, tree_id: Str) {
  (level, some(digits)) = id.cut(' ') else panic("an id has two words")
  at = Size(digits.to_int() else panic("an id ends with a number"))
  match level {
    "file" => picking.go_to(Spot { at }, tree_id)
    "divider" => picking.go_to(Spot { at, divider: desk.plan.divider_at(at) }, tree_id)
    else => {
      picking.clear()
      Window.scroll_into_view("{level}-{at}")
    }
  }
}

// The tree scrolls the page to its selected row. Where it's above the drawers and not beside them,
// that would carry the clerk away from what she had just picked, so there it selects nothing.
const beside_the_drawers = "(width >= 60rem)"

fn id_of(spot: Spot) -> Text {
  if spot.divider is none { "file {spot.at}" } else { "divider {spot.at}" }
}

pub view Outline() {
  var is_beside = Window.matches_media(beside_the_drawers)

  live items = List.filled_by(desk.plan.cabinet_count(), cabinet => cabinet_item(cabinet))
  live selected = if @is_beside { picking.spot.map(id_of) } else { none }
  live content = trees.from_items(@items)
  live tree = tree_view.tree(
    @content,
    selected: @selected,
    selects_branches: true,
    on.select: choose(value, @tree.id),
  )

  // The bar's buttons may have moved the row that the clerk came from, or selected another.
  task return_to_the_row {
    restart on picking.returned_to

    (id, spot) = picking.returned_to else return
    if id == @tree.id and trees.find(@tree.shown, id_of(spot)) is some(row) { @tree.go_to(row) }
  }

  task follow_the_window {
    loop {
      await Window.wait_for(["resize"])
      @is_beside = Window.matches_media(beside_the_drawers)
    }
  }

  <tree_view.Rows class="outline" tree={@tree} label="Cabinets, drawers and dividers"/>
}
