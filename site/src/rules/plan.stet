// The plan says which drawer each file goes in, which divider it's behind, and what the labels say.
// Its claims are the page's rules, and only `Plan.new` can make one.
import ./archive { Archive, Depth, DrawerCount, Kind, files_behind }
import ./keys { Order, precedes, ranks_of }
import ./labels { Label, is_label_of, label_for }
import ./packing { Span, load, pack, subdivide, tiles }
import ./shelf { Folder, follows_tables, is_in_order, shelve }
import ./shortening

// A cabinet, a drawer, or the section of a drawer that's behind a divider.
pub data Run { span: Span, label: Label }

pub type Plan {
  pub readonly folders: List<Folder>,
  pub readonly drawers: List<Run>,
  pub readonly sections: List<Run>,
  pub readonly depth: Depth,
  pub readonly drawers_per_cabinet: DrawerCount,
  pub readonly new_order: Order,
  pub readonly old_order: Order,
}
  claim is_in_order(@folders)
  claim divides(@folders, @drawers) and divides(@folders, @sections)
  // No drawer holds more than it has room for.
  claim every drawer in @drawers {
    @folders[drawer.span.start..drawer.span.end].sum(folder => folder.file.thickness) <= @depth
  }
  // A section never runs on from one drawer into the next.
  claim every drawer in @drawers {
    every section in @sections {
      not (section.span.start < drawer.span.start < section.span.end)
    }
  }

// Whether the runs take up all of the folders, one after another, and each is truly labeled.
spec fn divides(folders: [Folder], runs: [Run]) -> Bool {
  tiles(runs.map(run => run.span), folders.size) and every run in runs {
    is_label_of(run.label, folders, run.span.start, run.span.end)
  }
}

pub fn Plan.new(archive: Archive) -> Plan {
  // Every file is there once, with its own title and thickness.
  claim is_permutation(result.folders.map(folder => folder.file), archive.files)
  claim result.depth == archive.depth
  claim result.drawers_per_cabinet == archive.filling.drawers_per_cabinet

  // The keys, and the words on the labels, come from this archive's own tables.
  claim every folder in result.folders { follows_tables(folder, archive) }
  claim identical(result.new_order, Order(archive.new_alphabet))
  claim identical(result.old_order, Order(archive.old_alphabet))

  // A file that has a drawer's divider in front of it is first in its drawer.
  claim every drawer in result.drawers {
    every at in drawer.span.start + 1..drawer.span.end {
      not is_divided(archive, result.folders[at], :drawer)
    }
  }

  // A drawer ends only at such a divider, or where the next file won't fit.
  claim every drawer in result.drawers {
    if result.folders.get(drawer.span.end) is some(next) {
      is_divided(archive, next, :drawer)
        or result.load(drawer) + next.file.thickness > archive.depth
    }
  }

  // A file that has a card in front of it, pinned or not, is first in its section.
  claim every section in result.sections {
    every at in section.span.start + 1..section.span.end {
      not is_divided(archive, result.folders[at], :card)
    }
  }

  // A section ends only at a card, or with its drawer.
  claim every section in result.sections {
    if result.folders.get(section.span.end) is some(next) {
      is_divided(archive, next, :card)
        or any drawer in result.drawers { drawer.span.start == section.span.end }
    }
  }

  folders = shelve(archive)
  drawers = pack(folders, has_divider(archive, folders, :drawer), archive.depth)
  sections = subdivide(folders, drawers, has_divider(archive, folders, :card), archive.depth)
  Plan {
    drawers: labeled(folders, drawers),
    sections: labeled(folders, sections),
    folders,
    depth: archive.depth,
    drawers_per_cabinet: archive.filling.drawers_per_cabinet,
    new_order: Order(archive.new_alphabet),
    old_order: Order(archive.old_alphabet),
  }
}

// No file stands behind one whose new title comes later. This is the order that a clerk sees, and
// it's worded without the keys, as a check on them.
pub proof fn new_titles_ascend(plan: Plan, earlier: Size, later: Size) {
  require earlier < later < plan.folders.size

  spec a = plan.folders[earlier]
  spec b = plan.folders[later]
  claim not precedes(ranks_of(b.symbols), ranks_of(a.symbols))
}

spec fn is_divided(archive: Archive, folder: Folder, kind: Kind) -> Bool {
  any divider in archive.dividers { divider.kind == kind and divider.before == folder.file.id }
}

fn has_divider(archive: Archive, folders: [Folder], kind: Kind) -> List<Bool> {
  claim result.size == folders.size
  claim every at, folder in folders { result[at] == is_divided(archive, folder, kind) }

  ids = files_behind(archive.dividers, kind)
  folders.map(folder => ids.has(folder.file.id))
}

fn labeled(folders: [Folder], spans: [Span]) -> List<Run> {
  proved require is_in_order(folders) and tiles(spans, folders.size)
  claim result.map(run => run.span) == spans and divides(folders, result)

  var runs = List<Run>()
  for span in spans {
    runs.push(Run { span, label: label_for(folders, span.start, span.end) })
  }

  runs
}

// Finds the run that has the folder at this position.
fn run_with(runs: [Run], position: Size) -> Size {
  proved require any size: Size { position < size and tiles(runs.map(run => run.span), size) }
  claim result < runs.size and runs[result].span.start <= position < runs[result].span.end

  var low: Size = 0, high = runs.size - 1
  while low < high {
    middle = (low + high) / 2
    if position < runs[middle].span.end { high = middle } else { low = middle + 1 }
  }

  low
}

// Drawers are counted from 0 here, straight through the cabinets.
pub fn Plan.drawer_of(self, position: Size) -> Size {
  require position < @folders.size
  claim result < @drawers.size

  // A file is in this drawer and in no other.
  claim every at, drawer in @drawers {
    (drawer.span.start <= position < drawer.span.end) == (at == result)
  }

  // This drawer's label covers the file, and no other drawer's does.
  claim every at, drawer in @drawers {
    drawer.label.covers(@folders[position].key.ranks) == (at == result)
  }

  prove every drawer in @drawers {
    drawer.label.covers(@folders[position].key.ranks)
      == (drawer.span.start <= position < drawer.span.end)
  } by {
    labels.covers_its_own(drawer.label, @folders, drawer.span.start, drawer.span.end, position)
  }

  run_with(@drawers, position)
}

spec fn is_inside(inner: Span, outer: Span) -> Bool {
  outer.start <= inner.start and inner.end <= outer.end
}

pub fn Plan.section_of(self, position: Size) -> Size {
  require position < @folders.size
  claim result < @sections.size
  claim @sections[result].span.start <= position < @sections[result].span.end

  // The divider that the index names for a file is in the drawer that it names.
  claim is_inside(@sections[result].span, @drawers[@drawer_of(position)].span)

  // The tabs up to this one come no later than the file, and all the rest come after it.
  claim every at, section in @sections {
    precedes(@folders[position].key.ranks, section.label.from) == (at > result)
  }

  prove every section in @sections {
    precedes(@folders[position].key.ranks, section.label.from) == (position < section.span.start)
  } by {
    labels.from_divides(section.label, @folders, section.span.start, section.span.end, position)
  }

  run_with(@sections, position)
}

// No title, whether it's on file or not, is covered by the labels of two drawers.
pub proof fn labels_never_overlap(plan: Plan, earlier: Size, later: Size, key: [Int]) {
  require earlier < later < plan.drawers.size
  claim not (plan.drawers[earlier].label.covers(key) and plan.drawers[later].label.covers(key))

  (a, b) = (plan.drawers[earlier], plan.drawers[later])
  labels.never_overlap(
    plan.folders, a.label, a.span.start, a.span.end, b.label, b.span.start, b.span.end, key,
  )
}

pub fn Plan.load(self, run: Run) -> Int { load(@folders, run.span) }

pub fn Plan.cabinet_count(self) -> Int { @drawers.size.ceil_div(@drawers_per_cabinet) }

pub fn Plan.cabinet_of(self, drawer: Int) -> Int {
  claim if 0 <= drawer < @drawers.size { 0 <= result < @cabinet_count() }

  drawer / @drawers_per_cabinet
}

// The drawers of a cabinet that have files in them.
pub fn Plan.drawers_in(self, cabinet: Size) -> Span {
  claim result.end <= @drawers.size and result.end - result.start <= @drawers_per_cabinet
  claim every at in 0..@drawers.size {
    (result.start <= at < result.end) == (@cabinet_of(at) == cabinet)
  }

  start = cabinet * @drawers_per_cabinet
  Span { start, end: min(start + @drawers_per_cabinet, @drawers.size) }
}

// All of a cabinet's files, as one run.
fn Plan.cabinet(self, cabinet: Size) -> Run {
  claim is_label_of(result.label, @folders, result.span.start, result.span.end)

  // Its label covers the files in its own drawers, and no others.
  claim every position, folder in @folders {
    result.label.covers(folder.key.ranks) == (@cabinet_of(@drawer_of(position)) == cabinet)
  }

  drawers = @drawers_in(cabinet)
  (first, last) = (@drawers[drawers.start], @drawers[drawers.end - 1])
  span = Span { start: first.span.start, end: last.span.end }
  label = Label { from: first.label.from, to: last.label.to }
  prove every position, folder in @folders {
    label.covers(folder.key.ranks) == (span.start <= position < span.end)
  } by {
    labels.covers_its_own(label, @folders, span.start, span.end, position)
  }

  Run { span, label }
}

pub proof fn cabinet_labels_never_overlap(plan: Plan, earlier: Size, later: Size, key: [Int]) {
  require earlier < later < plan.cabinet_count()
  claim not (plan.cabinet(earlier).label.covers(key) and plan.cabinet(later).label.covers(key))

  (a, b) = (plan.cabinet(earlier), plan.cabinet(later))
  labels.never_overlap(
    plan.folders, a.label, a.span.start, a.span.end, b.label, b.span.start, b.span.end, key,
  )
}

pub fn Plan.sections_in(self, drawer: Run) -> Span {
  claim if @drawers.has(drawer) {
    every at, section in @sections {
      is_inside(section.span, drawer.span) == (result.start <= at < result.end)
    }
  }

  Span { start: @section_of(drawer.span.start), end: @section_of(drawer.span.end - 1) + 1 }
}

fn Plan.wording(self, position: Size, length: Size, left_out: Size = 0) -> Text {
  labels.wording(@folders[position], length, @new_order, @old_order, left_out: left_out)
}

// What's written on the tab of the divider that a run begins with.
pub fn Plan.tab(self, run: Run) -> Text { @wording(run.span.start, run.label.from.size) }

// The tab of the divider that a folder is behind.
pub fn Plan.tab_before(self, position: Size) -> Text { @tab(@sections[@section_of(position)]) }

pub fn Plan.label(self, run: Run) -> Text {
  ending = @wording(run.span.end - 1, run.label.to.size, left_out: shortening.left_out(run.label))
  if run.label.from == run.label.to { ending } else { "{@tab(run)} – {ending}" }
}

pub fn Plan.cabinet_label(self, cabinet: Size) -> Text { @label(@cabinet(cabinet)) }

// The divider that's seen in front of a folder, if there is one.
pub fn Plan.divider_at(self, position: Size) -> Kind? {
  if @drawers[@drawer_of(position)].span.start == position { return :drawer }
  if @sections[@section_of(position)].span.start == position { :card } else { none }
}

// A drawer's full address. `drawer` is counted from 0.
pub fn Plan.address(self, drawer: Int) -> Text {
  "cabinet {@cabinet_of(drawer) + 1}, drawer {drawer + 1}"
}
