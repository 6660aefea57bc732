// Divides a row of folders into runs that each fit in a drawer. Callers say where they'd like the
// breaks to be, and nothing that they ask for can make a run too long.
import ./archive { Depth }
import ./shelf { Folder }

// The folders from `start` up to, but not including, `end`.
pub data Span { start: Size, end: Size } where start < end

// Whether the spans go from 0 to `size` with no gap and no overlap.
pub spec fn tiles(spans: [Span], size: Int) -> Bool {
  (if spans.is_empty() {
    size == 0
  } else {
    spans[0].start == 0 and spans[spans.size - 1].end == size
  })
    and (every span in spans { span.end <= size })
    and (every at in 1..spans.size { spans[at - 1].end == spans[at].start })
    and every later in 0..spans.size {
      every earlier in 0..later { spans[earlier].end <= spans[later].start }
    }
}

// The spans that a row falls into if it's cut at these positions, which may come in any order.
pub fn spans_between(cuts: [Size], size: Size) -> List<Span> {
  var spans = List<Span>(), start: Size = 0
  for end in cuts.sorted() + [size] {
    if end > start { spans.push(Span { start, end }) }
    start = end
  }

  spans
}

pub fn load(folders: [Folder], span: Span) -> Int {
  folders[span.start..span.end].sum(folder => folder.file.thickness)
}

// A run fits, goes across no break that was asked for, and ends only where it's asked to or has to.
pub spec fn is_packed(span: Span, folders: [Folder], is_wanted: [Bool], depth: Depth) -> Bool {
  span.end <= folders.size == is_wanted.size
    and load(folders, span) <= depth
    and (every at in span.start + 1..span.end { not is_wanted[at] })
    and (span.end == folders.size
      or is_wanted[span.end]
      or load(folders, span) + folders[span.end].file.thickness > depth)
}

// A run begins at each position where `is_wanted` is true, and wherever the next folder won't fit.
pub fn pack(folders: [Folder], is_wanted: [Bool], depth: Depth) -> List<Span> {
  proved require is_wanted.size == folders.size
  proved require every folder in folders { folder.file.thickness <= depth }
  claim tiles(result, folders.size)
  claim every span in result { is_packed(span, folders, is_wanted, depth) }

  var spans = List<Span>(), start: Size = 0
  while start < folders.size {
    span = run_from(start, folders, is_wanted, depth)
    spans.push(span)
    start = span.end
  }

  spans
}

// Divides runs that already fit, at each position where `is_wanted` is true and nowhere else.
pub fn subdivide(folders: [Folder], runs: [Span], is_wanted: [Bool], depth: Depth) -> List<Span> {
  proved require is_wanted.size == folders.size and tiles(runs, folders.size)
  proved require every folder in folders { folder.file.thickness <= depth }
  proved require every run in runs { load(folders, run) <= depth }
  claim tiles(result, folders.size)
  claim every span in result {
    every at in span.start + 1..span.end { not is_wanted[at] and not begins_run(runs, at) }
  }

  claim every span in result {
    span.end == folders.size or is_wanted[span.end] or begins_run(runs, span.end)
  }

  var begins: List<Bool> = is_wanted
  for turn, run in runs {
    invariant every at, is_start in begins {
      is_start == (is_wanted[at] or begins_run(runs[..turn], at))
    }

    begins[run.start] = true
  }

  spans = pack(folders, begins, depth)
  prove every span in spans {
    if span.end < folders.size and not begins[span.end] {
      load(folders, span) + folders[span.end].file.thickness <= depth
    }
  } by {
    next_one_fits(folders, runs, span, depth)
  }

  spans
}

spec fn begins_run(runs: [Span], at: Int) -> Bool {
  any run in runs { run.start == at }
}

// If no run begins between a span's first folder and the one after its last, all are in one run.
proof fn next_one_fits(folders: [Folder], runs: [Span], span: Span, depth: Depth) {
  require tiles(runs, folders.size), span.end < folders.size
  require every run in runs {
    load(folders, run) <= depth and not (span.start < run.start <= span.end)
  }

  claim load(folders, span) + folders[span.end].file.thickness <= depth

  if runs.find_where(run => span.end < run.end) is some(at) {
    run = runs[at]
    prove folders[run.start..run.end]
      == folders[run.start..span.start]
        + folders[span.start..span.end + 1]
        + folders[span.end + 1..run.end]
    prove load(folders, span) + folders[span.end].file.thickness <= load(folders, run)
  }
}

fn run_from(start: Size, folders: [Folder], is_wanted: [Bool], depth: Depth) -> Span {
  proved require start < folders.size == is_wanted.size and folders[start].file.thickness <= depth
  claim result.start == start and is_packed(result, folders, is_wanted, depth)

  var end = start + 1, used: Int = folders[start].file.thickness
  while end < folders.size and not is_wanted[end] and used + folders[end].file.thickness <= depth {
    used += folders[end].file.thickness
    end += 1
  }

  Span { start, end }
}
