// Stretches along a line, in whole ticks, so that "the same place" is exact.

// A span has the ticks from `from` up to `to`, and is empty unless `from` is the smaller.
pub data Span { from: Int, to: Int }

pub fn Span.between(a: Int, b: Int) -> Span { Span { from: min(a, b), to: max(a, b) } }

pub fn Span.has(self, at: Int) -> Bool { @from <= at < @to }

pub fn Span.is_empty(self) -> Bool { @to <= @from }

pub fn Span.length(self) -> Int { max(0, @to - @from) }

pub fn Span.middle(self) -> Int { @from + (@to - @from) / 2 }

pub fn Span.widened(self, margin: Int) -> Span { Span { from: @from - margin, to: @to + margin } }

pub fn Span.moved(self, distance: Int) -> Span {
  Span { from: @from + distance, to: @to + distance }
}

pub fn Span.reaching(self, at: Int) -> Span { Span { from: min(@from, at), to: max(@to, at) } }

pub fn Span.overlap(self, other: Span) -> Span {
  Span { from: max(@from, other.from), to: min(@to, other.to) }
}

// Spans that only touch end to end don't meet.
pub fn Span.meets(self, other: Span) -> Bool { not @overlap(other).is_empty() }

pub fn Span.contains(self, other: Span) -> Bool { @from <= other.from and other.to <= @to }

// How far `other` sticks out before this span's start and past its end, or 0 where it doesn't.
pub fn Span.overruns_by(self, other: Span) -> (Int, Int) {
  (max(0, @from - other.from), max(0, other.to - @to))
}

// How many of the spans have this tick.
pub spec fn coverage(spans: [Span], at: Int) -> Int { spans.count(span => span.has(at)) }

// What's left once the cuts are taken out. They may overlap, and come in any order.
pub fn Span.without(self, cuts: [Span]) -> List<Span> {
  claim every at: Int {
    coverage(result, at) == if @has(at) and not cuts.any(cut => cut.has(at)) { 1 } else { 0 }
  }

  claim every part in result { @from <= part.from < part.to <= @to }

  var parts: List<Span> = if @is_empty() { [] } else { [self] }
  for cut in cuts { parts = cut_out(parts, cut) }
  parts
}

fn cut_out(parts: [Span], cut: Span) -> List<Span> {
  claim every at: Int {
    coverage(result, at) == if cut.has(at) { 0 } else { coverage(parts, at) }
  }

  var kept = List<Span>()
  for part in parts {
    if part.meets(cut) {
      if part.from < cut.from { kept.push(Span { from: part.from, to: cut.from }) }
      if cut.to < part.to { kept.push(Span { from: cut.to, to: part.to }) }
    } else {
      kept.push(part)
    }
  }

  kept
}

// The same ticks as the fewest spans, in order.
pub fn joined(spans: [Span]) -> List<Span> {
  claim every at: Int {
    result.any(run => run.has(at)) == spans.any(span => span.has(at))
  }

  claim every later in 0..result.size {
    result[later].from < result[later].to
      and every earlier in 0..later { result[earlier].to < result[later].from }
  }

  var runs = List<Span>()
  in_order = spans.sorted_by(it => it.from)
  for index, span in in_order {
    invariant every at: Int {
      runs.any(run => run.has(at)) == in_order[..index].any(it => it.has(at))
    }

    invariant every run in runs {
      every later in in_order[index..] { run.from <= later.from }
    }

    if span.is_empty() { continue }
    if edit runs.last() is some(run) and span.from <= run.to {
      run.to = max(run.to, span.to)
    } else {
      runs.push(span)
    }
  }

  runs
}
