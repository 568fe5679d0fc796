// Stretches of time, and the gaps between them.
import json { Json }
import ./clock { Instant }

// It includes its start and not its end, so spans that only touch don't overlap.
pub data Span { start: Instant, end: Instant } where start <= end
pub Span is Json

pub fn Span.length(self) -> Int { @end - @start }

pub fn Span.has(self, at: Instant) -> Bool { @start <= at < @end }

pub fn Span.covers(self, other: Span) -> Bool { @start <= other.start and other.end <= @end }

pub fn Span.is_clear_of(self, other: Span) -> Bool {
  claim if result {
    every at: Int { not (@has(at) and other.has(at)) }
  }

  spec both_begun = max(@start, other.start)
  claim if not result and @start < @end and other.start < other.end {
    @has(both_begun) and other.has(both_begun)
  }

  @end <= other.start or other.end <= @start
}

pub fn Span.shifted(self, minutes: Int) -> Span {
  Span { start: @start + minutes, end: @end + minutes }
}

// The time that's in both spans, if there is any.
pub fn Span.overlap(self, other: Span) -> Span? {
  (start, end) = (max(@start, other.start), min(@end, other.end))
  if start < end { Span { start, end } } else { none }
}

// The first or last minute of the span, unless `at` is already in it.
pub fn Span.nearest_to(self, at: Instant) -> Instant { max(@start, min(at, @end - 1)) }

// A span of this length inside this one, which starts as near to `start` as it can.
pub fn Span.fit(self, start: Instant, length: Int) -> Span {
  require 0 <= length <= @length()
  claim @covers(result) and result.length() == length

  nearest = start.clamp(@start, @end - length)
  Span { start: nearest, end: nearest + length }
}

// What's left of `within` once the obstacles are cut out of it, in order. The obstacles may be in
// any order, and may overlap.
pub fn gaps(within: Span, obstacles: [Span]) -> List<Span> {
  claim every gap in result { within.covers(gap) }
  claim every gap in result {
    every obstacle in obstacles { gap.is_clear_of(obstacle) }
  }

  claim are_in_order(result)

  // No free time is lost or split.
  claim every free: Span {
    if free.start < free.end and within.covers(free) and obstacles.all(it => free.is_clear_of(it)) {
      any gap in result { gap.covers(free) }
    }
  }

  in_the_way = obstacles.filter(it => not it.is_clear_of(within)).sorted_by(it => it.start)
  var found = List<Span>(), start = within.start
  for done, obstacle in in_the_way {
    // The obstacles are sorted, so none that's still to come can reach back into a gap.
    invariant every gap in found {
      every other in in_the_way { gap.is_clear_of(other) }
    }

    invariant every other in in_the_way[..done] { other.end <= start }

    if start < obstacle.start { found.push(Span { start, end: obstacle.start }) }
    start = max(start, obstacle.end)
  }

  if start < within.end { found.push(Span { start, end: within.end }) }
  found
}

pub spec fn are_in_order(spans: [Span]) -> Bool {
  every later in 0..spans.size {
    every earlier in 0..later { spans[earlier].end <= spans[later].start }
  }
}

// The unbroken runs of minutes in `within` for which `holds` is true.
pub fn runs(within: Span, holds: fn(Instant) -> Bool) -> List<Span> {
  claim every run in result { within.covers(run) and run.start < run.end }
  claim every at in within.start..within.end {
    holds(at) == any run in result { run.start <= at < run.end }
  }

  claim every i in 1..result.size { result[i - 1].end < result[i].start }
  claim result.sum(run => run.end - run.start)
    == range_list(within.start, within.end).count(at => holds(at))

  var found = List<Span>(), start = within.start
  for at in within.start..within.end {
    invariant within.start <= start <= at
    invariant every run in found { within.start <= run.start < run.end < start }
    invariant every done in within.start..at {
      holds(done) == (start <= done or any run in found { run.start <= done < run.end })
    }

    invariant found.sum(run => run.end - run.start) + at - start
      == range_list(within.start, at).count(done => holds(done))

    if holds(at) { continue }
    if start < at { found.push(Span { start, end: at }) }
    start = at + 1
  }

  if start < within.end { found.push(Span { start, end: within.end }) }
  found
}
