// Stretches of time, and the gaps that they leave.

// No two moments are further apart than this. The prelude's `forever` is only 32 years.
pub const eternity = Duration.from_seconds(Int.max_value())

// This is after every moment that a scenario can name.
pub const end_of_time = Moment.epoch() + eternity

// A span includes its start and not its end, so two that touch don't overlap.
pub data Span { start: Moment, end: Moment } where start < end

// Returns none if there's no time from `start` to `end`.
pub fn Span.between(start: Moment, end: Moment) -> Span? {
  if start < end { Span { start, end } } else { none }
}

pub fn Span.length(self) -> Duration { @end - @start }

pub fn Span.contains(self, inner: Span) -> Bool { @start <= inner.start and inner.end <= @end }

pub fn Span.overlap(self, other: Span) -> Span? {
  Span.between(max(@start, other.start), min(@end, other.end))
}

// How far apart the spans are, which is negative if they overlap.
pub fn Span.distance(self, other: Span) -> Duration { max(@start - other.end, other.start - @end) }

pub spec fn Span.has(self, moment: Moment) -> Bool { @start <= moment < @end }

pub spec fn is_in_any(spans: [Span], moment: Moment) -> Bool {
  any span in spans { span.has(moment) }
}

pub spec fn have_same_moments(a: [Span], b: [Span]) -> Bool {
  every moment: Moment { is_in_any(a, moment) == is_in_any(b, moment) }
}

// Joins the spans that overlap or touch.
pub fn merged(spans: [Span]) -> List<Span> {
  claim have_same_moments(result, spans)

  in_order = spans.sorted_by(span => span.start)
  var joined = List<Span>(), open = in_order.first() else return []
  for at, span in in_order {
    invariant every later in in_order[at..] { open.start <= later.start }
    invariant every moment: Moment {
      (is_in_any(joined, moment) or open.has(moment)) == is_in_any(in_order[..max(at, 1)], moment)
    }

    if span.start > open.end {
      joined.push(replace(edit open, span))
    } else {
      open.end = max(open.end, span.end)
    }
  }

  joined + [open]
}

// Returns the parts of `period` that none of `covers` has. Those may overlap, in any order.
pub fn gaps(period: Span, covers: [Span]) -> List<Span> {
  claim every moment: Moment {
    is_in_any(result, moment) == (period.has(moment) and not is_in_any(covers, moment))
  }

  // The gaps are in order, and none is reported in two pieces.
  claim every i in 1..result.size { result[i - 1].end < result[i].start }

  in_order = covers.sorted_by(cover => cover.start)
  var found = List<Span>(), reached = period.start
  for at, cover in in_order {
    invariant period.start <= reached
    invariant every done in in_order[..at] { done.end <= reached }
    invariant every gap in found { gap.end < reached }
    invariant every moment: Moment {
      is_in_any(found, moment)
        == (period.has(moment) and moment < reached and not is_in_any(in_order, moment))
    }

    if Span.between(reached, min(cover.start, period.end)) is some(gap) { found.push(gap) }
    reached = max(reached, cover.end)
  }

  if Span.between(reached, period.end) is some(gap) { found.push(gap) }
  found
}

// How much of the spans' time has gone by at `moment`.
pub fn time_before(spans: [Span], moment: Moment) -> Duration {
  claim result == elapsed(spans, moment)

  var total = 0s
  for span in spans { total += max(min(moment, span.end) - span.start, 0s) }

  total
}

pub spec fn elapsed(spans: [Span], moment: Moment) -> Duration {
  claim result >= 0s

  last = spans.last() else return 0s
  elapsed(spans[..spans.size - 1], moment) + (moment - last.start).clamp(0s, last.length())
}

pub proof fn elapsed_grows(spans: [Span], earlier: Moment, later: Moment) {
  claim if earlier <= later { elapsed(spans, earlier) <= elapsed(spans, later) }

  if spans.size > 0 { elapsed_grows(spans[..spans.size - 1], earlier, later) }
}
