import ./helpers { Second, SmallSpan, at, span }

test "with no cover, the whole period is one gap" { expect gaps(span(0, 9), []) == [span(0, 9)] }

test "covers that touch leave no gap" { expect gaps(span(0, 9), [span(4, 9), span(0, 4)]) == [] }

test "covers may be unsorted, nested or outside the period" {
  covers = [span(50, 60), span(14, 15), span(0, 11), span(13, 17)]
  expect gaps(span(10, 20), covers) == [span(11, 13), span(17, 20)]
}

test "spans that overlap or touch are merged" {
  expect merged([span(9, 10), span(4, 8), span(0, 4), span(1, 2)]) == [span(0, 8), span(9, 10)]
}

test "two spans overlap in the seconds that both have" (a: SmallSpan, b: SmallSpan) {
  common = a.span().overlap(b.span())
  for start in 0..90 {
    second = span(start, start + 1)
    expect (common is some(both) and both.contains(second))
      == (a.span().contains(second) and b.span().contains(second))
  }
}

test "the gaps before a moment add up to the seconds that have no cover" (
  covers: List<SmallSpan>,
  end: Second,
) {
  seconds = List.filled_by(end, start => span(start, start + 1))
  uncovered = seconds.count(second => not covers.any(cover => cover.span().contains(second)))
  expect time_before(gaps(span(0, 90), covers.map(cover => cover.span())), at(end))
    == 1s * uncovered
}
