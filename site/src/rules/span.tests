fn span(start: Int, end: Int) -> Span { Span { start, end } }

// The claims are put in terms of these, so they couldn't catch a slip in one.
expect span(3, 10).length() == 7
expect [2, 3, 9, 10].map(at => span(3, 10).has(at)) == [false, true, true, false]

expect [span(3, 10), span(2, 10), span(3, 11)].map(it => span(3, 10).covers(it))
  == [true, false, false]

expect span(0, 10).overlap(span(5, 20)) == span(5, 10)
expect span(0, 10).overlap(span(10, 20)) is none

expect gaps(span(0, 100), [span(60, 120), span(10, 30), span(20, 40)])
  == [span(0, 10), span(40, 60)]

expect gaps(span(0, 100), [span(0, 100)]).is_empty()
expect runs(span(0, 10), at => at < 2 or at > 6) == [span(0, 2), span(7, 10)]

test "the gaps are all of the free minutes, as a search of every minute finds" (taken: [(u8, u8)]) {
  obstacles = taken.map(((start, length)) => span(start, Int(start) + length % 30 + 1))
  within = span(20, 220)
  expect gaps(within, obstacles) == runs(within, at => not obstacles.any(other => other.has(at)))
}
