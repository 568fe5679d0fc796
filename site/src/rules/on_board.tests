// Each break is a start and a length.
fn on_thirteen_hours(times: [(Int, Int)]) -> BreakProblem? {
  problem_with(times.map(((start, length)) => Break { start, length, berth: :bunk }), 13 * hour)
}

test on_thirteen_hours {
  []                              => none
  [(30, 30)]                      => none
  [(330, 390)]                    => none
  [(240, 210), (60, 180)]         => none
  [(60, 29)]                      => :too_short
  [(29, 60)]                      => :too_early
  [(421, 300)]                    => :too_late
  [(60, 180), (239, 60)]          => :overlapping
  [(120, 30), (60, 180)]          => :overlapping
  [(60, 180), (240, 211)]         => :over_half
  [(60, 30), (90, 30), (120, 30)] => :too_many
}

test "half of an odd number of minutes isn't rounded up" {
  expect problem_with([Break { start: 30, length: 300, berth: :seat }], 601) is none
  expect problem_with([Break { start: 30, length: 301, berth: :seat }], 601) == :over_half
}

test "the shortest flight that can have a break takes two hours" {
  shortest = Break { start: 30, length: 30, berth: :seat }
  expect problem_with([shortest], 120) is none and problem_with([shortest], 119) == :too_late
}
