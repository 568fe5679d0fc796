import ./fixtures { hard_roster, new_york_and_back_with, on }
import ./roster { ClockChange, Direction }

// The days fill the timeline, each has its own date throughout, and only a take-off for another
// zone splits a date.
fn expect_true_days(trip: Roster) {
  var at = trip.window().start
  for local in local_days(trip) {
    expect local.span.start == at and at < local.span.end
    is_take_off = trip.flights.any(
      flight => flight.departs == at and flight.from.leaving_offset() != flight.to.offset
    )
    expect at == trip.window().start or is_take_off or trip.local_time(at - 1).date != local.date
    for minute in at..local.span.end { expect trip.local_time(minute).date == local.date }
    at = local.span.end
  }

  expect at == trip.window().end
}

test "the timeline's dates are the local ones, for any trip" (seed: u32) {
  expect_true_days(hard_roster(seed))
}

test "so they are if the clocks change at or around midnight" {
  at = on(2, "00:00").instant(-5 * hour) + each(-61, -60, -30, 0, 30, 60, 120)
  expect_true_days(new_york_and_back_with(ClockChange { at, direction: each(Direction.all) }))
}
