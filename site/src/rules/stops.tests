import ./clock { hour }
import ./fixtures { between, new_york_and_back, utc }
import ./roster { Flight }

// What's left of a nap in New York if the flight out, or both flights, are later.
fn nap_after(nap: Span, out_later: Int, back_later: Int) -> List<Span> {
  before = new_york_and_back()
  after = Roster([later(before.first(), out_later), later(before.last(), back_later)])
  shown = Plan(before, [Clip { kind: :nap, span: nap }])
  FlightChange { before, after, kept: [0, 1] }.carry(shown).sleeps()
}

fn later(flight: Flight, minutes: Int) -> Flight {
  Flight { ..flight, departs: flight.departs + minutes, arrives: flight.arrives + minutes }
}

test "a landing that moves by just half a day counts as the later day" {
  nap = between(utc(2, "08:00"), utc(2, "09:00"))
  expect nap_after(nap, 12 * hour - 1, day) == [nap]
  expect nap_after(nap, 12 * hour, day) == [nap.shifted(day)]
  expect nap_after(nap, -12 * hour, 0) == [nap]
  expect nap_after(nap, -12 * hour - 1, 0) == [nap.shifted(-day)]
}

test "a trip that's moved months earlier takes its clips along" {
  nap = between(utc(2, "08:00"), utc(2, "09:00"))
  expect nap_after(nap, -101 * day, -101 * day) == [nap.shifted(-101 * day)]
}

// The pick-up is at 22:15.
test "a clip is kept with 15 minutes left, and dropped with 14" {
  nap = between(utc(2, "21:00"), utc(2, "22:00"))
  expect nap_after(nap, 0, -60) == [between(utc(2, "21:00"), utc(2, "21:15"))]
  expect nap_after(nap, 0, -61).is_empty()
}

test "a long sleep keeps the part at its own stop, though more of it would fit at the next" {
  sleep = between(utc(1, "20:00"), utc(2, "22:00"))
  expect nap_after(sleep, 0, -day) == [between(utc(1, "20:00"), utc(1, "22:15"))]
}

expect are_distinct_indexes([1, none, 0, none], 2)
expect not are_distinct_indexes([1, none, 1], 2)
expect not are_distinct_indexes([2], 2) and not are_distinct_indexes([-1], 2)
