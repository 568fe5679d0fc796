import ./fixtures { Hop, Zone, hard_roster, london, roster_from, tokyo, with_hard_breaks }

test "every choice has the same hours off, on the same date" (
  home: Zone,
  first: Hop,
  others: [Hop],
) {
  trip = roster_from(home, first, others)
  expect choices(trip).size == 12 and choices(trip).has(trip)
  for choice in choices(trip) {
    expect choice.first().leaves().date == trip.first().leaves().date
    expect choice.layovers().map(it => it.span.length())
      == trip.layovers().map(it => it.span.length())
  }
}

// Each stop's change of clocks, and how long after the landing it comes.
fn changes(trip: Roster) -> List<(roster.Direction, Int)?> {
  trip.flights.map(
    flight => flight.to.clock_change.map(change => (change.direction, change.at - flight.arrives))
  )
}

test "every choice has the same changes of clocks, as long after the same landings" (seed: u32) {
  trip = hard_roster(seed)
  for choice in choices(trip) { expect changes(choice) == changes(trip) }
}

test "every choice has the same breaks, as long after the same take-offs" (seed: u32) {
  trip = with_hard_breaks(hard_roster(seed), seed)
  for choice in choices(trip) {
    expect choice.flights.map(it => it.breaks) == trip.flights.map(it => it.breaks)
  }
}

// The hours at which a one-hour flight from Tokyo is offered. There, a day by UTC begins at 09:00.
fn hours_offered(departs: Int) -> List<Int> {
  trip = Roster([Flight { from: tokyo, to: london, departs, arrives: departs + hour }])
  choices(trip).map(choice => choice.first().leaves().minute / hour)
}

test "no choice leaves the years that a flight can be in" {
  expect hours_offered(earliest_instant + 4 * hour) == [9, 11, 13, 15, 17, 19, 21, 23]
  expect hours_offered(latest_instant - 5 * hour) == [0, 2, 4, 6, 8]
}
