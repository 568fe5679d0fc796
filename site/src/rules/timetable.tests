import ./fixtures { Hop, Zone, hard_roster, new_york_and_back, roster_from }

test "a roster comes back from the form as it went in" (home: Zone, first: Hop, others: [Hop]) {
  trip = roster_from(home, first, others)
  expect Timetable.of(trip).roster() == trip
}

test "so does a roster at the limits" (seed: u32) {
  expect Timetable.of(hard_roster(seed)).roster() == hard_roster(seed)
}

test "a new offset keeps the times on the ticket, so the flights' lengths change" {
  var form = Timetable.of(new_york_and_back())
  form.legs[0].to.offset = -4 * hour
  expect form.roster().flights.map(flight => flight.air().length()) == [7 * hour, 8 * hour]
}

test "whatever is typed, the form gives a roster or says what's wrong" (
  home: Stop,
  legs: List<Leg>,
) {
  _ = Timetable { home, legs }.roster() catch mistake {
    expect mistake.message.ends_with(".")
    return
  }
}
