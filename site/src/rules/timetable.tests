import ./fixtures { Hop, Zone, hard_roster, new_york_and_back, on, roster_from, with_hard_breaks }

test "a roster comes back from the form as it went in" (home: Zone, first: Hop, others: [Hop]) {
  trip = roster_from(home, first, others)
  expect Timetable.of(trip).roster() == trip
}

test "so does a roster at the limits" (seed: u32) {
  expect Timetable.of(hard_roster(seed)).roster() == hard_roster(seed)
}

test "so do its breaks" (seed: u32) {
  trip = with_hard_breaks(hard_roster(seed), seed)
  expect Timetable.of(trip).roster() == trip
}

// The start of the first flight's break, if it's typed like this and lasts an hour.
fn start_typed_as(hours: Int?, minutes: Int?) -> Int? {
  var form = Timetable.of(new_york_and_back())
  form.add_break(0)
  form.legs[0].breaks[0].start = LengthEntry { hours, minutes }
  form.legs[0].breaks[0].length.hours = 1
  trip = form.roster() catch _ { return none }
  trip.first().breaks[0].start
}

test start_typed_as {
  2, 15              => 135
  2, none            => 120
  none, 90           => 90
  none, none         => none
  2, -15             => none
  -1, 120            => none
  Int.max_value(), 0 => none
  1, Int.max_value() => none
}

test "whatever breaks are typed, the form takes them or names the flight" (
  breaks: List<BreakEntry>,
) {
  var form = Timetable.of(new_york_and_back())
  form.legs[1].breaks = breaks
  trip = form.roster() catch mistake {
    expect mistake.message.starts_with("Flight 2: ")
    return
  }

  expect trip.last().breaks.size == breaks.size
}

test "a flight that's added in place of the last one is a new one, even with the same times" {
  trip = new_york_and_back()
  var form = Timetable.of(trip)
  expect not form.has_changes()
  last = copy form.legs[1]
  form.remove_leg(1)
  form.add_leg()
  form.legs[1] = Leg { ..last, id: form.legs[1].id }
  expect form.roster() == trip and form.has_changes() and form.change_from(trip).kept == [0, none]
}

test "a new offset keeps the times on the ticket, so the flights' lengths change" {
  var form = Timetable.of(new_york_and_back())
  form.legs[0].to.offset = -4 * hour
  expect form.roster().flights.map(flight => flight.air().length()) == [7 * hour, 8 * hour]
}

// New York is at UTC−5 from 13:00 on the 1st, and its take-off is typed as 19:00 on the 2nd.
test "a change of clocks is accepted just if it's inside its stop, and otherwise the stop is named" {
  (direction, last) = each((Direction.forward, on(2, "17:59")), (Direction.back, on(2, "19:59")))
  var form = Timetable.of(new_york_and_back())
  for minutes in on(1, "00:00").instant(0)..on(4, "00:00").instant(0) {
    when = entry(clock.wall_time(minutes, 0))
    form.legs[0].to.clock_change = ChangeEntry { direction, when }
    is_inside = on(1, "13:01").instant(0) <= minutes <= last.instant(0)
    trip = form.roster() catch mistake {
      expect not is_inside and mistake.message.contains("The clocks in New York")
      continue
    }

    expect is_inside and Timetable.of(trip).legs[0].to == form.legs[0].to
    expect trip.last().air().length() == (if direction == :forward { 8 } else { 6 }) * hour
  }
}

test "the clocks can change in the farthest zones too" {
  (zone, direction) = each((840, Direction.forward), (-720, Direction.back))
  var form = Timetable.of(new_york_and_back())
  form.home.offset = zone
  for edit leg in form.legs { leg.to.offset = zone }
  form.legs[0].to.clock_change = ChangeEntry { direction, when: entry(on(2, "02:00")) }
  trip = form.roster()
  expect trip.last().air().length() == (if direction == :forward { 13 } else { 11 }) * hour
  expect trip.last().leaves() == on(2, "19:00")
}

test "whatever is typed, the form gives a roster or says what's wrong" (
  home: Stop,
  legs: List<Leg>,
) {
  form = Timetable { opened_on: new_york_and_back(), home, legs }
  _ = form.roster() catch mistake {
    expect mistake.message.ends_with(".")
    return
  }
}
