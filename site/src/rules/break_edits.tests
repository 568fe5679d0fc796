import ./fixtures { hard_roster, london, tokyo, utc, with_hard_breaks }

// A flight of 13 hours. Each break is a start and a length.
fn flight_with(times: [(Int, Int)]) -> Flight {
  flight = Flight { from: london, to: tokyo, departs: utc(1, "00:00"), arrives: utc(1, "13:00") }
  flight.with_breaks(times.map(((start, length)) => Break { start, length, berth: :bunk }))
}

test "a move stops half an hour after take-off, and an hour before landing" {
  expect move(flight_with([(120, 300)]), 0, utc(1, "00:00") - 900) == flight_with([(30, 300)])
  expect move(flight_with([(120, 300)]), 0, utc(3, "00:00")) == flight_with([(420, 300)])
}

test "a move stops at the other break, and passes it once the far side is nearer" {
  flight = flight_with([(60, 120), (300, 180)])
  expect move(flight, 0, utc(1, "05:00")) == flight_with([(180, 120), (300, 180)])
  expect move(flight, 0, utc(1, "06:00")) == flight_with([(480, 120), (300, 180)])

  // There's no room for the second before the first.
  expect move(flight, 1, utc(1, "00:30")) == flight_with([(60, 120), (180, 180)])
}

test "a trim stops at the other break, at half of the flight, and at the shortest break" {
  flight = flight_with([(60, 120), (240, 180)])
  expect trim(flight, 0, :end, utc(1, "12:00")) == flight_with([(60, 180), (240, 180)])
  expect trim(flight, 1, :end, utc(1, "12:00")) == flight_with([(60, 120), (240, 270)])
  expect trim(flight, 1, :start, utc(1, "12:00")) == flight_with([(60, 120), (390, 30)])
}

test "no edit of any break panics, or leaves the limits" (seed: u32, minutes: i16) {
  for flight in with_hard_breaks(hard_roster(seed), seed).flights {
    for index in 0..flight.breaks.size {
      to = flight.departs + Int(minutes) % 1600
      for edited in [
        move(flight, index, to),
        trim(flight, index, :start, to),
        trim(flight, index, :end, to),
      ] {
        expect flight.with_breaks(edited.breaks) == edited
      }
    }
  }
}
