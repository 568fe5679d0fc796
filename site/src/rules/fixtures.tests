// Places, times and rosters for the tests of the rules.
import random
import time
import ./clock { Instant, WallTime, hour }
import ./on_board { Berth, Break }
import ./plan { Clip, Kind }
import ./roster { ClockChange, Direction, Flight, Place, Roster }
import ./span { Span }

pub const london = Place { name: "London", offset: 0, ride: 60 }
pub const new_york = Place { name: "New York", offset: -5 * hour, ride: 45 }
pub const tokyo = Place { name: "Tokyo", offset: 9 * hour, ride: 60 }

// A time on the given day of February 2027, as in `on(1, "09:30")`.
pub fn on(day_of_month: Int, clock_time: Str) -> WallTime {
  date = time.Date.of(2027, 2, day_of_month) else panic("not a date")
  reading = time.TimeOfDay.parse(clock_time) else panic("not a time")
  WallTime { date: date.day_number(), minute: reading.hour * hour + reading.minute }
}

pub fn utc(day_of_month: Int, clock_time: Str) -> Instant {
  on(day_of_month, clock_time).instant(0)
}

pub fn between(start: Instant, end: Instant) -> Span { Span { start, end } }

// In UTC, its duties run from 09:00 to 18:30 on the 1st, and from 23:00 on the 2nd to 07:30.
pub fn new_york_and_back() -> Roster {
  Roster([
    Flight.from_ticket(london, new_york, on(1, "10:00"), on(1, "13:00")),
    Flight.from_ticket(new_york, london, on(2, "19:00"), on(3, "07:00")),
  ])
}

// London to New York and back, in the same minutes whether or not the clocks there change.
pub fn new_york_and_back_with(change: ClockChange) -> Roster {
  [out, back] = new_york_and_back().flights else panic("there should be two flights")
  stop = Place { ..new_york, clock_change: change }
  Roster([Flight { ..out, to: stop }, Flight { ..back, from: stop }])
}

// No trip has much more time off than this one.
pub fn two_weeks_in_new_york() -> Roster {
  Roster([
    Flight { from: london, to: new_york, departs: utc(1, "10:00"), arrives: utc(1, "18:00") },
    Flight { from: new_york, to: london, departs: utc(15, "03:00"), arrives: utc(15, "10:00") },
  ])
}

// Twelve flights round six zones. Each takes off so many minutes after the first, and lasts so
// many.
pub fn twelve_flights(take_off: fn(Int) -> Int, length: fn(Int) -> Int) -> Roster {
  offsets = [0, -300, 240, 540, 60, -480]
  places = offsets.map(offset => Place { name: "Port {offset / 60}", offset, ride: 60 })
  Roster(List.filled_by(roster.max_flights, i => {
    departs = utc(1, "10:00") + take_off(i)
    Flight { from: places[i % 6], to: places[(i + 1) % 6], departs, arrives: departs + length(i) }
  }))
}

// A nap and dark glasses of the shortest length, which start this many minutes apart.
pub fn shortest_clips(during: Span, apart: Int) -> List<Clip> {
  var clips = List<Clip>()
  for start in during.start..=during.end - 15 by apart {
    for kind in [Kind.nap, Kind.glasses] {
      clips.push(Clip { kind, span: between(start, start + 15) })
    }
  }

  clips
}

pub type Zone = Int where -48 <= it <= 56
pub type FlightMinutes = Int where 1 <= it <= 1440
pub type GroundMinutes = Int where 0 <= it <= 3000

// `change` is one of the clocks during the wait, and the u16 picks its minute.
pub data Hop {
  zone: Zone,
  ride: roster.RideMinutes,
  wait: GroundMinutes,
  length: FlightMinutes,
  change: (Direction, u16)? = none,
}

// Any roster of up to four flights, with any zones, rides, turnarounds and changes of clocks.
pub fn roster_from(home_zone: Zone, first: Hop, others: [Hop]) -> Roster {
  var place = Place { name: "Home", offset: home_zone * 15, ride: 40 }
  var now = utc(1, "00:00"), flights = List<Flight>()
  for hop in [first] + others[..min(others.size, 3)] {
    to = Place { name: "Stop {flights.size + 1}", offset: hop.zone * 15, ride: hop.ride }
    departs = now + hop.wait
    if hop.change is some((direction, pick)) and hop.wait > 1 and not flights.is_empty() {
      place.clock_change = ClockChange { at: now + 1 + Int(pick) % (hop.wait - 1), direction }
      flights[flights.size - 1].to = place
    }

    now = departs + hop.length
    flights.push(Flight { from: place, to, departs, arrives: now })
    place = to
  }

  Roster(flights)
}

// The clips fall anywhere, even on a duty or on each other, as they may in a saved trip.
pub fn scattered_clips(window: Span, seed: u32, count: Int) -> List<Clip> {
  var dice = random.new(seed), clips = List<Clip>()
  for _ in 0..count {
    start = window.start - 600 + dice.below(window.length() + 1200)
    clips.push(Clip {
      kind: Kind.all[dice.below(4)],
      span: Span { start, end: start + dice.below(600) },
    })
  }

  clips
}

// A roster of up to twelve flights in any year. Its numbers lean toward their limits, and its stops
// toward the shortest that count as a rest.
pub fn hard_roster(seed: u32) -> Roster {
  var dice = random.new(seed), flights = List<Flight>()
  (earliest, latest) = (roster.earliest_instant, roster.latest_instant - 14 * clock.day)
  start = lean(edit dice, earliest, latest)
  var place = hard_place(edit dice, "Home"), departs = start
  for stop in 1..=lean(edit dice, 1, 12) {
    arrives = departs + lean(edit dice, 1, 24 * hour)
    if arrives - start > 14 * clock.day { break }
    if flights.last()?.arrives is some(landed) and departs - landed > 1 and dice.below(2) == 0 {
      at = lean(edit dice, landed + 1, departs - 1)
      place.clock_change = ClockChange { at, direction: Direction.all[dice.below(2)] }
      flights[flights.size - 1].to = place
    }

    to = hard_place(edit dice, "Stop {stop}")
    flights.push(Flight { from: place, to, departs, arrives })
    just_a_rest = 90 + 2 * to.ride + 2 * hour
    departs =
      arrives + [0, just_a_rest - 1, just_a_rest, dice.below(2000), dice.below(9000)][dice.below(5)]
    place = to
  }

  Roster(flights)
}

// The same flights, with up to two breaks on each that's long enough. They lean toward their
// limits, and are in either order.
pub fn with_hard_breaks(trip: Roster, seed: u32) -> Roster {
  var dice = random.new(seed), flights = List<Flight>()
  for flight in trip.flights {
    flights.push(flight.with_breaks(hard_breaks(edit dice, flight.arrives - flight.departs)))
  }

  Roster(flights)
}

fn hard_breaks(edit dice: random.Rng, minutes: Int) -> List<Break> {
  var breaks = List<Break>(), free_from = 30, allowed = minutes / 2
  for _ in 0..lean(edit dice, 0, 2) {
    longest = min(allowed, minutes - 60 - free_from)
    if longest < 30 { break }
    length = lean(edit dice, 30, longest)
    start = lean(edit dice, free_from, minutes - 60 - length)
    breaks.push(Break { start, length, berth: Berth.all[dice.below(2)] })
    (free_from, allowed) = (start + length, allowed - length)
  }

  dice.shuffle(edit breaks)
  breaks
}

fn hard_place(edit dice: random.Rng, name: Str) -> Place {
  Place { name, offset: 15 * lean(edit dice, -48, 56), ride: lean(edit dice, 0, 180) }
}

fn lean(edit dice: random.Rng, least: Int, most: Int) -> Int {
  match dice.below(4) {
    0 => least
    1 => most
    else => least + dice.below(most - least + 1)
  }
}
