import time
import ./fixtures {
  Hop, Zone, between, london, new_york, new_york_and_back, new_york_and_back_with, on, roster_from,
  utc,
}

const los_angeles = Place { name: "Los Angeles", offset: -8 * hour, ride: 30 }
const sydney = Place { name: "Sydney", offset: 11 * hour, ride: 30 }
const kathmandu = Place { name: "Kathmandu", offset: 5 * hour + 45, ride: 30 }
const honolulu = Place { name: "Honolulu", offset: -10 * hour, ride: 30 }

test "a flight west over the date line skips a date" {
  flight = Flight.from_ticket(los_angeles, sydney, on(1, "22:30"), on(3, "08:35"))
  expect flight.air().length() == 15 * hour + 5 and flight.crosses_date_line()
}

test "a flight east over the date line may land on the day before it left" {
  flight = Flight.from_ticket(sydney, honolulu, on(5, "06:00"), on(4, "18:45"))
  expect flight.air().length() == 9 * hour + 45 and flight.crosses_date_line()
}

test "a zone may be a quarter of an hour off" {
  flight = Flight.from_ticket(london, kathmandu, on(1, "21:07"), on(2, "12:00"))
  expect flight.air().length() == 9 * hour + 8 and not flight.crosses_date_line()
}

test "a ticket that can't be flown is refused" {
  expect Flight.from_ticket(
    london,
    kathmandu,
    on(1, "10:00"),
    on(1, "15:45"),
  ) fails FlightProblem.lands_first
  expect Flight.from_ticket(
    london,
    london,
    on(1, "00:00"),
    on(2, "00:01"),
  ) fails FlightProblem.too_long
  long_ago = WallTime { date: 0, minute: 0 }
  expect Flight.from_ticket(london, new_york, long_ago, long_ago) fails FlightProblem.out_of_range
}

test "flights have to follow each other, within two weeks" {
  out = Flight.from_ticket(london, new_york, on(1, "10:00"), on(1, "13:00"))
  early = Flight.from_ticket(new_york, london, on(1, "12:59"), on(2, "01:00"))
  late = Flight.from_ticket(new_york, london, on(14, "22:00"), on(15, "10:01"))
  expect Roster([]) fails RosterProblem.no_flights
  expect Roster([out, early]) fails RosterProblem.out_of_order(1)
  expect Roster([out, late]) fails RosterProblem.too_many_days
}

test "a flight can be anywhere from the start of 2000 to the end of 2099, by UTC" {
  first = WallTime { date: time.Date { year: 2000, month: 1, day: 1 }.day_number(), minute: 0 }
  last = WallTime { date: time.Date { year: 2099, month: 12, day: 31 }.day_number(), minute: 0 }
  expect an_hour_from(first.instant(0)) succeeds
  expect an_hour_from(first.instant(0) - 1) fails FlightProblem.out_of_range
  expect an_hour_from(last.instant(0) + 23 * hour) succeeds
  expect an_hour_from(last.instant(0) + 23 * hour + 1) fails FlightProblem.out_of_range
}

fn an_hour_from(departs: Instant) -> Flight {
  leaves = clock.wall_time(departs, sydney.offset)
  Flight.from_ticket(sydney, honolulu, leaves, clock.wall_time(departs + hour, honolulu.offset))
}

test "duties, rides and time off follow from the flights" {
  trip = new_york_and_back()
  [out, back] = trip.duties() else panic("there should be two duties")
  expect out.span == between(utc(1, "09:00"), utc(1, "18:30"))
  expect out.door_to_door() == between(utc(1, "08:00"), utc(1, "19:15"))
  expect back.door_to_door() == between(utc(2, "22:15"), utc(3, "08:30"))
  expect trip.layovers().map(layover => layover.span.length()) == [28 * hour + 30]
  expect trip.window() == between(utc(1, "18:00") - day, utc(4, "09:00"))
}

test "watches change at take-off" {
  expect new_york_and_back().local_time(utc(1, "09:59")) == on(1, "09:59")
  expect new_york_and_back().local_time(utc(1, "10:00")) == on(1, "05:00")
}

test "the minute after 01:59 is 03:00 when the clocks go forward, and 01:00 when they go back" {
  (direction, next) = each((Direction.forward, "03:00"), (Direction.back, "01:00"))
  trip = new_york_and_back_with(ClockChange { at: utc(2, "07:00"), direction })
  expect trip.local_time(utc(2, "06:59")) == on(2, "01:59")
  expect trip.local_time(utc(2, "07:00")) == on(2, next)
}

test "the date line is judged by the clocks at take-off" {
  change = ClockChange { at: utc(1, "02:00"), direction: :back }
  auckland = Place { name: "Auckland", offset: 13 * hour, ride: 30 }
  for (from, crosses) in [(auckland, true), (Place { ..auckland, clock_change: change }, false)] {
    flight = Flight { from, to: london, departs: utc(2, "00:00"), arrives: utc(2, "23:00") }
    expect flight.crosses_date_line() == crosses
  }
}

test "a stop with less than two hours at the hotel is part of one duty" {
  out = Flight.from_ticket(london, new_york, on(1, "10:00"), on(1, "13:00"))
  quick = Roster([out, Flight.from_ticket(new_york, london, on(1, "17:59"), on(2, "06:00"))])
  rested = Roster([out, Flight.from_ticket(new_york, london, on(1, "18:00"), on(2, "06:00"))])
  expect quick.duties().map(duty => duty.span) == [between(utc(1, "09:00"), utc(2, "06:30"))]
  expect quick.layovers().is_empty() and rested.layovers().size == 1
}

test "duties and layovers account for every minute" (home: Zone, first: Hop, others: [Hop]) {
  trip = roster_from(home, first, others)
  worked = trip.duties().sum(duty => duty.span.length())
  off = trip.layovers().sum(layover => layover.span.length())
  expect worked + off == trip.last().arrives - trip.first().departs + 90
  expect trip.duties().all(duty => trip.window().covers(duty.door_to_door()))
}
