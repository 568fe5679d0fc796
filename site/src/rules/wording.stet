// How times, lengths and routes are written.
import time
import ./clock { Instant, MinuteOfDay, Offset, WallTime, hour }
import ./roster { ClockChange, Duty, Flight, Place, Roster }
import ./span { Span }

const weekdays = ["Mon", "Tue", "Wed", "Thu", "Fri", "Sat", "Sun"]

pub fn clock_time(minute: MinuteOfDay) -> Text {
  "{(minute / hour).zero_pad(2)}:{(minute % hour).zero_pad(2)}"
}

// The first day of 1970 was a Thursday.
pub fn weekday(date: Int) -> Text { weekdays[(date + 3).floor_mod(7)] }

pub fn date(day_number: Int) -> Text {
  calendar = time.Date.from_day_number(day_number)
  "{weekday(day_number)} {calendar.day} {time.month_names[calendar.month - 1].first_bytes(3)}"
}

pub fn day_and_time(wall: WallTime) -> Text { "{weekday(wall.date)} {clock_time(wall.minute)}" }

pub fn length(minutes: Int) -> Text {
  (hours, rest) = (minutes / hour, minutes % hour)
  if rest == 0 { return "{hours} h" }
  if hours == 0 { "{rest} min" } else { "{hours} h {rest} min" }
}

pub fn offset(minutes: Offset) -> Text {
  if minutes == 0 { return "UTC" }
  (sign, size) = (if minutes < 0 { "−" } else { "+" }, minutes.abs())
  "UTC{sign}{size / hour}" + if size % hour == 0 { "" } else { ":{size % hour}" }
}

// How a body clock that's this far ahead of another compares with it.
pub fn gap(minutes_ahead: Int, other: Str) -> Text {
  ahead = clock.shorter_way(minutes_ahead)
  if ahead.abs() < 15 { return "in step with {other}" }
  "{length(ahead.abs())} {if ahead > 0 { "ahead of" } else { "behind" }} {other}"
}

// The local times at the ends of a span that's spent in one place.
pub fn local_span(roster: Roster, during: Span) -> Text {
  "{local_moment(roster, during.start)} – {local_moment(roster, during.end)}"
}

pub fn local_moment(roster: Roster, at: Instant) -> Text { day_and_time(roster.local_time(at)) }

// A place's offset, and its new one if its clocks change.
pub fn offsets(place: Place) -> Text {
  if place.clock_change is none { return offset(place.offset) }
  "{offset(place.offset)} → {offset(place.leaving_offset())}"
}

// The moment of a change, by the clocks before it and after it.
pub fn jump(place: Place, change: ClockChange) -> Text {
  before = clock.wall_time(change.at, place.offset)
  after = clock.wall_time(change.at, place.leaving_offset())
  "{day_and_time(before)} becomes {day_and_time(after)}"
}

// A name that may run from right to left is isolated, or it would turn the arrows and figures
// beside it round. The first such script in Unicode is Hebrew.
pub fn name(place: Place) -> Text {
  for letter in place.name.chars {
    if letter >= '\u{590}' { return "\u{2068}{place.name}\u{2069}" }
  }

  place.name
}

pub fn route(roster: Roster) -> Text { stops(roster.flights) }

pub fn flight_route(flight: Flight) -> Text { stops([flight]) }

pub fn duty_route(roster: Roster, duty: Duty) -> Text {
  stops(roster.flights.filter(flight => duty.span.covers(flight.air())))
}

fn stops(flights: [Flight]) -> Text {
  name(flights[0].from) + flights.map(flight => " → {name(flight.to)}").join("")
}

expect clock_time(5) == "00:05" and clock_time(23 * hour + 59) == "23:59"
expect date(20_850) == "Mon 1 Feb" and date(0) == "Thu 1 Jan"
expect [0, 45, 60, 1505].map(n => length(n)) == ["0 h", "45 min", "1 h", "25 h 5 min"]
expect offset(0) == "UTC" and offset(-210) == "UTC−3:30" and offset(840) == "UTC+14"
expect gap(14, "Paris") == "in step with Paris" and gap(-15, "Paris") == "15 min behind Paris"
expect gap(-19 * hour, "Sydney") == "5 h ahead of Sydney"
