// Says in a few words what's going on at a moment of the trip.
import ./clock { Instant }
import ./forecast { Forecast }
import ./roster { Roster }
import ./wording

pub fn on_roster(roster: Roster, at: Instant) -> Text {
  if roster.flights.first_where(flight => flight.air().has(at)) is some(flight) {
    return "Flying to {wording.name(flight.to)}, {wording.length(flight.arrives - at)} to go"
  }

  for duty in roster.duties() {
    if duty.span.has(at) { return "On duty at the airport" }
    if duty.ride_there().has(at) { return "On the way to the airport" }
    if duty.ride_back().has(at) { return "On the way from the airport" }
    if at < duty.span.start {
      return "Off duty for another {wording.length(duty.span.start - at)}"
    }
  }

  "Off duty, with the flying done"
}

pub fn in_light(forecast: Forecast, at: Instant) -> Text {
  if forecast.activity_at(at) == :asleep { return "Asleep, and the clock is still" }
  if forecast.is_on_break(at) { return "On a break, and the clock is still" }
  source = match forecast.light_at(at) {
    :dark => return "Dark glasses hold the clock still"
    :indoor => "Indoor light"
    :daylight => "Daylight"
  }

  match forecast.effect_at(at) {
    :still => "{source} has no pull at this hour"
    :earlier => "{source} pulls the clock earlier"
    :later => "{source} pulls the clock later"
    :held => "The clock is at its daily limit"
  }
}
