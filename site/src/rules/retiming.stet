// The same trip at other times of day. The flights, their breaks and any changes of clocks move
// together, so the hours on duty and the hours off stay exactly as they were, and only their place
// on the body's clock changes.
import ./advice
import ./clock { day, hour }
import ./comparison
import ./forecast { Forecast }
import ./roster { ClockChange, Flight, Place, Roster, earliest_instant, latest_instant }
import ./strategy { Strategy }
import ./tiredness { Points }

const spacing = 2 * hour

// The roster with its first take-off at every second hour of the same local date.
pub fn choices(roster: Roster) -> List<Roster> {
  now = roster.first().leaves().minute
  var found = List<Roster>()
  for take_off in now % spacing..day by spacing {
    if moved(roster, take_off - now) is some(choice) { found.push(choice) }
  }

  found
}

// It's none if the trip would leave the years that a flight can be in.
fn moved(roster: Roster, minutes: Int) -> Roster? {
  var flights = List<Flight>()
  for flight in roster.flights {
    (departs, arrives) = (flight.departs + minutes, flight.arrives + minutes)
    if departs < earliest_instant or arrives > latest_instant { return none }
    (from, to) = (with_change_moved(flight.from, minutes), with_change_moved(flight.to, minutes))
    flights.push(Flight { ..flight, from, to, departs, arrives })
  }

  Roster(flights) catch _ { panic("moving a roster broke it") }
}

fn with_change_moved(place: Place, minutes: Int) -> Place {
  clock_change = place.clock_change.map(change => ClockChange { ..change, at: change.at + minutes })
  Place { ..place, clock_change }
}

// The peak of tiredness after a layover, if the crew follows the suggested plan.
pub fn peak(roster: Roster, strategy: Strategy) -> Points? {
  comparison.peak_after_layovers(Forecast(roster, advice.suggest(roster, strategy)))
}
