// Moving one flight, with its breaks. The other flights, any changes of clocks and the edited clips
// stay where they are.
import ./clock { day, hour }
import ./document { Document }
import ./roster { Flight, Place, Roster, earliest_instant, latest_instant, max_trip_days }
import ./wording

pub table Nudge   | minutes: Int | label: Str {
  hour_earlier    | -hour        | "An hour earlier"
  quarter_earlier | -15          | "A quarter of an hour earlier"
  quarter_later   | 15           | "A quarter of an hour later"
  hour_later      | hour         | "An hour later"
}

// What a flight would run into. The places are the stops before and after it.
pub type Obstacle =
  | earlier_flight
  | later_flight
  | earlier_change(Place)
  | later_change(Place)
  | too_many_days
  | out_of_range

// The flight moves all the way, or not at all.
pub fn move(before: Document, index: Size, nudge: Nudge) -> Document {
  require index < before.roster.flights.size

  kept = List<Int?>.filled_by(before.roster.flights.size, i => some(i))
  before.with_roster(moved(before.roster, index, nudge.minutes), kept)
}

fn moved(roster: Roster, index: Size, minutes: Int) -> Roster {
  require index < roster.flights.size

  was = roster.flights[index]
  (departs, arrives) = (was.departs + minutes, was.arrives + minutes)
  if departs < earliest_instant or arrives > latest_instant { fail Obstacle.out_of_range }
  if was.from.clock_change is some(change) and departs <= change.at {
    fail Obstacle.earlier_change(was.from)
  }

  if was.to.clock_change is some(change) and change.at <= arrives {
    fail Obstacle.later_change(was.to)
  }

  var flights = copy roster.flights
  flights[index] = Flight { ..was, departs, arrives }
  Roster(flights) catch problem {
    fail match problem {
      :out_of_order(later) if later == index => Obstacle.earlier_flight
      :out_of_order(_) => Obstacle.later_flight
      :too_many_days => Obstacle.too_many_days
      :no_flights | :too_many_flights | :change_at_end => panic("moving a flight broke its roster")
    }
  }
}

pub fn Obstacle.explain(self) -> Text {
  match self {
    :earlier_flight => "It can't take off before the flight before it has landed."
    :later_flight => "It can't land after the next flight takes off."
    :earlier_change(place) => "It has to take off after the clocks change in {wording.name(place)}."
    :later_change(place) => "It has to land before the clocks change in {wording.name(place)}."
    :too_many_days => "A trip can last up to {max_trip_days} days."
    :out_of_range => "Its dates have to be in the years 2000 to 2099."
  }
}
