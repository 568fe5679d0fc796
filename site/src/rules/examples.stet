// Trips to start from. Each makes a different point.
import time
import ./clock { WallTime, hour }
import ./on_board { Break }
import ./roster { Flight, Place, Roster }

pub table Example | title: Str {
  equal_layovers  | "Two equal layovers"
  quick_turn      | "A night in New York"
  long_stay       | "Four days in San Francisco"
  date_line       | "Across the date line"
  rest_on_board   | "Singapore, with rest on board"
}

const london = Place { name: "London", offset: 0, ride: 60 }
const new_york = Place { name: "New York", offset: -5 * hour, ride: 60 }
const san_francisco = Place { name: "San Francisco", offset: -8 * hour, ride: 45 }
const los_angeles = Place { name: "Los Angeles", offset: -8 * hour, ride: 60 }
const tokyo = Place { name: "Tokyo", offset: 9 * hour, ride: 60 }
const singapore = Place { name: "Singapore", offset: 8 * hour, ride: 60 }
const sydney = Place { name: "Sydney", offset: 11 * hour, ride: 45 }

const second_turn = Break { start: 7 * hour, length: 5 * hour, berth: :bunk }

pub fn Example.roster(self) -> Roster {
  Roster(@flights()) catch _ { panic("an example can't be flown") }
}

fn Example.flights(self) -> List<Flight> {
  match self {
    :equal_layovers => [
      Flight.from_ticket(london, los_angeles, february(1, 10, 0), february(1, 13, 0)),
      Flight.from_ticket(los_angeles, tokyo, february(2, 8, 30), february(3, 13, 0)),
      Flight.from_ticket(tokyo, london, february(4, 8, 30), february(4, 13, 45)),
    ]
    :quick_turn => [
      Flight.from_ticket(london, new_york, february(1, 11, 0), february(1, 14, 0)),
      Flight.from_ticket(new_york, london, february(2, 9, 30), february(2, 21, 30)),
    ]
    :long_stay => [
      Flight.from_ticket(london, san_francisco, february(1, 11, 0), february(1, 14, 0)),
      Flight.from_ticket(san_francisco, london, february(5, 9, 0), february(6, 3, 15)),
    ]
    :date_line => [
      Flight.from_ticket(los_angeles, sydney, february(1, 22, 30), february(3, 8, 30)),
      Flight.from_ticket(sydney, los_angeles, february(5, 11, 0), february(5, 6, 0)),
    ]
    :rest_on_board => [
      Flight.from_ticket(london, singapore, march(1, 21, 0), march(2, 18, 0))
        .with_breaks([second_turn]),
      Flight.from_ticket(singapore, london, march(4, 23, 15), march(5, 5, 30))
        .with_breaks([second_turn]),
    ]
  }
}

fn february(day: time.Day, hours: Int, minutes: Int) -> WallTime {
  on(time.Date { year: 2027, month: 2, day }, hours, minutes)
}

fn march(day: time.Day, hours: Int, minutes: Int) -> WallTime {
  on(time.Date { year: 2027, month: 3, day }, hours, minutes)
}

fn on(date: time.Date, hours: Int, minutes: Int) -> WallTime {
  WallTime { date: date.day_number(), minute: hours * hour + minutes }
}

expect Example.equal_layovers.roster().layovers().map(it => it.span.length()) == [18 * hour; 2]
expect Example.date_line.roster().flights.all(flight => flight.crosses_date_line())
