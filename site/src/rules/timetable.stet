// A roster as it's typed in: local dates and times as they're printed on a ticket, any of which may
// be missing or impossible.
import time { Date, TimeOfDay }
import ./clock { WallTime, ZoneOffset, hour }
import ./document { Document }
import ./edited_plans { Outcome, carry_over }
import ./on_board { Berth, Break, BreakProblem }
import ./roster {
  ClockChange, Direction, Flight, FlightProblem, Place, RideMinutes, Roster, RosterProblem,
}
import ./stops { FlightChange }
import ./wording

pub data Stop { name: Text, offset: ZoneOffset, ride: Int?, clock_change: ChangeEntry? = none }
pub data LocalEntry { date: Date?, time: TimeOfDay? }

// `when` is by the clocks before the change.
pub data ChangeEntry { direction: Direction, when: LocalEntry }

pub data LengthEntry { hours: Int? = none, minutes: Int? = none }

// `start` is the time after take-off.
pub data BreakEntry { start: LengthEntry, length: LengthEntry, berth: Berth }

// A leg starts wherever the one before it ended. Its id is the index of the flight that it was
// filled in from, or is past all of those if it has been added since.
pub data Leg {
  key id: Int,
  to: Stop,
  leaves: LocalEntry,
  lands: LocalEntry,
  breaks: List<BreakEntry> = [],
}

// `opened_on` is the roster that the form was filled in from.
pub data Timetable { opened_on: Roster, home: Stop, legs: List<Leg> }

// What has to be mended, in words for the person who's typing.
pub data Mistake { message: Text }

pub fn Timetable.of(roster: Roster) -> Timetable {
  claim result.opened_on == roster and result.legs.size == roster.flights.size
  claim every i, leg in result.legs { result.source_of(leg) == roster.flights[i] }

  legs = List.filled_by(roster.flights.size, id => {
    flight = roster.flights[id]
    (leaves, lands) = (entry(flight.leaves()), entry(flight.lands()))
    breaks = flight.breaks.map(it => break_entry(it))
    Leg { id, to: stop(flight.to), leaves, lands, breaks }
  })

  Timetable { opened_on: roster, home: stop(roster.home()), legs }
}

pub fn Timetable.has_changes(self) -> Bool { self != Timetable.of(@opened_on) }

// The flight that a leg was filled in from, unless it has been added since.
fn Timetable.source_of(self, leg: Leg) -> read Flight? { @opened_on.flights.get(leg.id) }

fn stop(place: Place) -> Stop {
  clock_change = place.clock_change.map(change => ChangeEntry {
    direction: change.direction,
    when: entry(clock.wall_time(change.at, place.offset)),
  })

  Stop { name: place.name, offset: place.offset, ride: place.ride, clock_change }
}

fn entry(wall: WallTime) -> LocalEntry {
  LocalEntry {
    date: Date.from_day_number(wall.date),
    time: TimeOfDay.of(wall.minute / hour, wall.minute % hour, 0),
  }
}

fn LocalEntry.wall_time(self) -> WallTime? {
  (date, reading) = (try @date, try @time)
  WallTime { date: date.day_number(), minute: reading.hour * hour + reading.minute }
}

fn break_entry(taken: Break) -> BreakEntry {
  BreakEntry {
    start: LengthEntry { hours: taken.start / hour, minutes: taken.start % hour },
    length: LengthEntry { hours: taken.length / hour, minutes: taken.length % hour },
    berth: taken.berth,
  }
}

// Either field may be left blank, as in "5 h" or "45 min".
fn LengthEntry.total(self) -> Int? {
  if @hours is none and @minutes is none { return none }
  (hours, minutes) = (@hours else 0, @minutes else 0)
  if hours < 0 or minutes < 0 { return none }
  (try hours.checked_mul(hour)).checked_add(minutes)
}

fn BreakEntry.taken(self) -> Break {
  (some(start), some(length)) = (@start.total(), @length.total())
    else fail Mistake { message: "Give each break a start and a length, in hours and minutes." }

  Break { start, length, berth: @berth }
}

pub fn Timetable.origin(self, index: Size) -> Stop {
  if index == 0 { @home } else { @legs[index - 1].to }
}

// Adds a flight home that leaves a day after the last one lands. Its arrival is left to be filled
// in.
pub fn Timetable.add_leg(edit self) {
  require not @legs.is_empty()
  claim @legs.size == old @legs.size + 1 and @source_of(@legs[@legs.size - 1]) is none
  claim @legs[@legs.size - 1].breaks.is_empty()
  claim every i, leg in old @legs { @legs[i] == leg }

  last = copy @legs[@legs.size - 1]
  leaves = LocalEntry { date: last.lands.date?.plus_days(1), time: last.lands.time }
  to = if last.to == @home { Stop { ..@home, name: "" } } else { @home }
  id = max(@opened_on.flights.size, (@legs.map(leg => leg.id).max() else 0) + 1)
  lands = LocalEntry { date: leaves.date, time: none }
  @legs.push(Leg { id, to, leaves, lands })
}

// It starts as 02:00 on the day after the flight lands.
pub fn Timetable.add_clock_change(edit self, index: Size) {
  when = LocalEntry { date: @legs[index].lands.date?.plus_days(1), time: TimeOfDay.of(2, 0, 0) }
  @legs[index].to.clock_change = ChangeEntry { direction: :forward, when }
}

// Its times are left to be filled in, since the page never suggests a break.
pub fn Timetable.add_break(edit self, index: Size) {
  @legs[index].breaks.push(BreakEntry {
    start: LengthEntry {},
    length: LengthEntry {},
    berth: :bunk,
  })
}

// A change of clocks goes with the flight to its stop, or when no flight follows any more.
pub fn Timetable.remove_leg(edit self, index: Size) {
  require index < @legs.size
  claim @legs.size == old @legs.size - 1
  claim every i in 0..@legs.size - 1 {
    @legs[i] == (old @legs)[if i < index { i } else { i + 1 }]
  }

  claim @legs.last()?.to.clock_change is none

  _ = @legs.remove(index)
  if not @legs.is_empty() { @legs[@legs.size - 1].to.clock_change = none }
}

fn Stop.place(self) -> Place {
  if @name.is_blank() { fail Mistake { message: "Give each place a name." } }
  ride = RideMinutes.of(@ride else -1)
    else fail Mistake { message: "A ride has to take from 0 to {roster.max_ride_minutes} minutes." }

  place = Place { name: @name.trim(), offset: @offset, ride }
  change = @clock_change else return place
  when = change.when.wall_time()
    else fail Mistake { message: "Fill in when the clocks change in {wording.name(place)}." }

  Place {
    ..place,
    clock_change: ClockChange { at: when.instant(@offset), direction: change.direction },
  }
}

pub fn Timetable.flight(self, index: Size) -> Flight {
  require index < @legs.size
  claim if succeeds { is_as_typed(self, index, result) }

  leg = @legs[index]
  (from, to) = (@origin(index).place(), leg.to.place())
  (some(leaves), some(lands)) = (leg.leaves.wall_time(), leg.lands.wall_time())
    else fail Mistake { message: "Fill in both dates and both times." }

  flight = Flight.from_ticket(from, to, leaves, lands) catch problem {
    fail Mistake { message: explain_flight(problem, from, to) }
  }

  var breaks = List<Break>()
  for typed in leg.breaks { breaks.push(typed.taken()) }
  flight.with_breaks(breaks) catch problem {
    fail Mistake { message: explain_breaks(problem, flight) }
  }
}

// The flight has the zones, the rides, the changes of clocks and the breaks in the form, and reads
// back as the form's dates and times.
spec fn is_as_typed(form: Timetable, index: Int, flight: Flight) -> Bool {
  (from, leg) = (if index == 0 { form.home } else { form.legs[index - 1].to }, form.legs[index])
  flight.from.offset == from.offset
    and from.ride == flight.from.ride
    and flight.to.offset == leg.to.offset
    and leg.to.ride == flight.to.ride
    and changes_as_typed(flight.from, from)
    and changes_as_typed(flight.to, leg.to)
    and reads_as(flight.departs + flight.from.leaving_offset(), leg.leaves)
    and reads_as(flight.arrives + leg.to.offset, leg.lands)
    and flight.breaks.size == leg.breaks.size
    and every i, taken in flight.breaks { is_break_as_typed(taken, leg.breaks[i]) }
}

spec fn is_break_as_typed(taken: Break, typed: BreakEntry) -> Bool {
  taken.berth == typed.berth
    and taken.start == (typed.start.hours else 0) * 60 + (typed.start.minutes else 0)
    and taken.length == (typed.length.hours else 0) * 60 + (typed.length.minutes else 0)
}

spec fn changes_as_typed(place: Place, typed: Stop) -> Bool {
  place.clock_change?.direction == typed.clock_change?.direction
    and if place.clock_change is some(change) and typed.clock_change is some(entered) {
      reads_as(change.at + typed.offset, entered.when)
    }
}

spec fn reads_as(local_minutes: Int, entry: LocalEntry) -> Bool {
  entry.date is some(date)
    and entry.time is some(reading)
    and local_minutes == date.day_number() * 1440 + reading.hour * 60 + reading.minute
}

pub fn Timetable.roster(self) -> Roster {
  claim if succeeds { result.flights.size == @legs.size }
  claim if succeeds {
    every i, flight in result.flights { is_as_typed(self, i, flight) }
  }

  var flights = List<Flight>()
  for index in 0..@legs.size {
    flights.push(@flight(index) catch mistake {
      fail Mistake { message: "Flight {index + 1}: {mistake.message}" }
    })
  }

  Roster(flights) catch problem { fail Mistake { message: explain_roster(problem) } }
}

// What saving the form does to the document, which another tab or an Undo may have changed since
// the form was filled in.
pub fn Timetable.applied_to(self, document: Document) -> Outcome {
  claim if succeeds {
    result == carry_over(document, @change_from(document.roster))
  }

  carry_over(document, @change_from(document.roster))
}

pub fn Timetable.change_from(self, saved: Roster) -> FlightChange {
  claim if succeeds {
    result.before == saved and result.after == @roster() and result.kept == @rows_of(saved)
  }

  FlightChange {
    before: saved,
    after: @roster(),
    kept: @rows_of(saved),
    is_for_other_places: not @has_places_of(saved),
  }
}

fn Timetable.has_places_of(self, roster: Roster) -> Bool {
  claim result == are_same_places(@opened_on.flights, roster.flights)

  roster.home().name == @opened_on.home().name
    and roster.flights.map(it => it.to.name) == @opened_on.flights.map(it => it.to.name)
}

// The harm would be a form that costs a stop its clips, though nobody has removed or replaced it.
pub proof fn knows_its_flights(opened_on: Roster, saved: Roster) {
  require are_same_places(opened_on.flights, saved.flights)
  claim every i, row in Timetable.of(opened_on).rows_of(saved) { row == i }
}

spec fn are_same_places(flights: [Flight], others: [Flight]) -> Bool {
  flights.size == others.size
    and flights[0].from.name == others[0].from.name
    and every i, flight in flights { flight.to.name == others[i].to.name }
}

// The row that each flight has become, or none if it has been removed. If the places are those that
// the form opened on, so are the flights. Otherwise one is known by when and where it landed.
fn Timetable.rows_of(self, roster: Roster) -> List<Int?> {
  spec is_same_trip = are_same_places(@opened_on.flights, roster.flights)
  claim result.size == roster.flights.size
  claim every i, flight in (if is_same_trip { @opened_on } else { roster }).flights {
    match result[i] {
      some(row) => 0 <= row < @legs.size and came_from(self, @legs[row], flight)
      none => every leg in @legs { not came_from(self, leg, flight) }
    }
  }

  known = if @has_places_of(roster) { @opened_on } else { roster }
  known.flights.map(
    flight => @legs.find_where(
      leg => @source_of(leg) is some(was)
        and was.arrives == flight.arrives
        and was.to.name == flight.to.name
    )
  )
}

spec fn came_from(form: Timetable, leg: Leg, flight: Flight) -> Bool {
  form.opened_on.flights.get(leg.id) is some(was)
    and (was.arrives, was.to.name) == (flight.arrives, flight.to.name)
}

fn explain_flight(problem: FlightProblem, from: Place, to: Place) -> Text {
  match problem {
    :lands_first => "It has to land after it takes off. Check the dates and the time zones."
    :too_long =>
      "It would take over {roster.max_flight_hours} hours. Check the dates and the time zones."
    :out_of_range => "Its dates have to be in the years 2000 to 2099."
    :leaves_before_change => "The clocks in {wording.name(from)} have to change before it takes off. Its take-off is read by the new clocks."
    :lands_after_change => "The clocks in {wording.name(to)} have to change after it lands."
  }
}

fn explain_breaks(problem: BreakProblem, flight: Flight) -> Text {
  in_the_air = "The flight takes {wording.length(flight.air().length())}."
  match problem {
    :too_many => "It can have up to {on_board.max_breaks} breaks."
    :too_short => "A break has to last at least {wording.length(on_board.shortest_break)}."
    :too_early =>
      "A break has to start at least {wording.length(on_board.climb_minutes)} after take-off."
    :too_late => "A break has to end at least {wording.length(on_board.descent_minutes)} before landing. {in_the_air}"
    :overlapping => "Its two breaks can't overlap."
    :over_half => "Breaks can take at most half of the flight. {in_the_air}"
  }
}

fn explain_roster(problem: RosterProblem) -> Text {
  match problem {
    :no_flights => "Add a flight."
    :too_many_flights => "A trip can have up to {roster.max_flights} flights."
    :out_of_order(index) => "Flight {index + 1} takes off before flight {index} has landed."
    :too_many_days => "A trip can last up to {roster.max_trip_days} days."
    :change_at_end => "Only a stop between two flights can have a change of clocks."
  }
}

// The offsets that are in use somewhere in the world, and the given one in case it isn't.
pub fn offset_choices(current: ZoneOffset) -> List<ZoneOffset> {
  odd_ones = [-570, -210, -150, 210, 270, 330, 345, 390, 525, 570, 630, 765, 825]
  var choices = List<ZoneOffset>()
  for offset in -720..=840 by 15 {
    if offset % hour == 0 or offset == current or odd_ones.has(offset) { choices.push(offset) }
  }

  choices
}
