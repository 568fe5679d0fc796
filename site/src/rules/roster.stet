// The flights of a trip, and the duties and time off that follow from them.
import json { Json }
import ./clock { Instant, Offset, WallTime, ZoneOffset, day, hour }
import ./on_board { Berth, Break, are_within_limits }
import ./span { Span }

pub const report_minutes = 60   // Duty begins this long before take-off.
pub const release_minutes = 30  // It ends this long after landing.
pub const max_ride_minutes = 180
pub const max_flight_hours = 24
pub const max_flights = 12
pub const max_trip_days = 14

// With less time than this at the hotel, the crew stays on duty at the airport.
pub const shortest_rest = 2 * hour

// Flights are in the years 2000 to 2099.
pub const earliest_instant = 10_957 * day
pub const latest_instant = 47_482 * day

pub type RideMinutes = Int where 0 <= it <= max_ride_minutes

pub table Direction | minutes: Int {
  forward           | hour
  back              | -hour
}

// `at` is the first minute of the new clocks.
pub data ClockChange { at: Instant, direction: Direction }
pub ClockChange is Json

// `offset` is that of the clocks when the crew gets there. `ride` is the time from the airport to
// the hotel, or to the crew's own beds.
pub data Place {
  name: Text,
  offset: ZoneOffset,
  ride: RideMinutes,
  clock_change: ClockChange? = none,
}

pub Place is Json

pub fn Place.leaving_offset(self) -> Offset {
  claim result - @offset == match @clock_change?.direction {
    some(:forward) => 60
    some(:back) => -60
    none => 0
  }

  @offset + (@clock_change?.direction.minutes else 0)
}

pub fn Place.offset_at(self, at: Instant) -> Offset {
  if @clock_change is some(change) and change.at <= at { @leaving_offset() } else { @offset }
}

// The breaks are in the order that they were entered.
pub data Flight {
  from: Place,
  to: Place,
  departs: Instant,
  arrives: Instant,
  breaks: List<Break> = [],
}
  where earliest_instant <= departs < arrives <= latest_instant
    and arrives - departs <= max_flight_hours * hour
    and (from.clock_change is not some(before) or before.at < departs)
    and (to.clock_change is not some(after) or arrives < after.at)
    and on_board.problem_with(breaks, arrives - departs) is none

pub Flight is Json

pub type FlightProblem =
  | lands_first
  | too_long
  | out_of_range
  | leaves_before_change
  | lands_after_change

// Makes a flight from the local times on its ticket. It leaves after any change of the clocks where
// it starts, and lands before any where it ends.
pub fn Flight.from_ticket(from: Place, to: Place, leaves: WallTime, lands: WallTime) -> Flight {
  spec on_the_clocks = (lands.date - leaves.date) * 1440 + lands.minute - leaves.minute
  spec elapsed = on_the_clocks - (to.offset - from.leaving_offset())
  spec take_off = leaves.date * 1440 + leaves.minute - from.leaving_offset()
  spec is_in_range = earliest_instant <= take_off and take_off + elapsed <= latest_instant
  spec is_between_changes = (if from.clock_change is some(change) { change.at < take_off })
    and if to.clock_change is some(change) { take_off + elapsed < change.at }

  claim succeeds == (0 < elapsed <= 24 * 60 and is_in_range and is_between_changes)
  claim if succeeds { result.arrives - result.departs == elapsed }

  claim if succeeds { result.leaves() == leaves and result.lands() == lands }
  claim if succeeds {
    result.from == from and result.to == to and result.breaks.is_empty()
  }

  (departs, arrives) = (leaves.instant(from.leaving_offset()), lands.instant(to.offset))
  if departs < earliest_instant or departs > latest_instant { fail FlightProblem.out_of_range }
  if from.clock_change is some(change) and departs <= change.at {
    fail FlightProblem.leaves_before_change
  }

  if arrives <= departs { fail FlightProblem.lands_first }
  if arrives - departs > max_flight_hours * hour { fail FlightProblem.too_long }
  if arrives > latest_instant { fail FlightProblem.out_of_range }
  if to.clock_change is some(change) and change.at <= arrives {
    fail FlightProblem.lands_after_change
  }

  Flight { from, to, departs, arrives }
}

// The limit on a flight's length is there to catch a wrong date. However short the flight, its
// ticket is refused if the landing is dated a day late.
pub proof fn refuses_late_date(flight: Flight, late: WallTime) {
  require late.date == flight.lands().date + 1 and late.minute == flight.lands().minute
  claim Flight.from_ticket(flight.from, flight.to, flight.leaves(), late) fails
}

pub fn Flight.with_breaks(self, breaks: [Break]) -> Flight {
  claim succeeds == are_within_limits(breaks, @arrives - @departs)
  claim if succeeds { result.breaks == breaks and result.is_same_ticket(self) }

  if on_board.problem_with(breaks, @arrives - @departs) is some(problem) { fail problem }
  Flight { ..self, breaks }
}

pub spec fn Flight.is_same_ticket(self, other: Flight) -> Bool {
  @from == other.from
    and @to == other.to
    and @departs == other.departs
    and @arrives == other.arrives
}

pub fn Flight.break_time(self, index: Size) -> Span {
  start = @departs + @breaks[index].start
  Span { start, end: start + @breaks[index].length }
}

// The harm would be a crew that's asleep for a take-off or a landing, or for most of the way.
// However a flight was made, that can't be.
pub proof fn is_flown_awake(flight: Flight) {
  claim flight.breaks.size <= 2
  claim 2 * flight.breaks.sum(it => it.length) <= flight.arrives - flight.departs
  claim every i in 0..flight.breaks.size {
    flight.departs + 30 <= flight.break_time(i).start
      and flight.break_time(i).start + 30 <= flight.break_time(i).end
      and flight.break_time(i).end <= flight.arrives - 60
  }

  claim if flight.breaks.size == 2 { flight.break_time(0).is_clear_of(flight.break_time(1)) }
}

pub fn Flight.air(self) -> Span { Span { start: @departs, end: @arrives } }

pub fn Flight.leaves(self) -> WallTime { clock.wall_time(@departs, @from.leaving_offset()) }

pub fn Flight.lands(self) -> WallTime { clock.wall_time(@arrives, @to.offset) }

// Whether the crew's watches jump at take-off.
pub fn Flight.changes_zone(self) -> Bool { @to.offset != @from.leaving_offset() }

// Whether the date jumps, which it does if the shorter way round the world crosses the date line.
pub fn Flight.crosses_date_line(self) -> Bool {
  (@to.offset - @from.leaving_offset()).abs() > day / 2
}

pub fn Flight.working_time(self) -> Span {
  claim result.start == @departs - 60 and result.end == @arrives + 30

  Span { start: @departs - report_minutes, end: @arrives + release_minutes }
}

// One spell of work, which may take in several flights.
pub data Duty { from: Place, to: Place, span: Span }

pub fn Duty.ride_there(self) -> Span {
  claim result.end == @span.start and result.end - result.start == @from.ride

  Span { start: @span.start - @from.ride, end: @span.start }
}

pub fn Duty.ride_back(self) -> Span {
  claim result.start == @span.end and result.end - result.start == @to.ride

  Span { start: @span.end, end: @span.end + @to.ride }
}

pub fn Duty.door_to_door(self) -> Span {
  Span { start: @ride_there().start, end: @ride_back().end }
}

// The time off between two duties, including the rides.
pub data Layover { place: Place, span: Span }

pub type Roster { pub readonly flights: List<Flight> }
  claim 1 <= @flights.size <= max_flights
  claim every i in 1..@flights.size { follows(@flights[i - 1], @flights[i]) }
  claim @flights[@flights.size - 1].arrives - @flights[0].departs <= max_trip_days * day
  claim changes_only_between(@flights)

pub Roster is Json

pub type RosterProblem =
  | no_flights
  | too_many_flights
  | out_of_order(index: Int)
  | too_many_days
  | change_at_end

fn follows(earlier: Flight, later: Flight) -> Bool {
  later.from == earlier.to and earlier.arrives <= later.departs
}

// Home before the trip and the last stop have no change of clocks.
fn changes_only_between(flights: [Flight]) -> Bool {
  flights.first()?.from.clock_change is none and flights.last()?.to.clock_change is none
}

pub fn Roster.new(flights: [Flight]) -> Roster {
  spec is_connected = every i in 1..flights.size {
    flights[i].from == flights[i - 1].to and flights[i - 1].arrives <= flights[i].departs
  }

  claim succeeds
    == (1 <= flights.size <= 12
      and is_connected
      and flights[flights.size - 1].arrives - flights[0].departs <= 14 * 1440
      and flights[0].from.clock_change is none
      and flights[flights.size - 1].to.clock_change is none)
  claim if succeeds { result.flights == flights }

  if flights.is_empty() { fail RosterProblem.no_flights }
  if flights.size > max_flights { fail RosterProblem.too_many_flights }
  for i in 1..flights.size {
    if not follows(flights[i - 1], flights[i]) { fail RosterProblem.out_of_order(i) }
  }

  if flights[flights.size - 1].arrives - flights[0].departs > max_trip_days * day {
    fail RosterProblem.too_many_days
  }

  if not changes_only_between(flights) { fail RosterProblem.change_at_end }
  Roster { flights }
}

// Each of the first `count` flights has landed before any later one takes off.
pub proof fn in_order(roster: Roster, count: Int) {
  require 0 <= count <= roster.flights.size
  claim every later in 0..count {
    every earlier in 0..later {
      roster.flights[earlier].arrives <= roster.flights[later].departs
    }
  }

  if count > 0 { in_order(roster, count - 1) }
}

pub fn Roster.set_breaks(edit self, index: Size, breaks: [Break]) {
  require index < @flights.size
  claim @flights.size == old @flights.size and @flights[index].breaks == breaks
  claim every i, was in old @flights {
    @flights[i].is_same_ticket(was) and (i == index or @flights[i].breaks == was.breaks)
  }

  @flights[index] = Flight { ..@flights[index], breaks }
}

pub fn Roster.first(self) -> Flight { @flights[0] }

pub fn Roster.last(self) -> Flight { @flights[@flights.size - 1] }

pub fn Roster.home(self) -> Place { @first().from }

// Where the crew's watches are set for. They change them at take-off.
pub fn Roster.place_at(self, at: Instant) -> read Place {
  claim if at < @flights[0].departs { result == @flights[0].from }
  claim every i, flight in @flights {
    if flight.departs <= at and (i == @flights.size - 1 or at < @flights[i + 1].departs) {
      result == flight.to
    }
  }

  proof in_order(self, @flights.size)
  for flight in reverse @flights {
    if flight.departs <= at { return flight.to }
  }

  @flights[0].from
}

// Where the crew is resting, if they're on a break.
pub fn Roster.berth_at(self, at: Instant) -> Berth? {
  claim every berth: Berth {
    (result == berth) == any flight in @flights {
      any it in flight.breaks {
        it.berth == berth and it.start <= at - flight.departs < it.start + it.length
      }
    }
  }

  flight = try @flights.first_where(flight => flight.air().has(at))
  flight.breaks.first_where(it => it.start <= at - flight.departs < it.start + it.length)?.berth
}

pub fn Roster.local_time(self, at: Instant) -> WallTime {
  claim result.date * 1440 + result.minute == at + @place_at(at).offset_at(at)

  clock.wall_time(at, @place_at(at).offset_at(at))
}

// A minute on the timeline is a minute on the crew's watches, except at a take-off or a change of
// clocks. At a take-off they jump by the difference between the two offsets, which carries the date
// over the date line.
pub proof fn watches_keep_time(roster: Roster, at: Instant, before: WallTime, after: WallTime) {
  require before == roster.local_time(at - 1) and after == roster.local_time(at)

  spec passed = (after.date - before.date) * 1440 + after.minute - before.minute
  spec is_uneventful = every flight in roster.flights {
    flight.departs != at and flight.to.clock_change?.at != at
  }

  claim if is_uneventful { passed == 1 }
  claim every flight in roster.flights {
    if flight.departs == at {
      passed == 1 + flight.to.offset - flight.from.leaving_offset()
    }
  }

  claim every flight in roster.flights {
    if flight.to.clock_change is some(change) and change.at == at {
      passed == (if change.direction == :forward { 61 } else { -59 })
    }
  }
}

// The harm would be a crew that goes by the page's local time, and is an hour out for its flight. A
// minute before take-off, the page is a minute short of the time on the ticket.
pub proof fn leaves_as_ticketed(roster: Roster, index: Size) {
  require index < roster.flights.size

  spec flight = roster.flights[index]
  spec shown = roster.local_time(flight.departs - 1)
  claim shown.date * 1440 + shown.minute + 1 == flight.leaves().date * 1440 + flight.leaves().minute
}

// The page shows each landing at the time on its ticket, unless the next flight leaves that minute.
pub proof fn lands_as_ticketed(roster: Roster, index: Size) {
  require index < roster.flights.size

  spec flight = roster.flights[index]
  claim if index == roster.flights.size - 1 or flight.arrives < roster.flights[index + 1].departs {
    roster.local_time(flight.arrives) == flight.lands()
  }
}

// The time that's shown. It runs from an evening at home before the first duty until a day after
// the crew is last back from the airport.
pub fn Roster.window(self) -> Span {
  spec leaves_home = @flights[0].departs - 60 - @flights[0].from.ride
  spec gets_back = @flights[@flights.size - 1].arrives + 30 + @flights[@flights.size - 1].to.ride
  claim (result.start + @flights[0].from.offset) % 1440 == 18 * 60
  claim 9 * 60 <= leaves_home - result.start < 33 * 60
  claim (result.end - gets_back - 1440).abs() <= 30

  pick_up = @first().working_time().start - @home().ride
  latest_start = pick_up - 9 * hour
  start = latest_start - clock.minute_of_day(latest_start + @home().offset - 18 * hour)
  back = @last().working_time().end + @last().to.ride
  Span { start, end: clock.round_to(back + day, hour) }
}

pub fn Roster.duties(self) -> List<Duty> {
  claim every flight in @flights {
    any duty in result { duty.span.covers(flight.working_time()) }
  }

  claim every duty in result {
    any flight in @flights {
      duty.span.start < flight.departs and flight.arrives < duty.span.end
    }
  }

  // Each duty has the rides of the places where it really starts and ends.
  claim every duty in result {
    any flight in @flights {
      flight.from == duty.from and duty.span.start == flight.departs - 60
    }
  }

  claim every duty in result {
    any flight in @flights {
      flight.to == duty.to and duty.span.end == flight.arrives + 30
    }
  }

  // The duties are in order, with a rest at the hotel between any two.
  claim result.size >= 1
    and result[0].span.start == @flights[0].departs - 60
    and result[0].from == @flights[0].from
  claim every later in 0..result.size {
    every earlier in 0..later { has_two_hours_at_hotel(result[earlier], result[later]) }
  }

  // The crew is off between two flights just if that leaves them a rest.
  claim every i in 1..@flights.size { is_laid_out(result, @flights[i - 1], @flights[i]) }

  var duties = List<Duty>()
  for i, flight in @flights {
    invariant (i == 0) == duties.is_empty()

    invariant if i > 0 {
      duties[duties.size - 1].span.start <= @flights[i - 1].departs - 60
    }

    invariant if i > 0 {
      duties[duties.size - 1].span.end == @flights[i - 1].arrives + 30
        and duties[duties.size - 1].to == @flights[i - 1].to
    }

    invariant every k in 0..duties.size - 1 {
      duties[k].span.end + duties[k].to.ride <= duties[duties.size - 1].span.start
    }

    invariant every k in 1..i { is_laid_out(duties, @flights[k - 1], @flights[k]) }

    duty = Duty { from: flight.from, to: flight.to, span: flight.working_time() }
    if duties.last() is some(previous) and not has_rest_between(previous, duty) {
      duties[duties.size - 1] = joined(previous, duty)
    } else {
      duties.push(duty)
    }
  }

  duties
}

// Either one duty spans the time between two flights, or one ends after the first, another starts
// before the second, and no duty or ride comes between them.
pub spec fn is_laid_out(duties: [Duty], inbound: Flight, outbound: Flight) -> Bool {
  (off, on, ride) = (inbound.arrives + 30, outbound.departs - 60, inbound.to.ride)
  if on - off - 2 * ride < shortest_rest {
    any duty in duties {
      duty.span.start <= inbound.arrives and outbound.departs <= duty.span.end
    }
  } else {
    (any duty in duties {
      duty.span.start <= inbound.arrives and duty.span.end == off and duty.to.ride == ride
    })
      and (any duty in duties {
        duty.span.start == on and outbound.departs <= duty.span.end and duty.from.ride == ride
      })
      and every duty in duties {
        (duty.span.end <= off and duty.span.end + duty.to.ride <= off + ride)
          or (duty.span.start >= on and duty.span.start - duty.from.ride >= on - ride)
      }
  }
}

pub spec fn has_two_hours_at_hotel(earlier: Duty, later: Duty) -> Bool {
  earlier.span.end + earlier.to.ride + 120 <= later.span.start - later.from.ride
}

fn has_rest_between(earlier: Duty, later: Duty) -> Bool {
  later.door_to_door().start - earlier.door_to_door().end >= shortest_rest
}

fn joined(earlier: Duty, later: Duty) -> Duty {
  span = Span { start: earlier.span.start, end: later.span.end }
  Duty { from: earlier.from, to: later.to, span }
}

pub fn Roster.layovers(self) -> List<Layover> {
  claim result.size == @duties().size - 1
  claim every i, layover in result {
    layover.span.start == @duties()[i].span.end
      and layover.span.end == @duties()[i + 1].span.start
      and layover.place == @duties()[i].to
  }

  duties = @duties()
  List.filled_by(duties.size - 1, i => Layover {
    place: duties[i].to,
    span: Span { start: duties[i].span.end, end: duties[i + 1].span.start },
  })
}
