// Moving one flight, with its breaks. The other flights, any changes of clocks and the edited clips
// stay where they are.
import ./clock { day, hour }
import ./document { Document }
import ./edited_plans { Outcome, added_sleep, carry_over }
import ./plan { Clip, Plan }
import ./roster { Flight, Place, Roster, earliest_instant, latest_instant, max_trip_days }
import ./stops { FlightChange, clear_of_work, is_after_flight, stayed_with_stop, stop_at }
import ./strategy { Strategy }
import ./wording

part flight_moves_lemmas

pub table Nudge   | minutes: Int | label: Str {
  hour_earlier    | -hour        | "An hour earlier"
  quarter_earlier | -15          | "A quarter of an hour earlier"
  quarter_later   | 15           | "A quarter of an hour later"
  hour_later      | hour         | "An hour later"
}

// What a flight would run into. The places are the stops before and after it.
pub type Obstacle =
  | earlier_flight
  | later_flight
  | earlier_change(Place)
  | later_change(Place)
  | too_many_days
  | out_of_range

claim every nudge: Nudge {
  nudge.minutes == match nudge {
    :hour_earlier => -60
    :quarter_earlier => -15
    :quarter_later => 15
    :hour_later => 60
  }
}

spec fn has_room(flights: [Flight], index: Int, minutes: Int) -> Bool {
  (flight, last) = (flights[index], flights.size - 1)
  (departs, arrives) = (flight.departs + minutes, flight.arrives + minutes)
  trip_starts = if index == 0 { departs } else { flights[0].departs }
  trip_ends = if index == last { arrives } else { flights[last].arrives }
  (index == 0 or flights[index - 1].arrives <= departs)
    and (index == last or arrives <= flights[index + 1].departs)
    and (if flight.from.clock_change is some(change) { change.at < departs })
    and (if flight.to.clock_change is some(change) { arrives < change.at })
    and trip_ends - trip_starts <= 14 * 1440
    and earliest_instant <= departs
    and arrives <= latest_instant
}

// A place holds its ride and its change of clocks, so those are as they were too.
spec fn only_moved(before: [Flight], after: [Flight], index: Int, minutes: Int) -> Bool {
  (was, now) = (before[index], after[index])
  after.size == before.size
    and now.departs == was.departs + minutes
    and now.arrives - now.departs == was.arrives - was.departs
    and now.from == was.from
    and now.to == was.to
    and now.breaks == was.breaks
    and every i, other in before { i == index or after[i] == other }
}

// A suggested plan is still suggested, and an edited one is still edited. None of its clips has
// moved, each has lost only what no longer fits, and all that it has gained is sleep for added
// time.
spec fn plan_is_preserved(
  before: Document,
  after: Document,
  strategy: Strategy,
  gained: [Clip],
) -> Bool {
  match (before.edits(strategy), after.edits(strategy)) {
    (none, none) => true
    (some(clips), some(saved)) => if Plan(after.roster, saved) returns shown {
      (every clip in gained { shown.clips.has(clip) })
        and if Plan(before.roster, clips) returns was {
          is_only_cut_to_fit(was.clips, gained, shown)
        }
    }
    else => false
  }
}

spec fn is_part_of(part: Clip, whole: Clip) -> Bool {
  part.kind == whole.kind and whole.span.covers(part.span)
}

// Apart from those that it has gained, each of the plan's clips is all or part of one that was
// shown, at the same time. No part that the plan has time for is lost.
spec fn is_only_cut_to_fit(shown: [Clip], gained: [Clip], plan: Plan) -> Bool {
  (every clip in plan.clips {
    gained.has(clip) or any was in shown { is_part_of(clip, was) }
  })
    and every was in shown {
      every part: Clip {
        if is_part_of(part, was) and plan.has_time_for(part) {
          any clip in plan.clips { is_part_of(part, clip) }
        }
      }
    }
}

// The flight moves all the way, or not at all.
pub fn move(before: Document, index: Size, nudge: Nudge) -> Outcome {
  require index < before.roster.flights.size
  claim succeeds == has_room(before.roster.flights, index, nudge.minutes)
  claim if succeeds {
    only_moved(before.roster.flights, result.document.roster.flights, index, nudge.minutes)
  }

  claim if succeeds {
    every strategy: Strategy {
      if added_sleep(before.roster, result.document.roster, strategy) returns gained {
        plan_is_preserved(before, result.document, strategy, gained)
      }
    }
  }

  after = moved(before.roster, index, nudge.minutes)
  kept = List<Int?>.filled_by(after.flights.size, i => some(i))
  change = FlightChange { before: before.roster, after, kept }
  outcome = carry_over(before, change)
  spec next = outcome.document
  prove every strategy: Strategy {
    if added_sleep(before.roster, next.roster, strategy) returns gained {
      plan_is_preserved(before, next, strategy, gained)
    }
  } by {
    slight_change_preserves_plan(before, change, next, strategy)
  }

  outcome
}

fn moved(roster: Roster, index: Size, minutes: Int) -> Roster {
  require index < roster.flights.size
  claim succeeds == has_room(roster.flights, index, minutes)
  claim if succeeds { only_moved(roster.flights, result.flights, index, minutes) }

  was = roster.flights[index]
  (departs, arrives) = (was.departs + minutes, was.arrives + minutes)
  if departs < earliest_instant or arrives > latest_instant { fail Obstacle.out_of_range }
  if was.from.clock_change is some(change) and departs <= change.at {
    fail Obstacle.earlier_change(was.from)
  }

  if was.to.clock_change is some(change) and change.at <= arrives {
    fail Obstacle.later_change(was.to)
  }

  var flights = copy roster.flights
  flights[index] = Flight { ..was, departs, arrives }
  Roster(flights) catch problem {
    fail match problem {
      :out_of_order(later) if later == index => Obstacle.earlier_flight
      :out_of_order(_) => Obstacle.later_flight
      :too_many_days => Obstacle.too_many_days
      :no_flights | :too_many_flights | :change_at_end => panic("moving a flight broke its roster")
    }
  }
}

pub fn Obstacle.explain(self) -> Text {
  match self {
    :earlier_flight => "It can't take off before the flight before it has landed."
    :later_flight => "It can't land after the next flight takes off."
    :earlier_change(place) => "It has to take off after the clocks change in {wording.name(place)}."
    :later_change(place) => "It has to land before the clocks change in {wording.name(place)}."
    :too_many_days => "A trip can last up to {max_trip_days} days."
    :out_of_range => "Its dates have to be in the years 2000 to 2099."
  }
}
