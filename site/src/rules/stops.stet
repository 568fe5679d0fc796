// An edited clip stays with its stop when the flights change. Stop 0 is home before the first
// flight, and stop n is the time after flight n, until the next one if there is one.
import ./clock { Instant, day }
import ./plan { Clip, Plan, are_apart }
import ./roster { Flight, Roster, in_order, is_laid_out }
import ./span { Span }

part stops_lemmas

// `kept` has an entry for each of the flights before: its index among the flights after, or none if
// it was removed. `is_for_other_places` says that the flights after come from a form which was
// opened on a trip with other places than `before` has.
pub data FlightChange {
  before: Roster,
  after: Roster,
  kept: List<Int?>,
  is_for_other_places: Bool = false,
} where kept.size == before.flights.size and are_distinct_indexes(kept, after.flights.size)

fn are_distinct_indexes(kept: [Int?], size: Int) -> Bool {
  for i, entry in kept {
    if entry is some(index) and (index < 0 or index >= size or kept[..i].has(entry)) {
      return false
    }
  }

  true
}

// What's left of an edited plan after the change. Only what was on show is taken along, so nothing
// that had been cut off comes back.
pub fn FlightChange.carry(self, shown: Plan) -> Plan {
  proved require shown.duties == @before.duties() and shown.window == @before.window()
  claim result.duties == @after.duties() and result.window == @after.window()

  // An edited clip never ends up at another stop, and no clip comes from nowhere.
  claim every clip in result.clips {
    any was in shown.clips { stayed_with_stop(self, was, clip) }
  }

  // A layover whose arrival, departure and ride are as they were keeps every clip just as it was.
  claim every was in shown.clips {
    if is_in_same_layover(self, was) { result.clips.has(was) }
  }

  // At any stop that's still there, a clip loses only what no longer fits.
  claim every was in shown.clips { keeps_all_that_fits(self, was, result) }

  // None ends up in the time that's added at the start.
  claim every clip in result.clips { is_after_added_time(self, clip) }

  var plan = Plan(@after, [])
  for i, clip in shown.clips {
    // All that's in the plan came from the clips before this one, so none of it is in this one's
    // way.
    invariant every part in plan.clips {
      any k in 0..i { stayed_with_stop(self, shown.clips[k], part) }
    }

    invariant every k in 0..i {
      if is_in_same_layover(self, shown.clips[k]) { plan.clips.has(shown.clips[k]) }
    }

    invariant every k in 0..i { keeps_all_that_fits(self, shown.clips[k], plan) }

    proof still_has_time(self, shown, plan, clip)
    prove is_unobstructed(self, clip, plan) by {
      none_in_the_way(self, shown.clips[..i], clip, plan)
    }

    proof clear_of_work(@before, shown, clip)
    spec so_far = plan
    if @moved(clip) is some(part) {
      _ = plan.add(part)
      proof longest_is_all(self, clip, part, so_far, plan)
    }
  }

  prove every clip in plan.clips {
    every was in shown.clips {
      if stayed_with_stop(self, was, clip) { is_after_added_time(self, clip) }
    }
  } by {
    stays_after_added_time(self, was, clip)
  }

  plan
}

// The clip at its stop's new time, and cut to that stop. It's none if the stop has gone.
fn FlightChange.moved(self, clip: Clip) -> Clip? {
  proved require clip.span.length() > 0
  proved require every flight in @before.flights { clip.span.is_clear_of(flight.air()) }
  claim if result is some(part) { stayed_with_stop(self, clip, part) }
  claim if is_in_same_layover(self, clip) { result == clip }
  claim every part: Clip {
    if part.span.start < part.span.end
        and stayed_with_stop(self, clip, part)
        and @after.window().covers(part.span) {
      result is some(whole) and whole.span.covers(part.span)
    }
  }

  proof in_order(@before, @before.flights.size)
  from = stop_at(@before, clip.span.start)
  to = if from == 0 { 0 } else { (try @kept[from - 1]) + 1 }
  minutes = clock.round_to(anchor(@after, to) - anchor(@before, from), day)
  Clip { kind: clip.kind, span: try clip.span.shifted(minutes).overlap(time_at(@after, to)) }
}

// The time at home that the timeline gains at its start, which none of home's clips can move into.
pub fn added_time(before: Roster, after: Roster) -> Span? {
  minutes = clock.round_to(anchor(after, 0) - anchor(before, 0), day)
  (start, end) = (after.window().start, min(before.window().start + minutes, anchor(after, 0)))
  if start < end { Span { start, end } } else { none }
}

pub fn stop_at(roster: Roster, at: Instant) -> Int {
  roster.flights.find_where(flight => at < flight.arrives) else roster.flights.size
}

// The moment that a stop's clips go by.
fn anchor(roster: Roster, stop: Int) -> Instant {
  if stop == 0 { roster.first().departs } else { roster.flights[stop - 1].arrives }
}

// As much of a stop as the timeline shows.
fn time_at(roster: Roster, stop: Int) -> Span {
  start = if stop == 0 { roster.window().start } else { roster.flights[stop - 1].arrives }
  Span { start, end: roster.flights.get(stop)?.departs else roster.window().end }
}

// `clip` is all or part of `was`. It's at the same stop, and has moved by the days that the stop
// has.
pub spec fn stayed_with_stop(change: FlightChange, was: Clip, clip: Clip) -> Bool {
  (before, after) = (change.before.flights, change.after.flights)
  is_at_home = was.span.end <= before[0].departs
    and clip.span.end <= after[0].departs
    and moved_with(was, clip, after[0].departs - before[0].departs)

  is_at_home or any i in 0..before.size {
    change.kept[i] is some(j)
      and is_after_flight(before, i, was)
      and is_after_flight(after, j, clip)
      and moved_with(was, clip, after[j].arrives - before[i].arrives)
  }
}

// The plan has every part of `was` that could have stayed with its stop.
spec fn keeps_all_that_fits(change: FlightChange, was: Clip, plan: Plan) -> Bool {
  every part: Clip {
    if stayed_with_stop(change, was, part) and plan.has_time_for(part) {
      any clip in plan.clips { clip.kind == part.kind and clip.span.covers(part.span) }
    }
  }
}

spec fn is_in_same_layover(change: FlightChange, clip: Clip) -> Bool {
  (before, after) = (change.before.flights, change.after.flights)
  any i in 0..before.size - 1 {
    change.kept[i] is some(j)
      and j < after.size - 1
      and is_after_flight(before, i, clip)
      and after[j].arrives == before[i].arrives
      and after[j + 1].departs == before[i + 1].departs
      and after[j].to.ride == before[i].to.ride
  }
}

pub spec fn is_after_flight(flights: [Flight], index: Int, clip: Clip) -> Bool {
  flights[index].arrives <= clip.span.start
    and (index == flights.size - 1 or clip.span.end <= flights[index + 1].departs)
}

spec fn moved_with(was: Clip, clip: Clip, minutes: Int) -> Bool {
  whole_days = (minutes + 720).floor_div(1440) * 1440
  clip.kind == was.kind
    and was.span.start + whole_days <= clip.span.start
    and clip.span.end <= was.span.end + whole_days
}
