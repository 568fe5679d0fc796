// An edited clip stays with its stop when the flights change. Stop 0 is home before the first
// flight, and stop n is the time after flight n, until the next one if there is one.
import ./clock { Instant, day }
import ./plan { Clip, Plan, are_apart }
import ./roster { Flight, Roster, in_order, is_laid_out }
import ./span { Span }

// `kept` has an entry for each of the flights before: its index among the flights after, or none if
// it was removed.
pub data FlightChange { before: Roster, after: Roster, kept: List<Int?> }
  where kept.size == before.flights.size and are_distinct_indexes(kept, after.flights.size)

fn are_distinct_indexes(kept: [Int?], size: Int) -> Bool {
  for i, entry in kept {
    if entry is some(index) and (index < 0 or index >= size or kept[..i].has(entry)) {
      return false
    }
  }

  true
}

// The plan that some edited clips make after the change. Only what was on show is taken along, so
// nothing that had been cut off comes back.
pub fn FlightChange.carry(self, clips: [Clip]) -> Plan {
  claim result.duties == @after.duties() and result.window == @after.window()

  // An edited clip never ends up at another stop, and no clip comes from nowhere.
  claim every clip in result.clips {
    any was in Plan(@before, clips).clips { stayed_with_stop(self, was, clip) }
  }

  // A layover whose arrival, departure and ride are as they were keeps every clip just as it was.
  claim every was in Plan(@before, clips).clips {
    if is_in_same_layover(self, was) { result.clips.has(was) }
  }

  shown = Plan(@before, clips)
  var plan = Plan(@after, [])
  for i, clip in shown.clips {
    invariant every part in plan.clips {
      any k in 0..i { stayed_with_stop(self, shown.clips[k], part) }
    }

    invariant every k in 0..i {
      if is_in_same_layover(self, shown.clips[k]) { plan.clips.has(shown.clips[k]) }
    }

    proof still_has_time(self, shown, plan, clip)
    prove every k in 0..i {
      every part in plan.clips {
        if is_in_same_layover(self, clip) and stayed_with_stop(self, shown.clips[k], part) {
          are_apart(clip, part)
        }
      }
    } by {
      stay_apart(self, clip, shown.clips[k], part)
    }

    if @moved(clip) is some(part) { _ = plan.add(part) }
  }

  plan
}

// The clip at its stop's new time, and cut to that stop. It's none if the stop has gone.
fn FlightChange.moved(self, clip: Clip) -> Clip? {
  proved require clip.span.length() > 0
  proved require every flight in @before.flights { clip.span.is_clear_of(flight.air()) }
  claim if result is some(part) { stayed_with_stop(self, clip, part) }
  claim if is_in_same_layover(self, clip) { result == clip }

  proof in_order(@before, @before.flights.size)
  from = stop_at(@before, clip.span.start)
  to = if from == 0 { 0 } else { (try @kept[from - 1]) + 1 }
  minutes = clock.round_to(anchor(@after, to) - anchor(@before, from), day)
  Clip { kind: clip.kind, span: try clip.span.shifted(minutes).overlap(time_at(@after, to)) }
}

fn stop_at(roster: Roster, at: Instant) -> Int {
  roster.flights.find_where(flight => at < flight.arrives) else roster.flights.size
}

// The moment that a stop's clips go by.
fn anchor(roster: Roster, stop: Int) -> Instant {
  if stop == 0 { roster.first().departs } else { roster.flights[stop - 1].arrives }
}

// As much of a stop as the timeline shows.
fn time_at(roster: Roster, stop: Int) -> Span {
  start = if stop == 0 { roster.window().start } else { roster.flights[stop - 1].arrives }
  Span { start, end: roster.flights.get(stop)?.departs else roster.window().end }
}

// `clip` is all or part of `was`. It's at the same stop, and has moved by the days that the stop
// has.
spec fn stayed_with_stop(change: FlightChange, was: Clip, clip: Clip) -> Bool {
  (before, after) = (change.before.flights, change.after.flights)
  is_at_home = was.span.end <= before[0].departs
    and clip.span.end <= after[0].departs
    and moved_with(was, clip, after[0].departs - before[0].departs)

  is_at_home or any i in 0..before.size {
    change.kept[i] is some(j)
      and is_after_flight(before, i, was)
      and is_after_flight(after, j, clip)
      and moved_with(was, clip, after[j].arrives - before[i].arrives)
  }
}

spec fn is_in_same_layover(change: FlightChange, clip: Clip) -> Bool {
  (before, after) = (change.before.flights, change.after.flights)
  any i in 0..before.size - 1 {
    change.kept[i] is some(j)
      and j < after.size - 1
      and is_after_flight(before, i, clip)
      and after[j].arrives == before[i].arrives
      and after[j + 1].departs == before[i + 1].departs
      and after[j].to.ride == before[i].to.ride
  }
}

spec fn is_after_flight(flights: [Flight], index: Int, clip: Clip) -> Bool {
  flights[index].arrives <= clip.span.start
    and (index == flights.size - 1 or clip.span.end <= flights[index + 1].departs)
}

spec fn moved_with(was: Clip, clip: Clip, minutes: Int) -> Bool {
  whole_days = (minutes + 720).floor_div(1440) * 1440
  clip.kind == was.kind
    and was.span.start + whole_days <= clip.span.start
    and clip.span.end <= was.span.end + whole_days
}

// The rest of this file is lemmas for `carry`.

// No duty or ride can have come into a layover that's the same.
proof fn still_has_time(change: FlightChange, before: Plan, after: Plan, clip: Clip) {
  require before.duties == change.before.duties() and before.clips.has(clip)
  require after.duties == change.after.duties() and after.window == change.after.window()
  claim if is_in_same_layover(change, clip) { after.has_time_for(clip) }

  in_order(change.after, change.after.flights.size)
  (from, to) = (change.before.flights, change.after.flights)
  prove every i in 1..from.size { is_laid_out(before.duties, from[i - 1], from[i]) }
  prove every j in 1..to.size { is_laid_out(after.duties, to[j - 1], to[j]) }
  prove every i in 0..from.size - 1 {
    if is_after_flight(from, i, clip) { is_off_between(from[i], from[i + 1], clip) }
  } by {
    was_off(before, from[i], from[i + 1], clip)
  }

  prove every j in 0..to.size - 1 {
    if is_off_between(to[j], to[j + 1], clip) { after.has_time_for(clip) }
  }
}

// Nor can another clip have been moved onto one of its clips.
proof fn stay_apart(change: FlightChange, clip: Clip, other: Clip, part: Clip) {
  require are_apart(clip, other)
  claim if is_in_same_layover(change, clip) and stayed_with_stop(change, other, part) {
    are_apart(clip, part)
  }

  in_order(change.after, change.after.flights.size)
}

spec fn is_off_between(inbound: Flight, outbound: Flight, clip: Clip) -> Bool {
  (off, on, ride) = (inbound.arrives + 30, outbound.departs - 60, inbound.to.ride)
  margin = if clip.kind.lane == :rest { ride } else { 0 }
  on - off - 2 * ride >= 120 and off + margin <= clip.span.start and clip.span.end <= on - margin
}

proof fn was_off(plan: Plan, inbound: Flight, outbound: Flight, clip: Clip) {
  require plan.clips.has(clip) and is_laid_out(plan.duties, inbound, outbound)
  claim if inbound.arrives <= clip.span.start and clip.span.end <= outbound.departs {
    is_off_between(inbound, outbound, clip)
  }
}
