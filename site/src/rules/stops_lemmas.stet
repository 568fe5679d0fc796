// The lemmas for `FlightChange.carry`, and about what it does after a slight change.
part of stops

proof fn clear_of_flights(roster: Roster, plan: Plan, clip: Clip) {
  require plan.duties == roster.duties() and plan.clips.has(clip)
  claim every flight in roster.flights { clip.span.is_clear_of(flight.air()) }

  prove every duty in plan.duties { clip.span.is_clear_of(duty.span) }
}

// No duty or ride can have come into a layover that's the same.
proof fn still_has_time(change: FlightChange, before: Plan, after: Plan, clip: Clip) {
  require before.duties == change.before.duties() and before.clips.has(clip)
  require after.duties == change.after.duties() and after.window == change.after.window()
  claim if is_in_same_layover(change, clip) { after.has_time_for(clip) }

  in_order(change.after, change.after.flights.size)
  (from, to) = (change.before.flights, change.after.flights)
  prove every i in 1..from.size { is_laid_out(before.duties, from[i - 1], from[i]) }
  prove every j in 1..to.size { is_laid_out(after.duties, to[j - 1], to[j]) }
  prove every i in 0..from.size - 1 {
    if is_after_flight(from, i, clip) { is_off_between(from[i], from[i + 1], clip) }
  } by {
    was_off(before, from[i], from[i + 1], clip)
  }

  prove every j in 0..to.size - 1 {
    if is_off_between(to[j], to[j + 1], clip) { after.has_time_for(clip) }
  }
}

spec fn is_off_between(inbound: Flight, outbound: Flight, clip: Clip) -> Bool {
  (off, on, ride) = (inbound.arrives + 30, outbound.departs - 60, inbound.to.ride)
  margin = if clip.kind.lane == :rest { ride } else { 0 }
  on - off - 2 * ride >= 120 and off + margin <= clip.span.start and clip.span.end <= on - margin
}

proof fn was_off(plan: Plan, inbound: Flight, outbound: Flight, clip: Clip) {
  require plan.clips.has(clip) and is_laid_out(plan.duties, inbound, outbound)
  claim if inbound.arrives <= clip.span.start and clip.span.end <= outbound.departs {
    is_off_between(inbound, outbound, clip)
  }
}

// Nothing in the plan is in the way of any part of `was`, once it has moved with its stop.
spec fn is_unobstructed(change: FlightChange, was: Clip, plan: Plan) -> Bool {
  every part: Clip {
    if stayed_with_stop(change, was, part) and part.span.start < part.span.end {
      every other in plan.clips { are_apart(part, other) }
    }
  }
}

// Clips that were apart are still apart, since each stop's move together and stops don't overlap.
proof fn still_apart(change: FlightChange, was: Clip, other_was: Clip, part: Clip, other: Clip) {
  require are_apart(was, other_was)
  require was.span.start < was.span.end and other_was.span.start < other_was.span.end
  require stayed_with_stop(change, was, part) and stayed_with_stop(change, other_was, other)
  claim are_apart(part, other)

  in_order(change.after, change.after.flights.size)
}

proof fn none_in_the_way(change: FlightChange, done: [Clip], was: Clip, plan: Plan) {
  require was.span.start < was.span.end
  require every other_was in done {
    are_apart(was, other_was) and other_was.span.start < other_was.span.end
  }

  require every other in plan.clips {
    any other_was in done { stayed_with_stop(change, other_was, other) }
  }

  claim is_unobstructed(change, was, plan)

  prove every part: Clip {
    every other_was in done {
      every other in plan.clips {
        if stayed_with_stop(change, was, part) and stayed_with_stop(change, other_was, other) {
          are_apart(part, other)
        }
      }
    }
  } by {
    still_apart(change, was, other_was, part, other)
  }
}

spec fn hull(a: Clip, b: Clip) -> Clip {
  Clip {
    kind: a.kind,
    span: Span { start: min(a.span.start, b.span.start), end: max(a.span.end, b.span.end) },
  }
}

// A stop has no duty in the middle of it, so the time between two parts of a clip is free too.
proof fn free_between(change: FlightChange, plan: Plan, was: Clip, a: Clip, b: Clip) {
  require plan.duties == change.after.duties() and was.span.start < was.span.end
  require stayed_with_stop(change, was, a) and stayed_with_stop(change, was, b)
  require plan.has_time_for(a) and plan.has_time_for(b)
  claim stayed_with_stop(change, was, hull(a, b))
  claim plan.has_time_for(hull(a, b))

  in_order(change.before, change.before.flights.size)
  in_order(change.after, change.after.flights.size)
  prove stayed_with_stop(change, was, hull(a, b))
  prove every flight in change.after.flights {
    flight.arrives <= hull(a, b).span.start or hull(a, b).span.end <= flight.departs
  }
}

// So the longest part that's free, which is the one that a plan adds, takes in all the others.
proof fn longest_is_all(change: FlightChange, was: Clip, whole: Clip, before: Plan, after: Plan) {
  require before.duties == change.after.duties() and was.span.start < was.span.end
  require after.duties == before.duties and after.window == before.window
  require stayed_with_stop(change, was, whole) and is_unobstructed(change, was, before)
  require every part: Clip {
    if stayed_with_stop(change, was, part) and before.has_time_for(part) {
      whole.span.covers(part.span)
    }
  }

  require every part: Clip {
    if part.kind == whole.kind and whole.span.covers(part.span) and before.has_room_for(part) {
      after.clips.size > 0
        and after.clips[after.clips.size - 1].kind == whole.kind
        and whole.span.covers(after.clips[after.clips.size - 1].span)
        and after.clips[after.clips.size - 1].span.end
            - after.clips[after.clips.size - 1].span.start
          >= part.span.end - part.span.start
    }
  }

  claim keeps_all_that_fits(change, was, after)

  prove every part: Clip {
    if stayed_with_stop(change, was, part) and before.has_time_for(part) {
      after.clips.size > 0
        and after.clips[after.clips.size - 1].kind == part.kind
        and after.clips[after.clips.size - 1].span.covers(part.span)
    }
  } by {
    prove before.has_room_for(part)
    added = after.clips[after.clips.size - 1]
    free_between(change, before, was, part, added)
  }
}

spec fn is_after_added_time(change: FlightChange, clip: Clip) -> Bool {
  if added_time(change.before, change.after) is some(time) { time.end <= clip.span.start }
}

proof fn stays_after_added_time(change: FlightChange, was: Clip, clip: Clip) {
  require change.before.window().start <= was.span.start and stayed_with_stop(change, was, clip)
  claim is_after_added_time(change, clip)

  in_order(change.after, change.after.flights.size)
}

// Every flight is kept, and none takes off or lands more than an hour from when it did.
pub spec fn FlightChange.is_slight(self) -> Bool {
  @after.flights.size == @before.flights.size and every i, was in @before.flights {
    @kept[i] == i
      and -60 <= @after.flights[i].departs - was.departs <= 60
      and -60 <= @after.flights[i].arrives - was.arrives <= 60
  }
}

spec fn is_part_of(part: Clip, whole: Clip) -> Bool {
  part.kind == whole.kind and whole.span.covers(part.span)
}

// Apart from those that it has gained, each of the plan's clips is all or part of one that was
// shown, at the same time. No part that the plan has time for is lost.
pub spec fn are_cut_in_place(shown: [Clip], gained: [Clip], plan: Plan) -> Bool {
  (every clip in plan.clips {
    gained.has(clip) or any was in shown { is_part_of(clip, was) }
  })
    and every was in shown {
      every part: Clip {
        if is_part_of(part, was) and plan.has_time_for(part) {
          any clip in plan.clips { is_part_of(part, clip) }
        }
      }
    }
}

pub proof fn leaves_clips_in_place(change: FlightChange, shown: Plan) {
  require change.is_slight()
  require shown.duties == change.before.duties() and shown.window == change.before.window()
  claim are_cut_in_place(shown.clips, [], change.carry(shown))

  carried = change.carry(shown)
  prove every clip in carried.clips {
    every was in shown.clips {
      if stayed_with_stop(change, was, clip) { is_part_of(clip, was) }
    }
  }

  prove every was in shown.clips {
    every part: Clip {
      if is_part_of(part, was) and carried.has_time_for(part) {
        stayed_with_stop(change, was, part)
      }
    }
  } by {
    is_not_jumped(change, shown, carried, was, part)
  }
}

// That's still so once the plan has gained some clips.
pub proof fn stay_in_place(shown: [Clip], cut: Plan, gained: [Clip], plan: Plan) {
  require are_cut_in_place(shown, [], cut) and plan.clips == cut.clips + gained
  require plan.duties == cut.duties and plan.window == cut.window
  claim are_cut_in_place(shown, gained, plan)
  claim every clip in gained { plan.clips.has(clip) }
}

// A duty lasts over an hour, so a slight change can't take a flight right past a clip.
proof fn is_not_jumped(change: FlightChange, before: Plan, after: Plan, was: Clip, part: Clip) {
  require change.is_slight() and before.duties == change.before.duties()
  require after.duties == change.after.duties() and before.has_time_for(was)
  require is_part_of(part, was) and after.has_time_for(part)
  claim stayed_with_stop(change, was, part)

  clear_of_work(change.before, before, was)
  clear_of_work(change.after, after, part)
  stop = stop_at(change.before, was.span.start)
  prove stop == 0 or is_after_flight(change.before.flights, stop - 1, was)
  prove stop == 0 or is_after_flight(change.after.flights, stop - 1, part)
}

proof fn clear_of_work(roster: Roster, plan: Plan, clip: Clip) {
  require plan.duties == roster.duties() and plan.has_time_for(clip)
  claim every flight in roster.flights { clip.span.is_clear_of(flight.working_time()) }

  prove every duty in plan.duties { clip.span.is_clear_of(duty.span) }
}
