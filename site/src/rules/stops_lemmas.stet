// The lemmas for `FlightChange.carry`.
part of stops

pub proof fn clear_of_work(roster: Roster, plan: Plan, clip: Clip) {
  require plan.duties == roster.duties() and plan.has_time_for(clip)
  claim every flight in roster.flights { clip.span.is_clear_of(flight.working_time()) }

  prove every duty in plan.duties { clip.span.is_clear_of(duty.span) }
}

// No duty or ride can have come into a layover that's the same.
proof fn still_has_time(change: FlightChange, before: Plan, after: Plan, clip: Clip) {
  require before.duties == change.before.duties() and before.clips.has(clip)
  require after.duties == change.after.duties() and after.window == change.after.window()
  claim if is_in_same_layover(change, clip) { after.has_time_for(clip) }

  in_order(change.after, change.after.flights.size)
  (from, to) = (change.before.flights, change.after.flights)
  prove every i in 1..from.size { is_laid_out(before.duties, from[i - 1], from[i]) }
  prove every j in 1..to.size { is_laid_out(after.duties, to[j - 1], to[j]) }
  prove every i in 0..from.size - 1 {
    if is_after_flight(from, i, clip) { is_off_between(from[i], from[i + 1], clip) }
  } by {
    was_off(before, from[i], from[i + 1], clip)
  }

  prove every j in 0..to.size - 1 {
    if is_off_between(to[j], to[j + 1], clip) { after.has_time_for(clip) }
  }
}

spec fn is_off_between(inbound: Flight, outbound: Flight, clip: Clip) -> Bool {
  (off, on, ride) = (inbound.arrives + 30, outbound.departs - 60, inbound.to.ride)
  margin = if clip.kind.lane == :rest { ride } else { 0 }
  on - off - 2 * ride >= 120 and off + margin <= clip.span.start and clip.span.end <= on - margin
}

proof fn was_off(plan: Plan, inbound: Flight, outbound: Flight, clip: Clip) {
  require plan.clips.has(clip) and is_laid_out(plan.duties, inbound, outbound)
  claim if inbound.arrives <= clip.span.start and clip.span.end <= outbound.departs {
    is_off_between(inbound, outbound, clip)
  }
}

// Nothing in the plan is in the way of any part of `was`, once it has moved with its stop.
spec fn is_unobstructed(change: FlightChange, was: Clip, plan: Plan) -> Bool {
  every part: Clip {
    if stayed_with_stop(change, was, part) and part.span.start < part.span.end {
      every other in plan.clips { are_apart(part, other) }
    }
  }
}

// Clips that were apart are still apart, since each stop's move together and stops don't overlap.
proof fn still_apart(change: FlightChange, was: Clip, other_was: Clip, part: Clip, other: Clip) {
  require are_apart(was, other_was)
  require was.span.start < was.span.end and other_was.span.start < other_was.span.end
  require stayed_with_stop(change, was, part) and stayed_with_stop(change, other_was, other)
  claim are_apart(part, other)

  in_order(change.after, change.after.flights.size)
}

proof fn none_in_the_way(change: FlightChange, done: [Clip], was: Clip, plan: Plan) {
  require was.span.start < was.span.end
  require every other_was in done {
    are_apart(was, other_was) and other_was.span.start < other_was.span.end
  }

  require every other in plan.clips {
    any other_was in done { stayed_with_stop(change, other_was, other) }
  }

  claim is_unobstructed(change, was, plan)

  prove every part: Clip {
    every other_was in done {
      every other in plan.clips {
        if stayed_with_stop(change, was, part) and stayed_with_stop(change, other_was, other) {
          are_apart(part, other)
        }
      }
    }
  } by {
    still_apart(change, was, other_was, part, other)
  }
}

spec fn hull(a: Clip, b: Clip) -> Clip {
  Clip {
    kind: a.kind,
    span: Span { start: min(a.span.start, b.span.start), end: max(a.span.end, b.span.end) },
  }
}

// A stop has no duty in the middle of it, so the time between two parts of a clip is free too.
proof fn free_between(change: FlightChange, plan: Plan, was: Clip, a: Clip, b: Clip) {
  require plan.duties == change.after.duties() and was.span.start < was.span.end
  require stayed_with_stop(change, was, a) and stayed_with_stop(change, was, b)
  require plan.has_time_for(a) and plan.has_time_for(b)
  claim stayed_with_stop(change, was, hull(a, b))
  claim plan.has_time_for(hull(a, b))

  in_order(change.before, change.before.flights.size)
  in_order(change.after, change.after.flights.size)
  prove stayed_with_stop(change, was, hull(a, b))
  prove every flight in change.after.flights {
    flight.arrives <= hull(a, b).span.start or hull(a, b).span.end <= flight.departs
  }
}

// So the longest part that's free, which is the one that a plan adds, takes in all the others.
proof fn longest_is_all(change: FlightChange, was: Clip, whole: Clip, before: Plan, after: Plan) {
  require before.duties == change.after.duties() and was.span.start < was.span.end
  require after.duties == before.duties and after.window == before.window
  require stayed_with_stop(change, was, whole) and is_unobstructed(change, was, before)
  require every part: Clip {
    if stayed_with_stop(change, was, part) and before.has_time_for(part) {
      whole.span.covers(part.span)
    }
  }

  require every part: Clip {
    if part.kind == whole.kind and whole.span.covers(part.span) and before.has_room_for(part) {
      after.clips.size > 0
        and after.clips[after.clips.size - 1].kind == whole.kind
        and whole.span.covers(after.clips[after.clips.size - 1].span)
        and after.clips[after.clips.size - 1].span.end
            - after.clips[after.clips.size - 1].span.start
          >= part.span.end - part.span.start
    }
  }

  claim keeps_all_that_fits(change, was, after)

  prove every part: Clip {
    if stayed_with_stop(change, was, part) and before.has_time_for(part) {
      after.clips.size > 0
        and after.clips[after.clips.size - 1].kind == part.kind
        and after.clips[after.clips.size - 1].span.covers(part.span)
    }
  } by {
    prove before.has_room_for(part)
    added = after.clips[after.clips.size - 1]
    free_between(change, before, was, part, added)
  }
}

spec fn is_after_added_time(change: FlightChange, clip: Clip) -> Bool {
  if added_time(change.before, change.after) is some(time) { time.end <= clip.span.start }
}

proof fn stays_after_added_time(change: FlightChange, was: Clip, clip: Clip) {
  require change.before.window().start <= was.span.start and stayed_with_stop(change, was, clip)
  claim is_after_added_time(change, clip)

  in_order(change.after, change.after.flights.size)
}
