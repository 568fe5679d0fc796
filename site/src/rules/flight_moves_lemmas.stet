// What the proof of `move` needs.
part of flight_moves

// Every flight is kept, and none takes off or lands more than an hour from when it did.
spec fn is_slight(change: FlightChange) -> Bool {
  change.after.flights.size == change.before.flights.size
    and every i, was in change.before.flights {
      change.kept[i] == i
        and -60 <= change.after.flights[i].departs - was.departs <= 60
        and -60 <= change.after.flights[i].arrives - was.arrives <= 60
    }
}

// Such a change moves no stop by half a day, so its clips are carried over at the same times.
proof fn carry_shifts_no_clip(change: FlightChange, shown: Plan) {
  require is_slight(change)
  require shown.duties == change.before.duties() and shown.window == change.before.window()
  claim is_only_cut_to_fit(shown.clips, [], change.carry(shown))

  carried = change.carry(shown)
  prove every clip in carried.clips {
    every was in shown.clips {
      if stayed_with_stop(change, was, clip) { is_part_of(clip, was) }
    }
  }

  prove every was in shown.clips {
    every part: Clip {
      if is_part_of(part, was) and carried.has_time_for(part) {
        stayed_with_stop(change, was, part)
      }
    }
  } by {
    is_not_jumped(change, shown, carried, was, part)
  }
}

// That's still so once the plan has gained some clips.
proof fn added_sleep_changes_no_clip(shown: [Clip], cut: Plan, gained: [Clip], plan: Plan) {
  require is_only_cut_to_fit(shown, [], cut) and plan.clips == cut.clips + gained
  require plan.duties == cut.duties and plan.window == cut.window
  claim is_only_cut_to_fit(shown, gained, plan)
  claim every clip in gained { plan.clips.has(clip) }
}

// A duty lasts over an hour, so a slight change can't take a flight right past a clip.
proof fn is_not_jumped(change: FlightChange, before: Plan, after: Plan, was: Clip, part: Clip) {
  require is_slight(change) and before.duties == change.before.duties()
  require after.duties == change.after.duties() and before.has_time_for(was)
  require is_part_of(part, was) and after.has_time_for(part)
  claim stayed_with_stop(change, was, part)

  clear_of_work(change.before, before, was)
  clear_of_work(change.after, after, part)
  stop = stop_at(change.before, was.span.start)
  prove stop == 0 or is_after_flight(change.before.flights, stop - 1, was)
  prove stop == 0 or is_after_flight(change.after.flights, stop - 1, part)
}

// So each plan comes through such a change as `move` claims.
proof fn slight_change_preserves_plan(
  before: Document,
  change: FlightChange,
  after: Document,
  strategy: Strategy,
) {
  require change.before == before.roster and is_slight(change)
  require after == carry_over(before, change).document
  claim if added_sleep(before.roster, after.roster, strategy) returns gained {
    plan_is_preserved(before, after, strategy, gained)
  }

  if before.edits(strategy) is some(clips) and after.edits(strategy) is some(saved) {
    carry_shifts_no_clip(change, Plan(before.roster, clips))
    prove change.carry(Plan(before.roster, clips)) returns _
    if added_sleep(before.roster, after.roster, strategy) returns gained
        and Plan(after.roster, saved) returns shown
        and Plan(before.roster, clips) returns was
        and change.carry(was) returns cut {
      added_sleep_changes_no_clip(was.clips, cut, gained, shown)
    }
  }
}
