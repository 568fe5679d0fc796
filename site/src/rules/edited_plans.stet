// What a change of flights does to the edited plans, and what the page says about that.
import ./advice
import ./document { Document }
import ./plan { Clip, Plan }
import ./roster { Roster }
import ./span { Span }
import ./stops { FlightChange }
import ./strategy { Strategy }

pub data Outcome {
  document: Document,
  cuts_clips: Bool,   // An edited plan has lost some or all of a clip.
  drops_clips: Bool,  // It has lost all of one, and not just to new times for the same stops.
  adds_sleep: Bool,   // It has gained sleep for time that was added at the start.
}

// One edited plan's clips.
data Carried {
  shown: List<Clip>,   // Before the change.
  stayed: List<Clip>,  // What's left of each of those, if anything is.
  gained: List<Clip>,  // The sleep for added time.
  saved: List<Clip>,   // After the change.
}

// Edited clips stay with their stops, and a plan that hasn't been edited follows the new flights.
pub fn carry_over(before: Document, change: FlightChange) -> Outcome {
  require change.before == before.roster
  claim result.document.roster == change.after
  claim every strategy: Strategy {
    (result.document.edits(strategy) is none) == (before.edits(strategy) is none)
  }

  // Each plan is saved with its own clips, as `carry` leaves them, and then any sleep for added
  // time. It's then shown as it's saved.
  claim every strategy: Strategy {
    if before.edits(strategy) is some(clips) and result.document.edits(strategy) is some(saved) {
      change.carry(Plan(change.before, clips)) returns _
        and saved
          == change.carry(Plan(change.before, clips)).clips
            + added_sleep(change.before, change.after, strategy)
        and if Plan(change.after, saved) returns shown { shown.clips == saved }
    }
  }

  // The harm would be an edited plan that stays awake just because the timeline has grown.
  claim every strategy: Strategy {
    if result.document.edits(strategy) is some(saved) {
      sleeps_as_suggested(change.before, change.after, strategy, saved)
    }
  }

  home = before.home_clips.map(clips => carried(change, :home, clips))
  adapt = before.adapt_clips.map(clips => carried(change, :adapt, clips))
  plans = [home, adapt].filter_map(it => it)
  Outcome {
    document: Document { roster: change.after, home_clips: home?.saved, adapt_clips: adapt?.saved },
    cuts_clips: plans.any(it => minutes_of(it.stayed) < minutes_of(it.shown)),
    drops_clips: can_drop_clips(change) and plans.any(it => it.stayed.size < it.shown.size),
    adds_sleep: plans.any(it => not it.gained.is_empty()),
  }
}

fn minutes_of(clips: [Clip]) -> Int { clips.sum(clip => clip.span.length()) }

// If every stop is still there, a clip that's left with no room has only been cut to fit.
fn can_drop_clips(change: FlightChange) -> Bool {
  change.is_for_other_places or change.kept.has(none)
}

// A move tells of a cut, since no stop can go.
pub fn Outcome.move_message(self) -> Text? {
  if @cuts_clips { "Edited clips were cut to fit the flight's new time." } else { none }
}

// The form tells of a drop, and always says that clips are cut to fit.
pub fn Outcome.form_message(self) -> Text? {
  if not @document.has_edits() { return none }
  kept = if @drops_clips {
    "Some edited clips were dropped. The rest stay with their stops"
  } else {
    "Edited plans keep each stop's clips"
  }

  added = if @adds_sleep { "Time that's added later in the trip" } else { "Any added time" }
  "{kept}, cut to fit. {added} stays empty, with no sleep."
}

// Both tell of added sleep, in a message of its own.
pub fn Outcome.sleep_message(self) -> Text? {
  if not @adds_sleep { return none }
  "Edited plans got the suggested sleep for the time that was added at the start of the timeline."
}

// A question that's asked before the change warns of a drop.
pub fn warning(before: Document, change: FlightChange) -> Text? {
  if not can_drop_clips(change) or not carry_over(before, change).drops_clips { return none }
  "Some edited clips will be dropped."
}

fn carried(change: FlightChange, strategy: Strategy, clips: [Clip]) -> Carried {
  claim change.carry(Plan(change.before, clips)) returns _
  claim result.saved
    == change.carry(Plan(change.before, clips)).clips
      + added_sleep(change.before, change.after, strategy)
  claim if Plan(change.after, result.saved) returns reopened { reopened.clips == result.saved }

  shown = Plan(change.before, clips)
  stayed = change.carry(shown)
  gained = added_sleep(change.before, change.after, strategy)
  saved = stayed.clips + gained
  proof plan.reopens_with(change.after, stayed, gained, saved)
  Carried { shown: shown.clips, stayed: stayed.clips, gained, saved }
}

// What the suggestion has of sleep and naps in the time that's added at the start of the timeline.
pub fn added_sleep(before: Roster, after: Roster, strategy: Strategy) -> List<Clip> {
  claim sleeps_as_suggested(before, after, strategy, result)
  claim every clip in result { is_added_sleep(before, after, strategy, clip) }

  // It fits the new flights, and none of it overlaps the rest.
  claim every i, clip in result {
    advice.suggest(after, strategy) returns _
      and advice.suggest(after, strategy).has_time_for(clip)
      and plan.is_unopposed(result, i)
  }

  time = stops.added_time(before, after) else return []
  advice.suggest(after, strategy).sleep_during(time)
}

// The time is at home on the new timeline, and before the old one began. That's once the old one
// has moved by as many whole days as home's clips do.
spec fn is_added(before: Roster, after: Roster, time: Span) -> Bool {
  (was, now) = (before.flights[0].departs, after.flights[0].departs)
  whole_days = (now - was + 720).floor_div(1440) * 1440
  after.window().start <= time.start and time.end <= min(now, before.window().start + whole_days)
}

// The clips have all the sleep and naps that are suggested for the added time.
pub spec fn sleeps_as_suggested(
  before: Roster,
  after: Roster,
  strategy: Strategy,
  clips: [Clip],
) -> Bool {
  every suggested in advice.suggest(after, strategy).clips {
    every part: Span {
      if suggested.kind.lane == :rest
          and suggested.span.covers(part)
          and part.end - part.start >= 15
          and is_added(before, after, part) {
        any clip in clips { clip.kind == suggested.kind and clip.span.covers(part) }
      }
    }
  }
}

// It's in the added time, and is all or part of a sleep or a nap that's suggested there.
pub spec fn is_added_sleep(before: Roster, after: Roster, strategy: Strategy, clip: Clip) -> Bool {
  clip.kind.lane == :rest
    and is_added(before, after, clip.span)
    and any suggested in advice.suggest(after, strategy).clips {
      clip.kind == suggested.kind and suggested.span.covers(clip.span)
    }
}
