// What's saved: a roster, and whichever of its plans have been edited by hand.
import json { Json }
import ./advice
import ./plan { Clip, Plan }
import ./roster { Roster }
import ./span { Span }
import ./stops { FlightChange }
import ./strategy { Strategy }

// A plan with no clips of its own follows the suggestion. Edited clips are only wishes, and are cut
// to fit the roster when a Plan is made of them.
pub data Document {
  roster: Roster,
  home_clips: List<Clip>? = none,
  adapt_clips: List<Clip>? = none,
}

pub Document is Json

pub fn Document.edits(self, strategy: Strategy) -> read List<Clip>? {
  claim result == match strategy {
    :home => @home_clips
    :adapt => @adapt_clips
  }

  if strategy == :home { @home_clips } else { @adapt_clips }
}

pub fn Document.set_edits(edit self, strategy: Strategy, take clips: List<Clip>?) {
  claim @edits(strategy) == clips
  claim @edits(strategy.other()) == old @edits(strategy.other()) and @roster == old @roster

  if strategy == :home { @home_clips = clips } else { @adapt_clips = clips }
}

pub fn Document.has_edits(self) -> Bool { @home_clips is not none or @adapt_clips is not none }

// Edited clips stay with their stops. `kept` says where each flight is in the new roster, if it is.
pub fn Document.with_roster(self, roster: Roster, kept: [Int?]) -> Document {
  claim result.roster == roster
  claim every strategy: Strategy {
    (result.edits(strategy) is none) == (@edits(strategy) is none)
  }

  // Each plan is saved with its own clips, as `carry` leaves them, and then any sleep for added
  // time. It's then shown as it's saved.
  claim every strategy: Strategy {
    if @edits(strategy) is some(before) and result.edits(strategy) is some(saved) {
      FlightChange { before: @roster, after: roster, kept }.carry(before) returns _
        and saved
          == FlightChange { before: @roster, after: roster, kept }.carry(before).clips
            + added_sleep(@roster, roster, strategy)
        and if Plan(roster, saved) returns shown { shown.clips == saved }
    }
  }

  // The harm would be an edited plan that stays awake just because the timeline has grown.
  claim every strategy: Strategy {
    if result.edits(strategy) is some(saved) {
      sleeps_as_suggested(@roster, roster, strategy, saved)
    }
  }

  change = FlightChange { before: @roster, after: roster, kept }
  Document {
    roster,
    home_clips: @home_clips.map(clips => carried(change, :home, clips)),
    adapt_clips: @adapt_clips.map(clips => carried(change, :adapt, clips)),
  }
}

// Whether `with_roster` would leave nothing of some clip that an edited plan shows.
pub fn Document.loses_clips_with(self, roster: Roster, kept: [Int?]) -> Bool {
  change = FlightChange { before: @roster, after: roster, kept }
  Strategy.all.any(
    it => @edits(it) is some(clips)
      and change.carry(clips).clips.size < Plan(@roster, clips).clips.size
  )
}

// Whether an edited plan would get sleep for time that these flights add at the start.
pub fn Document.gains_sleep_with(self, roster: Roster) -> Bool {
  Strategy.all.any(it => @edits(it) is not none and not added_sleep(@roster, roster, it).is_empty())
}

fn carried(change: FlightChange, strategy: Strategy, clips: [Clip]) -> List<Clip> {
  claim change.carry(clips) returns _
  claim result == change.carry(clips).clips + added_sleep(change.before, change.after, strategy)
  claim if Plan(change.after, result) returns shown { shown.clips == result }

  both = change.carry(clips).clips + added_sleep(change.before, change.after, strategy)
  spec gained = added_sleep(change.before, change.after, strategy)
  proof plan.reopens_with(change.after, change.carry(clips), gained, both)
  both
}

// What the suggestion has of sleep and naps in the time that's added at the start of the timeline.
pub fn added_sleep(before: Roster, after: Roster, strategy: Strategy) -> List<Clip> {
  claim sleeps_as_suggested(before, after, strategy, result)
  claim every clip in result { is_added_sleep(before, after, strategy, clip) }

  time = stops.added_time(before, after) else return []
  advice.suggest(after, strategy).sleep_during(time)
}

// The time is at home on the new timeline, and before the old one began. That's once the old one
// has moved by as many whole days as home's clips do.
spec fn is_added(before: Roster, after: Roster, time: Span) -> Bool {
  (was, now) = (before.flights[0].departs, after.flights[0].departs)
  whole_days = (now - was + 720).floor_div(1440) * 1440
  after.window().start <= time.start and time.end <= min(now, before.window().start + whole_days)
}

// The clips have all the sleep and naps that are suggested for the added time.
pub spec fn sleeps_as_suggested(
  before: Roster,
  after: Roster,
  strategy: Strategy,
  clips: [Clip],
) -> Bool {
  every suggested in advice.suggest(after, strategy).clips {
    every part: Span {
      if suggested.kind.lane == :rest
          and suggested.span.covers(part)
          and part.end - part.start >= 15
          and is_added(before, after, part) {
        any clip in clips { clip.kind == suggested.kind and clip.span.covers(part) }
      }
    }
  }
}

// It's in the added time, and is all or part of a sleep or a nap that's suggested there.
pub spec fn is_added_sleep(before: Roster, after: Roster, strategy: Strategy, clip: Clip) -> Bool {
  clip.kind.lane == :rest
    and is_added(before, after, clip.span)
    and any suggested in advice.suggest(after, strategy).clips {
      clip.kind == suggested.kind and suggested.span.covers(clip.span)
    }
}
