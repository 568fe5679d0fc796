// The plan that the page suggests for a strategy.
import ./light_advice
import ./plan { Clip, Plan }
import ./roster { Roster, in_order }
import ./sleep_advice { has_proper_sleep, is_free_night, is_short_night, sleep_or_nap }
import ./span { Span }
import ./strategy { Strategy }

// The plan that's shown, which follows the suggestion until it has been edited.
pub fn plan_for(roster: Roster, strategy: Strategy, edits: List<Clip>?) -> Plan {
  claim if edits is none { result == suggest(roster, strategy) }
  claim if edits is some(clips) { result == Plan(roster, clips) }

  if edits is some(clips) { Plan(roster, clips) } else { suggest(roster, strategy) }
}

pub fn suggest(roster: Roster, strategy: Strategy) -> Plan {
  claim result.duties == roster.duties() and result.window == roster.window()

  // Suggested sleep never overlaps a duty, or the ride to or from it.
  claim every clip in result.clips {
    every duty in roster.duties() {
      clip.kind.lane != :rest
        or clip.span.end <= duty.span.start - duty.from.ride
        or clip.span.start >= duty.span.end + duty.to.ride
    }
  }

  // Every night that's free, by the plan's own clock, is slept from 23:00 to 07:00.
  claim every night: Span {
    if is_free_night(roster, strategy, night) {
      result.clips.has(Clip { kind: :sleep, span: night })
    }
  }

  // A last night that an early start cuts short is slept for as long as there's room.
  claim every night: Span {
    if is_short_night(roster, strategy, night) { result.clips.has(sleep_or_nap(night)) }
  }

  // The harm would be to send a crew to work unslept. They get five hours or more at a stretch
  // before the trip, and in any layover of 18 hours or more.
  claim has_proper_sleep(result.clips, roster.window().start, roster.duties()[0].span.start)
  claim every layover in roster.layovers() {
    if layover.span.end - layover.span.start >= 18 * 60 {
      has_proper_sleep(result.clips, layover.span.start, layover.span.end)
    }
  }

  sleeps = sleep_advice.sleeps(roster, strategy)
  spec proposed = sleeps
  wanted = sleeps + light_advice.lights(roster, strategy, Plan(roster, sleeps))
  suggested = Plan(roster, wanted)

  // The sleeps come first and don't overlap, so the plan keeps each one that's on the timeline.
  prove every i, clip in proposed { wanted[i] == clip and plan.is_unopposed(wanted, i) }
  prove every clip in proposed {
    if roster.window().covers(clip.span) { suggested.clips.has(clip) }
  }

  spec duties = roster.duties()
  proof in_order(roster, roster.flights.size)
  prove every duty in duties { duty.span.start <= roster.window().end }
  prove sleep_advice.sleeps_between(suggested.clips, duties, duties.size)
  suggested
}
