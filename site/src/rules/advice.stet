// The plan that the page suggests for a strategy.
import ./light_advice
import ./plan { Clip, Plan }
import ./roster { Roster }
import ./sleep_advice
import ./strategy { Strategy }

// The plan that's shown, which follows the suggestion until it has been edited.
pub fn plan_for(roster: Roster, strategy: Strategy, edits: List<Clip>?) -> Plan {
  claim if edits is none { result == suggest(roster, strategy) }
  claim if edits is some(clips) { result == Plan(roster, clips) }

  if edits is some(clips) { Plan(roster, clips) } else { suggest(roster, strategy) }
}

pub fn suggest(roster: Roster, strategy: Strategy) -> Plan {
  // Suggested sleep never overlaps a duty, or the ride to or from it.
  claim every clip in result.clips {
    every duty in roster.duties() {
      clip.kind.lane != :rest
        or clip.span.end <= duty.span.start - duty.from.ride
        or clip.span.start >= duty.span.end + duty.to.ride
    }
  }

  sleeps = sleep_advice.sleeps(roster, strategy)
  Plan(roster, sleeps + light_advice.lights(roster, strategy, Plan(roster, sleeps)))
}
