// The plan that the page suggests for a strategy.
import ./light_advice
import ./plan { Plan }
import ./roster { Roster }
import ./sleep_advice
import ./strategy { Strategy }

pub fn suggest(roster: Roster, strategy: Strategy) -> Plan {
  // Suggested sleep never overlaps a duty, or the ride to or from it.
  claim every clip in result.clips {
    every duty in roster.duties() {
      clip.kind.lane != :rest
        or clip.span.end <= duty.span.start - duty.from.ride
        or clip.span.start >= duty.span.end + duty.to.ride
    }
  }

  sleeps = sleep_advice.sleeps(roster, strategy)
  Plan(roster, sleeps + light_advice.lights(roster, strategy, Plan(roster, sleeps)))
}
