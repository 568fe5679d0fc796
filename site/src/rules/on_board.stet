// Breaks for rest on board, and the limits that a flight puts on them.
import json { Json }
import ./clock { hour }

pub const max_breaks = 2
pub const shortest_break = 30
pub const climb_minutes = 30      // No break starts sooner than this after take-off.
pub const descent_minutes = hour  // None ends later than this before landing.

pub table Berth | label: Str {
  bunk          | "Bunk"
  seat          | "Seat"
}

// `start` is in minutes after take-off, so a break goes wherever its flight does.
pub data Break { start: Int, length: Int, berth: Berth }
pub Break is Json

pub type BreakProblem = too_many | too_short | too_early | too_late | overlapping | over_half

pub spec fn are_within_limits(breaks: [Break], flight_minutes: Int) -> Bool {
  breaks.size <= 2
    and (every it in breaks {
      it.length >= 30 and it.start >= 30 and it.start + it.length <= flight_minutes - 60
    })
    and 2 * breaks.sum(it => it.length) <= flight_minutes
    and if breaks.size == 2 {
      breaks[0].start + breaks[0].length <= breaks[1].start
        or breaks[1].start + breaks[1].length <= breaks[0].start
    }
}

// The first limit that the breaks are outside. A link can hold any numbers, so nothing is added up
// until it's known to be inside the flight.
pub fn problem_with(breaks: [Break], flight_minutes: Int) -> BreakProblem? {
  claim (result is none) == are_within_limits(breaks, flight_minutes)

  if breaks.size > max_breaks { return :too_many }
  if breaks.any(it => it.length < shortest_break) { return :too_short }
  if breaks.any(it => it.start < climb_minutes) { return :too_early }
  if breaks.any(it => it.ends_after(flight_minutes - descent_minutes)) { return :too_late }
  if breaks is [first, second] and first.overlaps(second) { return :overlapping }
  if 2 * breaks.sum(it => it.length) > flight_minutes { :over_half } else { none }
}

fn Break.ends_after(self, minute: Int) -> Bool { @start > minute or @length > minute - @start }

fn Break.overlaps(self, other: Break) -> Bool {
  @ends_after(other.start) and other.ends_after(@start)
}
