// An edited clip stays with its stop when the flights change. Stop 0 is home before the first
// flight, and stop n is the time after flight n, until the next one if there is one.
import ./clock { Instant, day }
import ./plan { Clip, Plan }
import ./roster { Roster }
import ./span { Span }

// `kept` has an entry for each of the flights before: its index among the flights after, or none if
// it was removed.
pub data FlightChange { before: Roster, after: Roster, kept: List<Int?> }

// The plan that some edited clips make after the change. Only what was on show is taken along, so
// nothing that had been cut off comes back.
pub fn FlightChange.carry(self, clips: [Clip]) -> Plan {
  shown = Plan(@before, clips).clips
  Plan(@after, shown.filter_map(clip => @moved(clip)))
}

fn FlightChange.moved(self, clip: Clip) -> Clip? {
  from = stop_at(@before, clip.span.start)
  to = if from == 0 { 0 } else { (try @kept[from - 1]) + 1 }
  minutes = clock.round_to(anchor(@after, to) - anchor(@before, from), day)
  Clip { kind: clip.kind, span: try clip.span.shifted(minutes).overlap(time_at(@after, to)) }
}

fn stop_at(roster: Roster, at: Instant) -> Int {
  roster.flights.find_where(flight => at < flight.arrives) else roster.flights.size
}

// The moment that a stop's clips go by.
fn anchor(roster: Roster, stop: Int) -> Instant {
  if stop == 0 { roster.first().departs } else { roster.flights[stop - 1].arrives }
}

// As much of a stop as the timeline shows.
fn time_at(roster: Roster, stop: Int) -> Span {
  start = if stop == 0 { roster.window().start } else { roster.flights[stop - 1].arrives }
  Span { start, end: roster.flights.get(stop)?.departs else roster.window().end }
}
