// An edited clip stays with its stop when the flights change. Stop 0 is home before the first
// flight, and stop n is the time after flight n, until the next one if there is one.
import ./clock { Instant, day }
import ./plan { Clip, Plan }
import ./roster { Flight, Roster }
import ./span { Span }

// `kept` has an entry for each of the flights before: its index among the flights after, or none if
// it was removed.
pub data FlightChange { before: Roster, after: Roster, kept: List<Int?> }
  where kept.size == before.flights.size
    and kept.all(it => it is not some(index) or 0 <= index < after.flights.size)

// The plan that some edited clips make after the change. Only what was on show is taken along, so
// nothing that had been cut off comes back.
pub fn FlightChange.carry(self, clips: [Clip]) -> Plan {
  claim result.duties == @after.duties()

  // An edited clip never ends up at another stop, and no clip comes from nowhere.
  claim every clip in result.clips {
    any was in Plan(@before, clips).clips { stayed_with_stop(self, was, clip) }
  }

  shown = Plan(@before, clips).clips
  Plan(@after, shown.filter_map(clip => @moved(clip)))
}

// `clip` is all or part of `was`. It's at the same stop, and has moved by the days that the stop
// has.
spec fn stayed_with_stop(change: FlightChange, was: Clip, clip: Clip) -> Bool {
  (before, after) = (change.before.flights, change.after.flights)
  is_at_home = was.span.end <= before[0].departs
    and clip.span.end <= after[0].departs
    and moved_with(was, clip, after[0].departs - before[0].departs)

  is_at_home or any i in 0..before.size {
    change.kept[i] is some(j)
      and is_after_flight(before, i, was)
      and is_after_flight(after, j, clip)
      and moved_with(was, clip, after[j].arrives - before[i].arrives)
  }
}

spec fn is_after_flight(flights: [Flight], index: Int, clip: Clip) -> Bool {
  flights[index].arrives <= clip.span.start
    and (index == flights.size - 1 or clip.span.end <= flights[index + 1].departs)
}

spec fn moved_with(was: Clip, clip: Clip, minutes: Int) -> Bool {
  whole_days = (minutes + 720).floor_div(1440) * 1440
  clip.kind == was.kind
    and was.span.start + whole_days <= clip.span.start
    and clip.span.end <= was.span.end + whole_days
}

fn FlightChange.moved(self, clip: Clip) -> Clip? {
  proved require clip.span.length() > 0
  proved require every flight in @before.flights { clip.span.is_clear_of(flight.air()) }
  claim if result is some(part) { stayed_with_stop(self, clip, part) }

  from = stop_at(@before, clip.span.start)
  to = if from == 0 { 0 } else { (try @kept[from - 1]) + 1 }
  minutes = clock.round_to(anchor(@after, to) - anchor(@before, from), day)
  Clip { kind: clip.kind, span: try clip.span.shifted(minutes).overlap(time_at(@after, to)) }
}

fn stop_at(roster: Roster, at: Instant) -> Int {
  roster.flights.find_where(flight => at < flight.arrives) else roster.flights.size
}

// The moment that a stop's clips go by.
fn anchor(roster: Roster, stop: Int) -> Instant {
  if stop == 0 { roster.first().departs } else { roster.flights[stop - 1].arrives }
}

// As much of a stop as the timeline shows.
fn time_at(roster: Roster, stop: Int) -> Span {
  start = if stop == 0 { roster.window().start } else { roster.flights[stop - 1].arrives }
  Span { start, end: roster.flights.get(stop)?.departs else roster.window().end }
}
