// The dates and hours along the top of the timeline, which follow the crew's watches.
import ./clock { Instant, day, hour }
import ./roster { Roster }
import ./span { Span }

// A stretch in which the local date stays the same, and no flight takes off for another time zone.
pub data LocalDay { date: Int, span: Span }

pub data Tick { at: Instant, hour: Int }

pub fn local_days(roster: Roster) -> List<LocalDay> {
  window = roster.window()
  var days = List<LocalDay>(), start = window.start
  while start < window.end {
    wall = roster.local_time(start)
    take_off = roster.flights.first_where(flight => flight.departs > start)?.departs else window.end
    var end = min(start + day - wall.minute, take_off)

    // A change of clocks either changes the date at once, or moves the next midnight.
    if roster.place_at(start).clock_change is some(change) and start < change.at <= end {
      after = roster.local_time(change.at)
      end = if after.date == wall.date {
        min(change.at + day - after.minute, take_off)
      } else {
        change.at
      }
    }

    span = Span { start, end: min(end, window.end) }
    is_new_zone = roster.flights.any(flight => flight.departs == start and flight.changes_zone())
    if days.last()?.date == wall.date and not is_new_zone {
      days[days.size - 1].span.end = span.end
    } else {
      days.push(LocalDay { date: wall.date, span })
    }

    start = end
  }

  days
}

// The local hours that are a multiple of `hours_apart`. None is close after a change of zone, where
// it could collide with the one before.
pub fn ticks(roster: Roster, hours_apart: Int) -> List<Tick> {
  window = roster.window()
  step = hours_apart * hour
  var found = List<Tick>(), previous = window.start - step / 2
  for at in window.start..window.end - step / 2 by 15 {
    minute = roster.local_time(at).minute
    if minute % step != 0 or at - previous < step { continue }
    found.push(Tick { at, hour: minute / hour })
    previous = at
  }

  found
}
