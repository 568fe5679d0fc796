// Moving and trimming a break. It goes as near to where it was asked as its flight's limits allow,
// and the flight's other break stays put.
import ./clock { Instant }
import ./on_board { Break, climb_minutes, descent_minutes, shortest_break }
import ./plan { Edge }
import ./roster { Flight }
import ./span { Span }

// Whether the break at `index` could have this start and this length.
spec fn could_be(flight: Flight, index: Int, start: Int, length: Int) -> Bool {
  minutes = flight.arrives - flight.departs
  length >= 30
    and start >= 30
    and start + length <= minutes - 60
    and 2 * length <= minutes
    and every i, other in flight.breaks {
      i == index
        or (2 * (length + other.length) <= minutes
          and (start + length <= other.start or other.start + other.length <= start))
    }
}

spec fn only_retimed(before: Flight, after: Flight, index: Int) -> Bool {
  after.is_same_ticket(before)
    and after.breaks.size == before.breaks.size
    and after.breaks[index].berth == before.breaks[index].berth
    and every i, kept in before.breaks { i == index or after.breaks[i] == kept }
}

// The whole break moves, and may pass the other one.
pub fn move(flight: Flight, index: Size, to: Instant) -> Flight {
  require index < flight.breaks.size

  spec wanted = to - flight.departs
  claim only_retimed(flight, result, index)
  claim result.breaks[index].length == flight.breaks[index].length
  claim every start: Int {
    if could_be(flight, index, start, flight.breaks[index].length) {
      (result.breaks[index].start - wanted).abs() <= (start - wanted).abs()
    }
  }

  length = flight.breaks[index].length
  usable = room(flight, index).filter(gap => gap.length() >= length)
  gap = usable.min_by(gap => (gap.fit(to, length).start - to).abs())
    else panic("a break has no room of its own")

  retimed(flight, index, gap.fit(to, length))
}

pub fn trim(flight: Flight, index: Size, edge: Edge, to: Instant) -> Flight {
  require index < flight.breaks.size

  spec wanted = to - flight.departs
  spec was = flight.breaks[index]
  claim only_retimed(flight, result, index)
  claim if edge == :start {
    result.breaks[index].start + result.breaks[index].length == was.start + was.length
      and every start: Int {
        if could_be(flight, index, start, was.start + was.length - start) {
          (result.breaks[index].start - wanted).abs() <= (start - wanted).abs()
        }
      }
  }

  claim if edge == :end {
    result.breaks[index].start == was.start and every end: Int {
      if could_be(flight, index, was.start, end - was.start) {
        (was.start + result.breaks[index].length - wanted).abs() <= (end - wanted).abs()
      }
    }
  }

  now = flight.break_time(index)
  gap = room(flight, index).first_where(gap => gap.covers(now))
    else panic("a break is in no gap of its own")

  longest = flight.air().length() / 2 - (other_break(flight, index)?.length() else 0)
  (earliest, latest) = (max(gap.start, now.end - longest), min(gap.end, now.start + longest))
  retimed(flight, index, match edge {
    :start => Span { start: to.clamp(earliest, now.end - shortest_break), end: now.end }
    :end => Span { start: now.start, end: to.clamp(now.start + shortest_break, latest) }
  })
}

fn other_break(flight: Flight, index: Size) -> Span? {
  if flight.breaks.size == 2 { flight.break_time(1 - index) } else { none }
}

// The stretches of the flight that the break at `index` could be in.
fn room(flight: Flight, index: Size) -> List<Span> {
  (start, end) = (flight.departs + climb_minutes, flight.arrives - descent_minutes)
  other = other_break(flight, index) else return [Span { start, end }]
  [Span { start, end: other.start }, Span { start: other.end, end }]
}

fn retimed(flight: Flight, index: Size, time: Span) -> Flight {
  proved require could_be(flight, index, time.start - flight.departs, time.end - time.start)

  var breaks = copy flight.breaks
  breaks[index] = Break {
    ..breaks[index],
    start: time.start - flight.departs,
    length: time.length(),
  }

  Flight { ..flight, breaks }
}
