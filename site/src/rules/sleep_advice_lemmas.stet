// What the proof of `sleeps` needs.
part of sleep_advice

// The watches don't change between duties.
proof fn stays_put(roster: Roster, time: Span) {
  require every duty in roster.duties() { keeps_clear(time, duty, 30) }
  claim every at in time.start..=time.end { roster.place_at(at) == roster.place_at(time.start) }

  prove every flight in roster.flights { flight.departs < time.start or time.end < flight.departs }
}

// A short night before a duty is the end of the rest before it, and goes by that rest's clock.
proof fn short_night_ends_rest(roster: Roster, strategy: Strategy, rest: Rest, index: Int) {
  spec duties = roster.duties()

  require 0 <= index and is_rest_before(rest, duties, index, roster.window().start)
  require index == duties.size or (index < duties.size and rest.span.end % 15 == 0)
  require every at in rest.span.start..=rest.span.end {
    roster.place_at(at) == roster.place_at(rest.span.start)
  }

  claim every night: Span {
    if index < duties.size
        and has_short_hours(night, clock_of(roster, strategy, night.start))
        and ends_for_pick_up(night, duties[index])
        and follows_earlier_night(night, duties, index) {
      ends_overnight_rest(night, rest.span)
        and has_short_hours(night, clock_of(roster, strategy, rest.span.start))
    }
  }
}

// Each whole night of the rest is slept. There's a proper sleep if the rest runs from 18:00 to past
// 02:00, or if it has five hours and the crew would otherwise be up for over 18.
spec fn has_its_sleep(clips: [Clip], rest: Rest, offset: Offset, woke: Instant) -> Bool {
  length = rest.span.end - rest.span.start
  is_overnight = (rest.span.start + offset).floor_mod(1440) == 18 * 60 and length >= 8 * 60
  is_needed = length >= 5 * 60 and rest.next_duty_ends - woke > 18 * 60
  (if is_overnight or is_needed { has_proper_sleep(clips, rest.span.start, rest.span.end) })
    and every night: Span {
      if is_night(night, offset) and rest.span.covers(night) {
        clips.has(Clip { kind: :sleep, span: night })
      }
    }
}

// It starts between 21:00 and 07:00, and lasts at most eight hours.
spec fn is_about_bedtime(night: Span, offset: Offset) -> Bool {
  (night.start + offset - 21 * 60).floor_mod(1440) < 10 * 60 and night.end - night.start <= 8 * 60
}

// The rest lies between the duty at `index` and the one before it, with time to settle at each end.
spec fn is_rest_before(rest: Rest, duties: [Duty], index: Int, first_starts: Instant) -> Bool {
  (if index == 0 {
    rest.span.start == first_starts
  } else {
    30 <= rest.span.start - duties[index - 1].span.end - duties[index - 1].to.ride < 45
  })
    and if index < duties.size {
      30 <= duties[index].span.start - duties[index].from.ride - rest.span.end < 45
        and rest.next_duty_ends == duties[index].span.end
    }
}

// The duties are in order, so a rest that's clear of the two beside it is clear of them all.
proof fn is_clear_of_duties(rest: Rest, duties: [Duty], index: Int, first_starts: Instant) {
  require 0 <= index <= duties.size and is_rest_before(rest, duties, index, first_starts)
  require every later in 0..duties.size {
    every earlier in 0..later {
      roster.has_two_hours_at_hotel(duties[earlier], duties[later])
    }
  }

  claim every duty in duties { keeps_clear(rest.span, duty, 30) }
}
