// Proposes when to sleep. These are rules of thumb, and it's Plan that keeps them off the duties.
import ./body_clock { night_ends, night_starts }
import ./clock { Instant, Offset, day, hour }
import ./plan { Clip }
import ./roster { Duty, Roster }
import ./span { Span }
import ./strategy { Strategy }

part sleep_advice_lemmas

const settling_time = 30  // Nobody is asleep as they walk in, or wakes as the bus leaves.
const full_night = night_ends + day - night_starts
const earliest_night = 2 * hour  // How long before bedtime someone can fall asleep.
const shortest_night = 5 * hour  // A last night may be shorter, if it isn't the only one.
const shortest_nap = hour
const nap_before_work = 2 * hour
const longest_nap = 3 * hour
const usual_day = day - full_night
const long_day = 18 * hour  // A day that would be longer than this gets a nap.
const time_between_sleeps = 4 * hour

// The timeline starts at 18:00 at home, on a day when the crew got up at the usual time.
const awake_at_start = 18 * hour - night_ends

// Time that could be spent in bed, and when the duty after it ends.
data Rest { span: Span, next_duty_ends: Instant }

// What's suggested for one rest. The next rest's sleep goes by `awake_since`.
data Sleeps { clips: List<Clip>, awake_since: Instant }

pub fn sleeps(roster: Roster, strategy: Strategy) -> List<Clip> {
  spec duties = roster.duties()
  claim are_sleeps(result, roster.window().start, roster.window().end + 8 * 60)
  claim every clip in result {
    every duty in duties { keeps_clear(clip.span, duty, 30) }
  }

  claim every night: Span {
    if is_free_night(roster, strategy, night) { result.has(Clip { kind: :sleep, span: night }) }
  }

  claim every night: Span {
    if is_short_night(roster, strategy, night) { result.has(sleep_or_nap(night)) }
  }

  claim has_proper_sleep(result, roster.window().start, duties[0].span.start)
  claim sleeps_between(result, duties, duties.size)

  var clips = List<Clip>()
  var woke = roster.window().start - awake_at_start
  all_rests = rests(roster)
  for done, rest in all_rests {
    invariant if done == 0 {
      clips.is_empty() and woke <= roster.window().start
    } else {
      are_sleeps(clips, roster.window().start, all_rests[done - 1].span.end)
        and woke <= all_rests[done - 1].span.end
    }

    invariant every k in 0..done {
      every night: Span {
        if is_free_night(roster, strategy, night) and all_rests[k].span.covers(night) {
          clips.has(Clip { kind: :sleep, span: night })
        }
      }
    }

    invariant every k in 0..min(done, duties.size) {
      every night: Span {
        if has_short_hours(night, clock_of(roster, strategy, night.start))
            and ends_for_pick_up(night, duties[k])
            and follows_earlier_night(night, duties, k) {
          clips.has(sleep_or_nap(night))
        }
      }
    }

    invariant if done > 0 {
      has_proper_sleep(clips, roster.window().start, duties[0].span.start)
    }

    invariant sleeps_between(clips, duties, done)

    offset = strategy.offset_at(roster, rest.span.start)
    proof stays_put(roster, rest.span)
    proof short_night_ends_rest(roster, strategy, rest, done)

    here = sleeps_in(rest, offset, woke)
    woke = here.awake_since
    clips += here.clips
  }

  clips
}

// `woke` is when the sleep before this rest ended.
fn sleeps_in(rest: Rest, offset: Offset, woke: Instant) -> Sleeps {
  claim if woke <= rest.span.start {
    are_sleeps(result.clips, rest.span.start, rest.span.end) and result.awake_since <= rest.span.end
  }

  claim has_its_sleep(result.clips, rest, offset, woke)
  claim every night: Span {
    if has_short_hours(night, offset) and ends_overnight_rest(night, rest.span) {
      result.clips.has(sleep_or_nap(night))
    }
  }

  var clips = main_sleeps(rest, offset, woke)
  rose = clips.last()?.span.end else woke
  is_nap_due = is_nap_due_before_duty(rest, rose)
  if short_night(rest.span, offset) is some(night) {
    clips.push(night)
  } else if is_nap_due {
    clips.push(nap_before_duty(rest, rose))
  }

  // A short night only counts for the next stop if it stands in for a nap. Otherwise it could cost
  // the crew their sleep there.
  Sleeps { clips, awake_since: if is_nap_due { rest.span.end } else { rose } }
}

fn rests(roster: Roster) -> List<Rest> {
  spec duties = roster.duties()
  spec window = roster.window()
  claim result.size == duties.size + 1 and result[duties.size].span.end == window.end + 8 * 60
  claim every i, rest in result { is_rest_before(rest, duties, i, window.start) }
  claim every rest in result {
    every duty in duties { keeps_clear(rest.span, duty, 30) }
  }

  claim every i in 0..duties.size { result[i].span.end % 15 == 0 }
  claim every free: Span {
    if window.covers(free) and every duty in duties { keeps_clear(free, duty, 45) } {
      any rest in result { rest.span.covers(free) }
    }
  }

  var found = List<Rest>(), start = roster.window().start
  for done, duty in roster.duties() {
    invariant found.size == done
    invariant every i, rest in found { is_rest_before(rest, duties, i, window.start) }
    invariant if done == 0 {
      start == window.start
    } else {
      30 <= start - duties[done - 1].span.end - duties[done - 1].to.ride < 45
    }

    end = (duty.door_to_door().start - settling_time).floor_div(15) * 15
    found.push(Rest { span: Span { start, end }, next_duty_ends: duty.span.end })
    start = (duty.door_to_door().end + settling_time).ceil_div(15) * 15
  }

  // The last rest runs on past the window, so that its final night isn't brought forward.
  end = roster.window().end + full_night
  found.push(Rest { span: Span { start, end }, next_duty_ends: start })
  prove every i, rest in found {
    every duty in duties { keeps_clear(rest.span, duty, 30) }
  } by {
    is_clear_of_duties(rest, duties, i, window.start)
  }

  found
}

// Each night of the given clock that the rest takes in. After a late arrival the crew sleeps in,
// and before an early start they go to bed a little sooner.
fn nights_in(rest: Span, offset: Offset) -> List<Span> {
  claim span.are_in_order(result)
  claim every night in result { rest.covers(night) and night.end - night.start >= 5 * 60 }
  claim every night: Span {
    if is_night(night, offset) and rest.covers(night) { result.has(night) }
  }

  claim if (rest.start + offset).floor_mod(1440) == 18 * 60 and rest.end - rest.start >= 8 * 60 {
    result.size > 0
  }

  claim every night in result { is_about_bedtime(night, offset) }
  spec morning = rest.end - (rest.end + offset - 7 * 60).floor_mod(1440)
  claim if rest.start < morning <= rest.end - 8 * 60 { result.size > 0 }

  last_bedtime = rest.start - clock.minute_of_day(rest.start + offset - night_starts)
  var nights = List<Span>()
  for bedtime in last_bedtime..rest.end + earliest_night by day {
    // Even a night that's slept late ends well before the next one can begin.
    invariant every past in nights {
      rest.covers(past) and past.end - past.start >= 5 * 60 and past.end <= bedtime - 8 * 60
    }

    invariant every past: Span {
      if is_night(past, offset) and rest.covers(past) and past.start < bedtime { nights.has(past) }
    }

    night = Span { start: bedtime, end: bedtime + full_night }
    if night.end <= rest.start { continue }
    later = max(0, rest.start - night.start)
    earlier = (night.end - rest.end).clamp(0, earliest_night)
    slept = night.shifted(later - earlier).overlap(rest) else continue
    if slept.length() >= shortest_night { nights.push(slept) }
  }

  nights
}

// A last night that an early start cuts short, if it's still longer than the nap that it replaces.
// A rest that has no other night is better spent asleep by day.
fn short_night(rest: Span, offset: Offset) -> Clip? {
  claim every night: Span {
    if has_short_hours(night, offset) and ends_overnight_rest(night, rest) {
      result == sleep_or_nap(night)
    }
  }

  claim if result is some(clip) {
    are_sleeps([clip], rest.start, rest.end)
      and nights_in(rest, offset).size > 0
      and every night in nights_in(rest, offset) { night.end <= clip.span.start }
  }

  length = clock.minute_of_day(rest.end + offset - (night_starts - earliest_night))
  if length <= nap_before_work or length >= shortest_night { return none }
  if nights_in(rest, offset).is_empty() { return none }
  clip_between(rest.end - length, rest.end)
}

// A rest's sleep, apart from any nap or short night before the duty that ends it.
fn main_sleeps(rest: Rest, offset: Offset, woke: Instant) -> List<Clip> {
  claim if woke <= rest.span.start { are_sleeps(result, rest.span.start, rest.span.end) }
  claim has_its_sleep(result, rest, offset, woke)
  claim if nights_in(rest.span, offset).last() is some(night) { result.last()?.span == night }

  nights = nights_in(rest.span, offset)
  extra = match nights.first() {
    some(night) => nap_on_arrival(rest, woke, night.start)
    none => sleep_by_day(rest, woke)
  }

  var clips = nights.map(night => Clip { kind: :sleep, span: night })
  if extra is some(clip) { clips.insert(0, clip) }
  clips
}

// This is for someone who has been up a good while, and still has far to go until bedtime.
fn nap_on_arrival(rest: Rest, woke: Instant, bedtime: Instant) -> Clip? {
  start = rest.span.start
  if start - woke < long_day / 2 or bedtime - woke <= long_day { return none }
  wanted = if start - woke >= usual_day { longest_nap } else { longest_nap / 2 }
  clip_between(start, min(start + wanted, bedtime - time_between_sleeps))
}

// With no night to be had, the crew goes to bed when they've been up for a usual day.
fn sleep_by_day(rest: Rest, woke: Instant) -> Clip? {
  if rest.next_duty_ends - woke <= long_day { return none }
  sleep = rest.span.fit(woke + usual_day, min(full_night, rest.span.length()))
  clip_between(sleep.start, sleep.end)
}

fn is_nap_due_before_duty(rest: Rest, woke: Instant) -> Bool {
  rest.next_duty_ends - woke > long_day and rest.span.end - earliest_nap(rest, woke) >= shortest_nap
}

fn nap_before_duty(rest: Rest, woke: Instant) -> Clip {
  end = rest.span.end
  Clip {
    kind: :nap,
    span: Span { start: max(end - nap_before_work, earliest_nap(rest, woke)), end },
  }
}

fn earliest_nap(rest: Rest, woke: Instant) -> Instant {
  max(woke + time_between_sleeps, rest.span.start)
}

fn clip_between(start: Instant, end: Instant) -> Clip? {
  if end - start < shortest_nap { return none }
  Clip { kind: if end - start > longest_nap { :sleep } else { :nap }, span: Span { start, end } }
}

// The rest of this file is the terms in which the claims are put.

// Adapting goes by the clocks that the crew will leave by, for the whole of a stop.
spec fn clock_of(roster: Roster, strategy: Strategy, at: Instant) -> Offset {
  if strategy == :home {
    roster.flights[0].from.offset
  } else {
    roster.place_at(at).leaving_offset()
  }
}

// 23:00 to 07:00 by the strategy's clock, on the timeline, and 45 minutes clear of every ride.
pub spec fn is_free_night(roster: Roster, strategy: Strategy, night: Span) -> Bool {
  is_night(night, clock_of(roster, strategy, night.start))
    and roster.window().covers(night)
    and every duty in roster.duties() { keeps_clear(night, duty, 45) }
}

// A last night that an early start cuts short, by the strategy's clock.
pub spec fn is_short_night(roster: Roster, strategy: Strategy, night: Span) -> Bool {
  has_short_hours(night, clock_of(roster, strategy, night.start))
    and any i in 0..roster.duties().size {
      ends_for_pick_up(night, roster.duties()[i])
        and follows_earlier_night(night, roster.duties(), i)
    }
}

// It runs from 21:00, for over two hours and under five.
spec fn has_short_hours(night: Span, offset: Offset) -> Bool {
  (night.start + offset).floor_mod(1440) == 21 * 60 and 2 * 60 < night.end - night.start < 5 * 60
}

// It ends on the last quarter hour that leaves 30 minutes until the ride to the duty.
spec fn ends_for_pick_up(night: Span, duty: Duty) -> Bool {
  night.end % 15 == 0 and 30 <= duty.span.start - duty.from.ride - night.end < 45
}

// The crew has had an earlier night at the stop before this duty, since that's home or they were at
// the hotel by 06:15 that morning.
spec fn follows_earlier_night(night: Span, duties: [Duty], index: Int) -> Bool {
  index == 0 or duties[index - 1].span.end + duties[index - 1].to.ride + 45 <= night.start - 14 * 60
}

// Those two, as a rest sees them: it ends with the night, and began before 07:00 that morning.
spec fn ends_overnight_rest(night: Span, rest: Span) -> Bool {
  night.end == rest.end and rest.start < night.start - 14 * 60
}

pub spec fn sleep_or_nap(time: Span) -> Clip {
  Clip { kind: if time.end - time.start <= 3 * 60 { :nap } else { :sleep }, span: time }
}

spec fn is_night(night: Span, offset: Offset) -> Bool {
  (night.start + offset).floor_mod(1440) == 23 * 60 and night.end - night.start == 8 * 60
}

pub spec fn keeps_clear(time: Span, duty: Duty, minutes: Int) -> Bool {
  time.end + minutes <= duty.span.start - duty.from.ride
    or duty.span.end + duty.to.ride + minutes <= time.start
}

pub spec fn has_proper_sleep(clips: [Clip], from: Int, to: Int) -> Bool {
  any clip in clips {
    clip.kind == :sleep
      and from <= clip.span.start
      and clip.span.end <= to
      and clip.span.end - clip.span.start >= 5 * 60
  }
}

// Sleeps and naps of an hour or more, one after another, between these two moments.
pub spec fn are_sleeps(clips: [Clip], from: Int, to: Int) -> Bool {
  (every clip in clips {
    clip.kind.lane == :rest
      and from <= clip.span.start
      and clip.span.start + 60 <= clip.span.end <= to
  })
    and every later in 0..clips.size {
      every earlier in 0..later { clips[earlier].span.end <= clips[later].span.start }
    }
}

// Each layover of 18 hours or more among the first `count` duties has a proper sleep.
pub spec fn sleeps_between(clips: [Clip], duties: [Duty], count: Int) -> Bool {
  every i in 1..min(count, duties.size) {
    (from, to) = (duties[i - 1].span.end, duties[i].span.start)
    to - from < 18 * 60 or has_proper_sleep(clips, from, to)
  }
}
