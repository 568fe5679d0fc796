// Proposes when to sleep. These are rules of thumb, and it's Plan that keeps them off the duties.
import ./body_clock { night_ends, night_starts }
import ./clock { Instant, Offset, day, hour }
import ./plan { Clip }
import ./roster { Duty, Roster }
import ./span { Span }
import ./strategy { Strategy }

const settling_time = 30  // Nobody is asleep as they walk in, or wakes as the bus leaves.
const full_night = night_ends + day - night_starts
const earliest_night = 2 * hour  // How long before bedtime someone can fall asleep.
const shortest_night = 5 * hour
const shortest_nap = hour
const longest_nap = 3 * hour
const usual_day = day - full_night
const long_day = 18 * hour  // A day that would be longer than this gets a nap.
const time_between_sleeps = 4 * hour

// Time that could be spent in bed, and when the duty after it ends.
data Rest { span: Span, next_duty_ends: Instant }

pub fn sleeps(roster: Roster, strategy: Strategy) -> List<Clip> {
  var clips = List<Clip>()
  var woke = roster.window().start - 11 * hour
  for rest in rests(roster) {
    for sleep in main_sleeps(rest, strategy.offset_at(roster, rest.span.start), woke) {
      clips.push(sleep)
      woke = sleep.span.end
    }

    if nap_before_duty(rest, woke) is some(nap) {
      clips.push(nap)
      woke = nap.span.end
    }
  }

  clips
}

fn rests(roster: Roster) -> List<Rest> {
  var found = List<Rest>(), start = roster.window().start
  for duty in roster.duties() {
    end = (duty.door_to_door().start - settling_time).floor_div(15) * 15
    found.push(Rest { span: Span { start, end }, next_duty_ends: duty.span.end })
    start = (duty.door_to_door().end + settling_time).ceil_div(15) * 15
  }

  // The last rest runs on past the window, so that its final night isn't brought forward.
  end = roster.window().end + full_night
  found.push(Rest { span: Span { start, end }, next_duty_ends: start })
  found
}

// Each night of the given clock that the rest takes in. After a late arrival the crew sleeps in,
// and before an early start they go to bed a little sooner.
fn nights_in(rest: Span, offset: Offset) -> List<Span> {
  last_bedtime = rest.start - clock.minute_of_day(rest.start + offset - night_starts)
  var nights = List<Span>()
  for bedtime in last_bedtime..rest.end + earliest_night by day {
    night = Span { start: bedtime, end: bedtime + full_night }
    if night.end <= rest.start { continue }
    later = max(0, rest.start - night.start)
    earlier = (night.end - rest.end).clamp(0, earliest_night)
    slept = night.shifted(later - earlier).overlap(rest) else continue
    if slept.length() >= shortest_night { nights.push(slept) }
  }

  nights
}

// A rest's sleep, apart from any nap before the duty that ends it.
fn main_sleeps(rest: Rest, offset: Offset, woke: Instant) -> List<Clip> {
  nights = nights_in(rest.span, offset)
  extra = match nights.first() {
    some(night) => nap_on_arrival(rest, woke, night.start)
    none => sleep_by_day(rest, woke)
  }

  var clips = nights.map(night => Clip { kind: :sleep, span: night })
  if extra is some(clip) { clips.insert(0, clip) }
  clips
}

// This is for someone who has been up a good while, and still has far to go until bedtime.
fn nap_on_arrival(rest: Rest, woke: Instant, bedtime: Instant) -> Clip? {
  start = rest.span.start
  if start - woke < long_day / 2 or bedtime - woke <= long_day { return none }
  wanted = if start - woke >= usual_day { longest_nap } else { longest_nap / 2 }
  clip_between(start, min(start + wanted, bedtime - time_between_sleeps))
}

// With no night to be had, the crew goes to bed when they've been up for a usual day.
fn sleep_by_day(rest: Rest, woke: Instant) -> Clip? {
  if rest.next_duty_ends - woke <= long_day { return none }
  sleep = rest.span.fit(woke + usual_day, min(full_night, rest.span.length()))
  clip_between(sleep.start, sleep.end)
}

fn nap_before_duty(rest: Rest, woke: Instant) -> Clip? {
  if rest.next_duty_ends - woke <= long_day { return none }
  end = rest.span.end
  clip_between(max(end - 2 * hour, max(woke + time_between_sleeps, rest.span.start)), end)
}

fn clip_between(start: Instant, end: Instant) -> Clip? {
  if end - start < shortest_nap { return none }
  Clip { kind: if end - start > longest_nap { :sleep } else { :nap }, span: Span { start, end } }
}
