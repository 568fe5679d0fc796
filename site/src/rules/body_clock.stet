// The teaching model of the body clock. Light pulls the clock earlier or later, depending on what
// time the body thinks it is, and the clock can only move so far in a day.
import ./clock { Instant, MinuteOfDay, Offset, day, hour }

pub const night_starts = 23 * hour
pub const night_ends = 7 * hour
pub const low_point = 4 * hour  // The body is at its sleepiest, and light's pull turns round.

// The most that the clock moves in any 24 hours, in seconds.
pub const most_earlier = 60 * 60
pub const most_later = 90 * 60

pub table Light | brightness: Int {
  dark          | 0
  indoor        | 1
  daylight      | 6
}

// The seconds by which a minute of indoor light moves the clock earlier, for each hour of the
// body's day. The evening and the morning cancel out for someone who sleeps from 23:00 to 07:00.
table pull_in_hour(body_hour: Int) -> Int {
  0 or 1 or 23 => -5
  2 or 22      => -4
  21           => -3
  3 or 20      => -2
  19           => -1
  10           => 1
  4 or 9       => 2
  8            => 3
  5 or 7       => 4
  6            => 5
  else         => 0
}

// How far a minute of this light would move the clock if there were no daily limit, in seconds.
// Earlier is positive, since a body that runs earlier shows a later time.
pub fn pull(light: Light, body_time: MinuteOfDay) -> Int {
  claim (result > 0) == (light != :dark and 4 * 60 <= body_time < 11 * 60)
  claim (result < 0) == (light != :dark and (body_time >= 19 * 60 or body_time < 4 * 60))

  pull_in_hour(body_time / hour) * light.brightness
}

pub fn is_night(time: MinuteOfDay) -> Bool {
  claim result == not (7 * 60 <= time < 23 * 60)

  time >= night_starts or time < night_ends
}

// A running total with an entry for each minute, which grows by at most `limit` in any 24 hours.
type Tally { limit: Int, totals: List<Int> }
  claim @limit >= 0 and @totals.size >= 1
  claim every to in 0..@totals.size {
    every from in max(0, to - day)..=to { 0 <= @totals[to] - @totals[from] <= @limit }
  }

// What was added in the 24 hours that end with the given minute.
spec fn Tally.in_day_ending(self, minute: Int) -> Int {
  @totals[minute + 1] - @totals[max(0, minute + 1 - day)]
}

spec fn Tally.took(self, minute: Int, wanted: Int) -> Bool {
  added = @totals[minute + 1] - @totals[minute]
  added == wanted or (added < wanted and @in_day_ending(minute) == @limit)
}

// Adds the next minute, with as much of `wanted` as the limit allows.
fn Tally.add(edit self, wanted: Int) {
  require wanted >= 0

  latest = @totals[@totals.size - 1]
  used = latest - @totals[max(0, @totals.size - day)]
  @totals.push(latest + min(wanted, @limit - used))
}

// A body clock, and its history minute by minute. It's on home time at `start`.
pub type BodyClock {
  pub readonly start: Instant,
  pub readonly home: Offset,
  pub readonly lights: List<Light>,
  earlier: Tally,
  later: Tally,
}
  claim @earlier.totals.size == @lights.size + 1 and @later.totals.size == @lights.size + 1
  claim @earlier.limit == most_earlier and @later.limit == most_later
  claim @earlier.totals[0] == 0 and @later.totals[0] == 0
  claim every minute, light in @lights {
    took_pull(@earlier, @later, minute, light, @start + @home + minute)
  }

spec fn shift_after(earlier: Tally, later: Tally, minutes: Int) -> Int {
  earlier.totals[minutes] - later.totals[minutes]
}

// Each tally took as much of a minute's pull as its limit allowed.
spec fn took_pull(earlier: Tally, later: Tally, minute: Int, light: Light, home_time: Int) -> Bool {
  pulled =
    pull(light, (home_time + shift_after(earlier, later, minute).floor_div(60)).floor_mod(1440))
  earlier.took(minute, max(pulled, 0)) and later.took(minute, max(-pulled, 0))
}

pub fn BodyClock.new(start: Instant, home: Offset) -> BodyClock {
  claim result.now() == start and result.shift_at(start) == 0
  claim result.start == start and result.home == home

  earlier = Tally { limit: most_earlier, totals: [0] }
  later = Tally { limit: most_later, totals: [0] }
  BodyClock { start, home, lights: [], earlier, later }
}

// The end of the history.
pub fn BodyClock.now(self) -> Instant { @start + @lights.size }

// How many seconds the body is ahead of home time.
pub fn BodyClock.shift_at(self, at: Instant) -> Int {
  @earlier.totals[at - @start] - @later.totals[at - @start]
}

// How many minutes the body is ahead of UTC, as if it had a time zone of its own.
pub fn BodyClock.offset_at(self, at: Instant) -> Int { @home + @shift_at(at).floor_div(60) }

pub fn BodyClock.time_at(self, at: Instant) -> MinuteOfDay {
  claim result == (at + @home + @shift_at(at).floor_div(60)).floor_mod(1440)

  clock.minute_of_day(at + @offset_at(at))
}

// Spends the next minute in this light.
pub fn BodyClock.spend_minute(edit self, light: Light) {
  spec minute = old @lights.size
  spec pulled = pull(light, old @time_at(@now()))
  spec before = old @shift_at(@now())
  claim @now() == old @now() + 1
  claim @lights == old @lights + [light] and @start == old @start and @home == old @home
  claim every at in @start..@now() { @shift_at(at) == (old self).shift_at(at) }

  // The clock follows the light's pull at this body time, and only a limit can hold it back.
  claim min(pulled, 0) <= @shift_at(@now()) - before <= max(pulled, 0)
  claim if @shift_at(@now()) < before + pulled { @earlier.in_day_ending(minute) == most_earlier }
  claim if @shift_at(@now()) > before + pulled { @later.in_day_ending(minute) == most_later }

  seconds = pull(light, @time_at(@now()))
  @earlier.add(max(seconds, 0))
  @later.add(max(-seconds, 0))
  @lights.push(light)
}

// The seconds by which the clock moved one way from `from` until `to`, leaving out its moves the
// other way. `way` is 1 for earlier, and -1 for later.
spec fn BodyClock.moves(self, way: Int, from: Int, to: Int) -> Int {
  require @start <= from <= to <= @start + @lights.size
  decreases to - from

  if from == to { return 0 }
  minute = to - 1 - @start
  moved = shift_after(@earlier, @later, minute + 1) - shift_after(@earlier, @later, minute)
  @moves(way, from, to - 1) + max(way * moved, 0)
}

// In every minute of its history, a clock follows the pull of that minute's light at that minute's
// body time. It only falls short if it has used up the limit for the 24 hours that end there.
pub proof fn follows_light(body: BodyClock, at: Instant, body_time: MinuteOfDay) {
  require body.start <= at < body.now() and body_time == body.time_at(at)

  spec pulled = pull(body.lights[at - body.start], body_time)
  spec moved = body.shift_at(at + 1) - body.shift_at(at)
  spec a_day_ago = max(body.start, at + 1 - 24 * 60)
  claim min(pulled, 0) <= moved <= max(pulled, 0)
  claim if moved < pulled { body.moves(1, a_day_ago, at + 1) == 3600 }
  claim if moved > pulled { body.moves(-1, a_day_ago, at + 1) == 5400 }

  spec minute = at - body.start
  prove took_pull(body.earlier, body.later, minute, body.lights[minute], body.home + at)
  tallies_are_moves(body, a_day_ago, at + 1)
}

proof fn tallies_are_moves(body: BodyClock, from: Int, to: Int) {
  require body.start <= from <= to <= body.start + body.lights.size
  decreases to - from

  spec (first, last) = (from - body.start, to - body.start)
  claim body.moves(1, from, to) == body.earlier.totals[last] - body.earlier.totals[first]
  claim body.moves(-1, from, to) == body.later.totals[last] - body.later.totals[first]

  if from < to { tallies_are_moves(body, from, to - 1) }
}

// No clock moves more than an hour earlier, or an hour and a half later, in any 24 hours.
pub proof fn keeps_daily_limit(body: BodyClock, from: Instant, to: Instant) {
  require body.start <= from <= to <= body.now() and to - from <= 24 * 60
  claim -5400 <= body.shift_at(to) - body.shift_at(from) <= 3600
}
