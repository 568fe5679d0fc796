// Time, in whole minutes. Everything is stored and compared as an Instant, and a time zone only
// matters where a time is read from a person or shown to one.

pub const hour = 60
pub const day = 1440

// Minutes since the start of 1970, in UTC.
pub type Instant = Int

// How many minutes a place's clocks are ahead of UTC. A change of clocks can take that an hour past
// the farthest time zones.
pub type Offset = Int where -780 <= it <= 900 and it % 15 == 0
pub type ZoneOffset = Int where -720 <= it <= 840 and it % 15 == 0

pub type MinuteOfDay = Int where 0 <= it < day

// What a calendar and a clock on the wall show. `date` counts days since the start of 1970.
pub data WallTime { date: Int, minute: MinuteOfDay }

pub fn minute_of_day(minutes: Int) -> MinuteOfDay { minutes.floor_mod(day) }

pub fn wall_time(at: Instant, offset: Offset) -> WallTime {
  claim result.date * 1440 + result.minute == at + offset

  WallTime { date: (at + offset).floor_div(day), minute: minute_of_day(at + offset) }
}

pub fn WallTime.instant(self, offset: Offset) -> Instant {
  claim wall_time(result, offset) == self

  @date * day + @minute - offset
}

// The shorter way round the dial, so that a clock that's 19 hours ahead counts as 5 hours behind.
pub fn shorter_way(minutes: Int) -> Int {
  claim -720 <= result < 720 and (result - minutes) % 1440 == 0

  (minutes + day / 2).floor_mod(day) - day / 2
}

pub fn round_to(minutes: Int, step: Int) -> Int {
  require step > 0

  (minutes + step / 2).floor_div(step) * step
}

// Showing a time in any zone and reading it back loses nothing.
pub proof fn reads_back(at: Instant, offset: Offset) {
  claim wall_time(at, offset).instant(offset) == at
}

// Two places that face each other across the date line show the same time, a day apart.
pub proof fn date_line(at: Instant, honolulu: Offset, kiritimati: Offset) {
  require kiritimati == honolulu + 1440
  claim wall_time(at, kiritimati).minute == wall_time(at, honolulu).minute
  claim wall_time(at, kiritimati).date == wall_time(at, honolulu).date + 1
}

expect wall_time(30, -60) == WallTime { date: -1, minute: 23 * hour + 30 }
expect WallTime { date: 1, minute: 0 }.instant(345) == 18 * hour + 15
expect shorter_way(19 * hour) == -5 * hour and shorter_way(-19 * hour) == 5 * hour
expect round_to(22, 15) == 15 and round_to(23, 15) == 30 and round_to(-8, 15) == -15
