// The teaching model of tiredness. It's a debt that builds up while awake and is paid off by sleep,
// plus a daily dip round the body's low point. The debt is counted in sixtieths of a point, so that
// each rate below is both points an hour and sixtieths a minute.
import ./body_clock
import ./clock { MinuteOfDay, hour }
import ./on_board { Berth }

pub const awake_rate = 2
pub const duty_rate = 3
pub const night_sleep_rate = 6
pub const day_sleep_rate = 3
pub const deepest_dip = 24
const dip_hours = 8  // The dip fades out over this long, each side of the low point.

pub table break_rate(berth: Berth, is_body_night: Bool) -> Int {
  :bunk | true  => 4
  :bunk | false => 2
  :seat | true  => 2
  :seat | false => 1
}

pub type Activity = asleep | awake | on_duty | on_break(Berth)

pub fn Activity.is_resting(self) -> Bool { self is :asleep | :on_break(_) }

// There's no top to the scale, or two very hard plans would look alike. Drawings go up to at least
// `full_scale`.
pub type Points = Int where it >= 0
pub const full_scale = 100

// The debt at 18:00 on an ordinary day, after eleven hours awake.
pub const evening_debt = 11 * hour * awake_rate

pub fn debt_after_minute(debt: Int, activity: Activity, body_time: MinuteOfDay) -> Int {
  claim if activity is :asleep | :on_break(_) { 0 <= result <= max(debt, 0) } else { result > debt }
  claim if activity == :awake { result == debt + 2 }
  claim if activity == :on_duty { result == debt + 3 }
  claim if activity == :asleep {
    result == max(0, debt - (if 7 * 60 <= body_time < 23 * 60 { 3 } else { 6 }))
  }

  claim if activity == :on_break(:bunk) {
    result == max(0, debt - (if 7 * 60 <= body_time < 23 * 60 { 2 } else { 4 }))
  }

  claim if activity == :on_break(:seat) {
    result == max(0, debt - (if 7 * 60 <= body_time < 23 * 60 { 1 } else { 2 }))
  }

  match activity {
    :awake => debt + awake_rate
    :on_duty => debt + duty_rate
    :asleep if body_clock.is_night(body_time) => max(0, debt - night_sleep_rate)
    :asleep => max(0, debt - day_sleep_rate)
    :on_break(berth) => max(0, debt - break_rate(berth, body_clock.is_night(body_time)))
  }
}

pub fn points(debt: Int, body_time: MinuteOfDay) -> Points {
  // The dip is 24 points at 04:00, and 3 less for each hour away from that.
  spec minutes_away = if body_time < 16 * 60 {
    (body_time - 4 * 60).abs()
  } else {
    28 * 60 - body_time
  }

  claim if debt >= 0 { result == (debt + max(0, 24 * 60 - 3 * minutes_away)) / 60 }

  from_low = clock.shorter_way(body_time - body_clock.low_point).abs()
  dip = max(0, dip_hours * hour - from_low) * deepest_dip / dip_hours
  (debt + dip) / hour
}

pub table describe(tiredness: Points) -> Str {
  0..=29  => "Fresh"
  30..=49 => "Steady"
  50..=69 => "Tired"
  else    => "Exhausted"
}

expect points(evening_debt, 18 * hour) == 22
expect points(0, 4 * hour) == 24 and points(0, 23 * hour) == 9 and points(0, 7 * hour) == 15
expect points(200 * hour, 12 * hour) == 200
expect debt_after_minute(100, :asleep, 23 * hour) == 94
expect debt_after_minute(100, :asleep, 7 * hour) == 97
expect debt_after_minute(100, :on_duty, 0) == 103 and debt_after_minute(100, :awake, 0) == 102
