// A body in London that has been in the dark until this time of day, and then has this light.
fn after(start: Int, light: Light, minutes: Int) -> BodyClock {
  var body = BodyClock(start, 0)
  for _ in 0..minutes { body.spend_minute(light) }
  body
}

fn shift_now(body: BodyClock) -> Int { body.shift_at(body.now()) }

expect shift_now(after(6 * hour, :daylight, 20)) == 20 * 30
expect shift_now(after(6 * hour, :indoor, 20)) == 20 * 5
expect shift_now(after(21 * hour + 30, :daylight, 20)) == -20 * 18
expect shift_now(after(12 * hour, :daylight, 6 * hour)) == 0
expect shift_now(after(0, :dark, day)) == 0

test "the pull has its strength at every minute of the day, and daylight is six times as strong" {
  from_midnight = [-5, -5, -4, -2, 2, 4, 5, 4, 3, 2, 1, 0, 0, 0, 0, 0, 0, 0, 0, -1, -2, -3, -4, -5]
  for minute in 0..day {
    expect pull(:indoor, minute) == from_midnight[minute / 60]
    expect pull(:daylight, minute) == 6 * from_midnight[minute / 60]
  }
}

test "light acts by the body's time, and not by UTC" {
  var body = BodyClock(21 * hour, 9 * hour)
  body.spend_minute(:daylight)
  expect body.time_at(21 * hour) == 6 * hour and shift_now(body) == 30
}

test "the limits are reached, and not passed" {
  expect shift_now(after(4 * hour, :daylight, 7 * hour)) == 60 * 60
  expect shift_now(after(19 * hour, :daylight, 9 * hour)) == -90 * 60
}

test "the limit runs on past midnight, and frees up a day later" {
  var body = after(22 * hour, :daylight, 6 * hour)
  expect shift_now(body) == -most_later
  for _ in 0..18 * hour { body.spend_minute(:dark) }
  for _ in 0..10 { body.spend_minute(:daylight) }
  expect shift_now(body) == -most_later - 10 * 12
}

test "a month of ordinary days at home leaves the clock where it was" {
  var body = BodyClock(18 * hour, 0)
  for at in 18 * hour..18 * hour + 30 * day {
    body.spend_minute(if is_night(clock.minute_of_day(at)) { :dark } else { :indoor })
  }

  expect shift_now(body).abs() < 10 * 60
}
