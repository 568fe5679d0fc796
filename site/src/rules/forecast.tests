import ./fixtures { between, new_york_and_back, new_york_and_back_with, scattered_clips, utc }
import ./plan { Clip, Kind }
import ./roster { ClockChange, Direction }

fn clip(kind: Kind, start: Instant, end: Instant) -> Clip {
  Clip { kind, span: between(start, end) }
}

// After a full night at home, the traveler wakes at 07:00 on the 1st with no debt.
fn forecast_with(clips: List<Clip>) -> Forecast {
  night = clip(:sleep, utc(1, "00:00") - 60, utc(1, "07:00"))
  Forecast(new_york_and_back(), Plan(new_york_and_back(), [night] + clips))
}

test "debt builds by 2 an hour awake and 3 on duty" {
  forecast = forecast_with([])
  expect forecast.activity_at(utc(1, "08:59")) == :awake
  expect forecast.activity_at(utc(1, "09:00")) == :on_duty
  expect forecast.tiredness_at(utc(1, "18:00")) == 2 * 2 + 9 * 3
  expect forecast.worst_moment(forecast.plan.duties[0].span) == utc(1, "18:20")
}

test "a nap in the body's day pays off 3 an hour" {
  awake = forecast_with([])
  rested = forecast_with([clip(:nap, utc(2, "13:00"), utc(2, "15:00"))])
  expect awake.tiredness_at(utc(2, "16:00")) - rested.tiredness_at(utc(2, "16:00")) == 2 * (2 + 3)
}

test "daylight counts only while the sun is up, and the traveler is awake" {
  // The sun sets on New York at midnight UTC.
  forecast = forecast_with([
    clip(:daylight, utc(1, "21:00"), utc(2, "02:00")),
    clip(:nap, utc(1, "21:00"), utc(1, "22:00")),
  ])
  expect forecast.light_at(utc(1, "21:59")) == :dark
  expect forecast.light_at(utc(1, "23:59")) == :daylight
  expect forecast.light_at(utc(2, "00:00")) == :indoor
}

test "the ride to the hotel is in daylight, unless it's in dark glasses" {
  expect forecast_with([]).light_at(utc(1, "18:29")) == :indoor
  expect forecast_with([]).light_at(utc(1, "18:30")) == :daylight
  shaded = forecast_with([clip(:glasses, utc(1, "18:30"), utc(1, "19:15"))])
  expect shaded.light_at(utc(1, "18:30")) == :dark
}

test "a New York afternoon moves the clock later, until the limit holds it" {
  forecast = forecast_with([clip(:daylight, utc(1, "19:15"), utc(2, "00:00"))])
  expect forecast.effect_at(utc(1, "15:00")) == :still
  expect forecast.effect_at(utc(1, "22:00")) == :later
  expect forecast.effect_at(utc(2, "03:00")) == :held
  expect forecast.body.shift_at(utc(2, "03:00")) - forecast.body.shift_at(utc(1, "15:00")) == -5400
}

test "the body's night follows the body's clock" {
  // In dark glasses from the start, only the duties' indoor light is left to move the clock.
  window = new_york_and_back().window()
  shaded = span.gaps(window, new_york_and_back().duties().map(duty => duty.span))
  forecast = forecast_with(shaded.map(gap => clip(:glasses, gap.start, gap.end)))
  [out, back] = forecast.plan.duties else panic("there should be two duties")
  expect forecast.night_minutes(out.span) == 0

  // The first duty's morning moves it 2 minutes earlier by 10:00, and nearly one more by 11:00.
  expect forecast.body.offset_at(utc(2, "12:00")) == 2
  [night] = forecast.body_nights(back.span) else panic("there should be one night")
  expect night.start == back.span.start and forecast.body.time_at(night.end) == 7 * 60
}

// New York's stop is 30 hours long.
test "a change of clocks leaves the body alone, until the sun's new hours change its light" (
  direction: Direction,
  pick: u16,
  seed: u32,
) {
  change = ClockChange { at: utc(1, "18:01") + Int(pick) % 1799, direction }
  (steady, changing) = (new_york_and_back(), new_york_and_back_with(change))
  clips = scattered_clips(steady.window(), seed, 10)
  (unchanged, changed) =
    (Forecast(steady, Plan(steady, clips)), Forecast(changing, Plan(changing, clips)))
  for at in steady.window().start..=steady.window().end {
    expect changed.body.time_at(at) == unchanged.body.time_at(at)
    expect changed.tiredness_at(at) == unchanged.tiredness_at(at)
    if changed.light_at(at) != unchanged.light_at(at) {
      expect at >= change.at and at < steady.last().departs
      break
    }
  }
}
