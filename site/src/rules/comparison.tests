import ./examples { Example }
import ./fixtures {
  Hop, Zone, between, hard_roster, london, new_york, new_york_and_back, on, roster_from,
  scattered_clips, utc, with_hard_breaks,
}
import ./forecast { Effect }
import ./on_board { Break }
import ./plain_model
import ./plan { Clip, Plan }
import ./span

// The clock is kept in the dark, so it stays within three minutes of London's.
fn sleeping(times: [span.Span]) -> Forecast {
  trip = new_york_and_back()
  shaded = span.gaps(trip.window(), trip.duties().map(duty => duty.span))
  clips = times.map(time => Clip { kind: :sleep, span: time })
    + shaded.map(time => Clip { kind: :glasses, span: time })
  Forecast(trip, Plan(trip, clips))
}

test "a layover's sleep is split at the end of the body's night" {
  forecast = sleeping([
    between(utc(1, "00:00") - hour, utc(1, "07:00")),
    between(utc(2, "03:00"), utc(2, "11:00")),
  ])
  report = layover_report(forecast, new_york_and_back().layovers()[0])
  expect report.slept == 8 * hour and report.slept_at_night == 4 * hour - 2

  // The debt is 4 + 28.5 + 17 at bedtime, less 24 + 12, plus 24. The dip at 23:02 is 9.
  expect report.tiredness_after == 46
}

test "a night flight peaks at the body's low point or after it" {
  forecast = sleeping([
    between(utc(1, "00:00") - hour, utc(1, "07:00")),
    between(utc(1, "23:00"), utc(2, "07:00")),
  ])

  // The debt is 32 at report, and the dip adds 24. Cabin light puts the low point off by some 20
  // minutes, so there's time for the duty to add 16.
  report = duty_report(forecast, forecast.plan.duties[1])
  expect report.peak == 72 and peak_after_layovers(forecast) == 72
  expect forecast.body.time_at(report.worst_moment) / hour == 4
}

test "a trip with no layover has nothing to compare" {
  one_way = Roster([Flight.from_ticket(london, new_york, on(1, "10:00"), on(1, "13:00"))])
  expect peak_after_layovers(Forecast(one_way, advice.suggest(one_way, :home))) is none
}

test "for any trip and any clips, every figure is the plain model's" (
  home: Zone,
  first: Hop,
  others: [Hop],
  seed: u32,
) {
  trip = roster_from(home, first, others)
  expect_plain_figures(trip, Plan(trip, scattered_clips(trip.window(), seed, 20)))
}

// This is also what shows that no roster makes the suggestions or the model panic.
test "so is every figure of both suggested plans, for trips at the limits" (seed: u32) {
  trip = hard_roster(seed)
  for strategy in Strategy.all { expect_plain_figures(trip, advice.suggest(trip, strategy)) }
}

test "so they are with breaks, whether the clips are suggested or fall anywhere" (seed: u32) {
  trip = with_hard_breaks(hard_roster(seed), seed)
  expect_plain_figures(trip, advice.suggest(trip, Strategy.all[Int(seed) % 2]))
  expect_plain_figures(trip, Plan(trip, scattered_clips(trip.window(), seed, 20)))
}

fn singapore_with(way_back: Break) -> List<Forecast> {
  [out, back] = Example.rest_on_board.roster().flights else panic("there should be two flights")
  trip = Roster([out, back.with_breaks([way_back])])
  Strategy.all.map(strategy => Forecast(trip, advice.suggest(trip, strategy)))
}

test "a seat does less than a bunk, and tiredness during the break isn't the duty's peak" {
  plans = singapore_with(Break { start: 7 * hour, length: 5 * hour, berth: :seat })
  expect plans.map(it => peak_after_layovers(it)) == [48, 75]
  begins = Example.rest_on_board.roster().last().departs + 7 * hour
  expect List.filled_by(5 * hour, i => plans[1].tiredness_at(begins + i)).max() == 78
  expect plans[1].highest_tiredness() >= 78
}

test "the first turn leaves more of the duty in the body's night" {
  plans = singapore_with(Break { start: hour, length: 5 * hour, berth: :bunk })
  expect plans.map(it => peak_after_layovers(it)) == [48, 76]
  expect plans.map(it => duty_report(it, it.plan.duties[1]).night_minutes)
    == [6 * hour + 34, 8 * hour + 12]
}

fn expect_plain_figures(trip: Roster, plan: Plan) {
  (window, forecast) = (trip.window(), Forecast(trip, plan))
  plain = plain_model.run(trip.flights, forecast.plan.clips, window.start, window.end)
  for at in window.start..=window.end {
    reading = plain.at(at)
    expect forecast.body.time_at(at) == reading.body
    expect forecast.tiredness_at(at) == reading.tiredness
    expect forecast.light_at(at).brightness == reading.brightness
    expect forecast.effect_at(at) == effect(reading)
  }

  expect trip.duties().size == plain.duties.size
  for i, duty in trip.duties() {
    report = duty_report(forecast, duty)
    expect report.break_minutes == plain.break_minutes(plain.duties[i])
    expect report.night_minutes == plain.night_minutes(plain.duties[i])
    expect report.peak == plain.peak(plain.duties[i])
  }

  expect peak_after_layovers(forecast) == plain.duties[1..].map(duty => plain.peak(duty)).max()
  for i, layover in trip.layovers() {
    (from, to) = (plain.duties[i].end, plain.duties[i + 1].start)
    expect layover_report(forecast, layover) == LayoverReport {
      body_starts: plain.at(from).body,
      body_ends: plain.at(to).body,
      slept: plain.count(from, to, it => it.is_asleep),
      slept_at_night: plain.count(from, to, it => it.is_asleep and it.is_night()),
      tiredness_after: plain.at(to).tiredness,
    }
  }
}

fn effect(reading: plain_model.Reading) -> Effect {
  if reading.pull == 0 { return :still }
  if reading.moved == 0 { return :held }
  if reading.pull > 0 { :earlier } else { :later }
}
