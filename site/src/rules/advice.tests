import ./clock { day, hour }
import ./examples { Example }
import ./fixtures {
  Hop, Zone, between, hard_roster, with_hard_breaks, london, new_york, new_york_and_back,
  new_york_and_back_with, on, roster_from, tokyo, utc,
}
import ./forecast { Forecast }
import ./plain_model
import ./roster { ClockChange, Direction, Flight, Place }

fn four_days_in_tokyo() -> Roster {
  Roster([
    Flight.from_ticket(london, tokyo, on(1, "12:00"), on(2, "10:00")),
    Flight.from_ticket(tokyo, london, on(6, "13:00"), on(6, "18:00")),
  ])
}

test "on home time, the crew sleeps London's nights, and naps before a night flight" {
  expect suggest(new_york_and_back(), :home).sleeps() == [
    between(utc(1, "00:00") - hour, utc(1, "07:00")),
    between(utc(1, "23:00"), utc(2, "07:00")),
    between(utc(2, "19:45"), utc(2, "21:45")),
    between(utc(3, "09:00"), utc(3, "10:30")),
    between(utc(3, "23:00"), utc(4, "07:00")),
  ]
}

test "adapting, the crew sleeps New York's night, and is out in its late afternoon" {
  plan = suggest(new_york_and_back(), :adapt)
  expect plan.sleeps().has(between(on(1, "23:00").instant(-300), on(2, "07:00").instant(-300)))
  expect plan.clips.any(clip => clip.kind == :daylight and clip.span.has(utc(1, "22:00")))
}

test "an early pick-up brings bedtime forward, by two hours at most" {
  early = Roster([Flight.from_ticket(london, new_york, on(2, "06:30"), on(2, "09:30"))])
  expect suggest(early, :home).sleeps().has(between(utc(1, "21:00"), utc(2, "04:00")))
}

test "a layover with no night in it still gets a proper sleep" {
  day_stop = Roster([
    Flight.from_ticket(london, tokyo, on(1, "20:00"), on(2, "17:00")),
    Flight.from_ticket(tokyo, london, on(3, "06:00"), on(3, "10:00")),
  ])
  expect suggest(day_stop, :home).sleeps().has(between(utc(2, "10:00"), utc(2, "18:00")))
}

test "over four days, adapting moves the clock by hours, and home time holds it" {
  trip = four_days_in_tokyo()
  leaves = trip.last().departs
  expect Forecast(trip, suggest(trip, :home)).body.offset_at(leaves).abs() <= 45
  expect Forecast(trip, suggest(trip, :adapt)).body.offset_at(leaves) >= 3 * hour
}

test "any roster gets sleep, and none of it has to be cut" (home: Zone, first: Hop, others: [Hop]) {
  trip = roster_from(home, first, others)
  for strategy in Strategy.all {
    proposed = sleep_advice.sleeps(trip, strategy).map(clip => clip.span)
    kept = Plan(trip, sleep_advice.sleeps(trip, strategy)).sleeps()
    expect proposed.filter(sleep => trip.window().covers(sleep)).all(sleep => kept.has(sleep))
    for layover in trip.layovers().filter(layover => layover.span.length() >= 24 * hour) {
      expect kept.sum(sleep => sleep.overlap(layover.span)?.length() else 0) >= 5 * hour
    }
  }
}

test "a scrap of night at the start of a layover doesn't stand in for its sleep" {
  hops = [
    Hop { zone: 0, ride: 179, wait: 1549, length: 19 },
    Hop { zone: 0, ride: 0, wait: 1530, length: 1 },
  ]
  trip = roster_from(27, Hop { zone: 0, ride: 0, wait: 0, length: 1074 }, hops)
  sleeps = suggest(trip, :home).sleeps()
  expect sleeps.sum(sleep => sleep.overlap(trip.layovers()[1].span)?.length() else 0) >= 8 * hour
}

test "a crew that gets in before dawn sleeps in for a full night" {
  late = Roster([Flight.from_ticket(london, new_york, on(1, "23:00"), on(2, "02:00"))])
  in_bed = between(on(2, "03:45").instant(-300), on(2, "11:45").instant(-300))
  expect suggest(late, :adapt).sleeps().has(in_bed)
}

test "suggested light is only for someone who's awake and off duty in the sun" (
  home: Zone,
  first: Hop,
  others: [Hop],
) {
  trip = roster_from(home, first, others)
  for strategy in Strategy.all {
    plan = suggest(trip, strategy)
    plain = plain_model.run(trip.flights, plan.clips, plan.window.start, plan.window.end)
    for clip in plan.clips.filter(clip => clip.kind.lane == :light) {
      for at in clip.span.start..clip.span.end {
        reading = plain.at(at)
        expect not reading.is_asleep and not reading.is_on_duty
        expect 7 * hour <= reading.local % day < 19 * hour
      }
    }
  }
}

test "in four days in any zone, home time holds the clock, and adapting makes real headway" {
  place = Place { name: "Away", offset: each(-48..=56) * 15, ride: 60 }
  trip = Roster([
    Flight { from: london, to: place, departs: utc(1, "10:00"), arrives: utc(1, "20:00") },
    Flight { from: place, to: london, departs: utc(5, "20:00"), arrives: utc(6, "06:00") },
  ])
  expect Forecast(trip, suggest(trip, :home)).body.offset_at(utc(5, "19:00")).abs() < 15

  // The advice leaves a gap of half an hour alone. A larger one is halved, or loses 2 h 30 min.
  adapted = Forecast(trip, suggest(trip, :adapt)).body.offset_at(utc(5, "19:00"))
  gap = clock.shorter_way(place.offset).abs()
  gap_left = clock.shorter_way(place.offset - adapted).abs()
  expect gap_left <= 30 or gap_left <= gap / 2 or gap_left <= gap - 150
}

test "at a stop whose clocks change, adapting goes by the new ones throughout, and home time by neither" {
  (direction, offset) = each((Direction.forward, -4 * hour), (Direction.back, -6 * hour))
  [out, back] = new_york_and_back().flights else panic("there should be two flights")
  stop = Place { ..new_york, offset }
  already_changed = Roster([Flight { ..out, to: stop }, Flight { ..back, from: stop }])
  for at in [out.arrives + 1, utc(2, "07:00"), back.departs - 1] {
    trip = new_york_and_back_with(ClockChange { at, direction })
    expect suggest(trip, :adapt).sleeps() == suggest(already_changed, :adapt).sleeps()
    expect suggest(trip, :home).sleeps() == suggest(new_york_and_back(), :home).sleeps()

    // The light is the same too, if the sun is.
    if at == out.arrives + 1 {
      expect suggest(trip, :adapt).clips == suggest(already_changed, :adapt).clips
    }
  }
}

fn rest_clips(plan: Plan) -> List<Clip> { plan.clips.filter(clip => clip.kind.lane == :rest) }

test "suggested sleep and naps are the same with breaks as without" (seed: u32) {
  (trip, strategy) = (hard_roster(seed), each(Strategy.all))
  expect rest_clips(suggest(with_hard_breaks(trip, seed), strategy))
    == rest_clips(suggest(trip, strategy))
}

// The dark of the first break leaves the body 14 minutes later than it would have been. Advice that
// overlooked that would send the crew out before the low point, when light pulls the wrong way.
test "suggested light goes by the body clock as the breaks leave it" {
  trip = Example.rest_on_board.roster()
  plan = suggest(trip, :adapt)
  plain = plain_model.run(trip.flights, plan.clips, plan.window.start, plan.window.end)
  outings = plan.clips.filter(clip => clip.kind == :daylight)
  expect outings.map(clip => plain.at(clip.span.start).body) == [4 * hour + 5, 4 * hour]
}
