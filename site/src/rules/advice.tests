import ./clock { day, hour }
import ./examples { Example }
import ./fixtures {
  Hop, Zone, between, hard_roster, with_hard_breaks, london, new_york, new_york_and_back,
  new_york_and_back_with, on, roster_from, tokyo, utc,
}
import ./comparison
import ./forecast { Forecast }
import ./plain_model
import ./plan { Kind }
import ./roster { ClockChange, Direction, Flight, Place }

fn four_days_in_tokyo() -> Roster {
  Roster([
    Flight.from_ticket(london, tokyo, on(1, "12:00"), on(2, "10:00")),
    Flight.from_ticket(tokyo, london, on(6, "13:00"), on(6, "18:00")),
  ])
}

test "on home time, the crew sleeps London's nights, and naps before a night flight" {
  expect suggest(new_york_and_back(), :home).sleeps() == [
    between(utc(1, "00:00") - hour, utc(1, "07:00")),
    between(utc(1, "23:00"), utc(2, "07:00")),
    between(utc(2, "19:45"), utc(2, "21:45")),
    between(utc(3, "09:00"), utc(3, "10:30")),
    between(utc(3, "23:00"), utc(4, "07:00")),
  ]
}

test "adapting, the crew sleeps New York's night, and is out in its late afternoon" {
  plan = suggest(new_york_and_back(), :adapt)
  expect plan.sleeps().has(between(on(1, "23:00").instant(-300), on(2, "07:00").instant(-300)))
  expect plan.clips.any(clip => clip.kind == :daylight and clip.span.has(utc(1, "22:00")))
}

test "an early pick-up brings bedtime forward, by two hours at most" {
  early = Roster([Flight.from_ticket(london, new_york, on(2, "06:30"), on(2, "09:30"))])
  expect suggest(early, :home).sleeps().has(between(utc(1, "21:00"), utc(2, "04:00")))
}

// The stop's time in bed runs between quarter hours, and leaves 30 minutes clear of each ride.
fn time_for_bed(trip: Roster, stop: Int) -> Span {
  duties = trip.duties()
  end = (duties[stop].door_to_door().start - 30).floor_div(15) * 15
  if stop == 0 { return between(trip.window().start, end) }
  between((duties[stop - 1].door_to_door().end + 30).ceil_div(15) * 15, end)
}

test "each night after a stop's first is slept for eight hours, or for all the room that it has" (
  seed: u32,
) {
  (trip, strategy) = (hard_roster(seed), each(Strategy.all))
  clips = rest_clips(suggest(trip, strategy))
  for stop in 0..trip.duties().size {
    free = time_for_bed(trip, stop)
    offset = strategy.offset_at(trip, free.start)
    for at in free.start..free.end by 15 {
      // It's 21:00, and the crew was here for some of last night.
      if clock.minute_of_day(at + offset) != 21 * hour or free.start >= at - 14 * hour { continue }
      room = between(at, min(at + 10 * hour, free.end))
      if room.length() <= 2 * hour { continue }
      night = between(max(at, room.end - 8 * hour), room.end)
      kind = if night.length() <= 3 * hour { Kind.nap } else { Kind.sleep }
      expect clips.filter(it => not it.span.is_clear_of(room)) == [Clip { kind, span: night }]
    }
  }
}

// The plan's peak, and each clip's start and length in quarter hours of the timeline.
fn outline(example: Example, strategy: Strategy) -> Text {
  plan = suggest(example.roster(), strategy)
  peak = comparison.peak_after_layovers(Forecast(example.roster(), plan)) else panic("no layover")
  "{peak}: "
    + plan.clips
      .map(
        it => "{it.kind.name} {(it.span.start - plan.window.start) / 15}+{it.span.length() / 15}"
      )
      .join(", ")
}

test outline {
  :equal_layovers, :home  => "74: sleep 20+32, sleep 116+32, nap 168+8, sleep 240+32, nap 292+8, nap 375+12, sleep 404+32, glasses 56+4, glasses 110+4, glasses 236+2, glasses 304+2, daylight 436+2"
  :equal_layovers, :adapt => "67: sleep 20+32, nap 116+12, sleep 144+32, nap 240+12, sleep 268+32, nap 375+12, sleep 404+32, glasses 56+4, daylight 110+6, daylight 128+4, glasses 234+5, daylight 252+4, glasses 304+2, daylight 436+15"
  :quick_turn, :home      => "43: sleep 20+32, sleep 116+32, sleep 214+32, glasses 60+4"
  :quick_turn, :adapt     => "38: sleep 20+32, nap 108+6, sleep 136+32, sleep 214+32, glasses 60+4, daylight 105+3, daylight 114+6, daylight 246+9"
  :long_stay, :home       => "64: sleep 20+32, sleep 119+32, sleep 212+32, sleep 308+32, sleep 404+32, nap 459+8, sleep 525+32, sleep 596+24, glasses 60+4, glasses 114+3"
  :long_stay, :adapt      => "47: sleep 20+32, nap 119+12, sleep 148+32, sleep 244+32, sleep 340+32, sleep 435+32, sleep 525+32, sleep 596+24, glasses 60+4, daylight 114+5, daylight 204+16, daylight 305+16, daylight 407+13, daylight 557+7"
  :date_line, :home       => "80: sleep 20+32, nap 96+8, nap 181+12, sleep 212+32, sleep 308+32, nap 359+8, nap 440+12, sleep 500+32"
  :date_line, :adapt      => "109: sleep 20+32, nap 96+8, nap 181+12, sleep 232+32, sleep 328+32, nap 440+12, sleep 500+32, daylight 201+15, daylight 303+9, glasses 360+3, daylight 437+3, daylight 452+7, daylight 532+4"
  :rest_on_board, :home   => "39: sleep 20+32, nap 90+8, nap 168+12, sleep 212+32, sleep 308+32, nap 356+7, nap 438+12, sleep 500+32"
  :rest_on_board, :adapt  => "73: sleep 20+32, nap 90+8, sleep 180+32, sleep 276+32, nap 355+8, nap 438+12, sleep 500+32, glasses 212+22, daylight 234+16, glasses 308+18, daylight 326+16, glasses 436+2"
}

test "a layover with no night in it still gets a proper sleep" {
  day_stop = Roster([
    Flight.from_ticket(london, tokyo, on(1, "20:00"), on(2, "17:00")),
    Flight.from_ticket(tokyo, london, on(3, "06:00"), on(3, "10:00")),
  ])
  expect suggest(day_stop, :home).sleeps().has(between(utc(2, "10:00"), utc(2, "18:00")))
}

test "over four days, adapting moves the clock by hours, and home time holds it" {
  trip = four_days_in_tokyo()
  leaves = trip.last().departs
  expect Forecast(trip, suggest(trip, :home)).body.offset_at(leaves).abs() <= 45
  expect Forecast(trip, suggest(trip, :adapt)).body.offset_at(leaves) >= 3 * hour
}

test "any roster gets sleep, and none of it has to be cut" (home: Zone, first: Hop, others: [Hop]) {
  trip = roster_from(home, first, others)
  for strategy in Strategy.all {
    proposed = sleep_advice.sleeps(trip, strategy).map(clip => clip.span)
    kept = Plan(trip, sleep_advice.sleeps(trip, strategy)).sleeps()
    expect proposed.filter(sleep => trip.window().covers(sleep)).all(sleep => kept.has(sleep))
    for layover in trip.layovers().filter(layover => layover.span.length() >= 24 * hour) {
      expect kept.sum(sleep => sleep.overlap(layover.span)?.length() else 0) >= 5 * hour
    }
  }
}

// The crew sleeps in until noon, so with a short flight ahead there's no nap for the night to
// replace. If that night counted toward the next stop, the crew would get no sleep there.
test "keeping a short night leaves the next stop's sleep as it was" {
  away = Place { name: "Away", offset: 0, ride: 0 }
  trip = Roster([
    Flight { from: london, to: away, departs: utc(1, "22:00"), arrives: utc(2, "03:00") },
    Flight { from: away, to: away, departs: utc(3, "03:15"), arrives: utc(3, "04:15") },
    Flight { from: away, to: london, departs: utc(3, "16:30"), arrives: utc(3, "17:30") },
  ])
  expect suggest(trip, :home).sleeps().filter(it => utc(2, "00:00") < it.start < utc(3, "16:00"))
    == [
      between(utc(2, "04:00"), utc(2, "12:00")),
      between(utc(2, "21:00"), utc(3, "01:45")),
      between(utc(3, "05:15"), utc(3, "13:15")),
    ]
}

test "a scrap of night at the start of a layover doesn't stand in for its sleep" {
  hops = [
    Hop { zone: 0, ride: 179, wait: 1549, length: 19 },
    Hop { zone: 0, ride: 0, wait: 1530, length: 1 },
  ]
  trip = roster_from(27, Hop { zone: 0, ride: 0, wait: 0, length: 1074 }, hops)
  sleeps = suggest(trip, :home).sleeps()
  expect sleeps.sum(sleep => sleep.overlap(trip.layovers()[1].span)?.length() else 0) >= 8 * hour
}

test "a crew that gets in before dawn sleeps in for a full night" {
  late = Roster([Flight.from_ticket(london, new_york, on(1, "23:00"), on(2, "02:00"))])
  in_bed = between(on(2, "03:45").instant(-300), on(2, "11:45").instant(-300))
  expect suggest(late, :adapt).sleeps().has(in_bed)
}

test "suggested light is only for someone who's awake and off duty in the sun" (
  home: Zone,
  first: Hop,
  others: [Hop],
) {
  trip = roster_from(home, first, others)
  for strategy in Strategy.all {
    plan = suggest(trip, strategy)
    plain = plain_model.run(trip.flights, plan.clips, plan.window.start, plan.window.end)
    for clip in plan.clips.filter(clip => clip.kind.lane == :light) {
      for at in clip.span.start..clip.span.end {
        reading = plain.at(at)
        expect not reading.is_asleep and not reading.is_on_duty
        expect 7 * hour <= reading.local % day < 19 * hour
      }
    }
  }
}

test "in four days in any zone, home time holds the clock, and adapting makes real headway" {
  place = Place { name: "Away", offset: each(-48..=56) * 15, ride: 60 }
  trip = Roster([
    Flight { from: london, to: place, departs: utc(1, "10:00"), arrives: utc(1, "20:00") },
    Flight { from: place, to: london, departs: utc(5, "20:00"), arrives: utc(6, "06:00") },
  ])
  expect Forecast(trip, suggest(trip, :home)).body.offset_at(utc(5, "19:00")).abs() < 15

  // The advice leaves a gap of half an hour alone. A larger one is halved, or loses 2 h 30 min.
  adapted = Forecast(trip, suggest(trip, :adapt)).body.offset_at(utc(5, "19:00"))
  gap = clock.shorter_way(place.offset).abs()
  gap_left = clock.shorter_way(place.offset - adapted).abs()
  expect gap_left <= 30 or gap_left <= gap / 2 or gap_left <= gap - 150
}

test "at a stop whose clocks change, adapting goes by the new ones throughout, and home time by neither" {
  (direction, offset) = each((Direction.forward, -4 * hour), (Direction.back, -6 * hour))
  [out, back] = new_york_and_back().flights else panic("there should be two flights")
  stop = Place { ..new_york, offset }
  already_changed = Roster([Flight { ..out, to: stop }, Flight { ..back, from: stop }])
  for at in [out.arrives + 1, utc(2, "07:00"), back.departs - 1] {
    trip = new_york_and_back_with(ClockChange { at, direction })
    expect suggest(trip, :adapt).sleeps() == suggest(already_changed, :adapt).sleeps()
    expect suggest(trip, :home).sleeps() == suggest(new_york_and_back(), :home).sleeps()

    // The light is the same too, if the sun is.
    if at == out.arrives + 1 {
      expect suggest(trip, :adapt).clips == suggest(already_changed, :adapt).clips
    }
  }
}

fn rest_clips(plan: Plan) -> List<Clip> { plan.clips.filter(clip => clip.kind.lane == :rest) }

test "suggested sleep and naps are the same with breaks as without" (seed: u32) {
  (trip, strategy) = (hard_roster(seed), each(Strategy.all))
  expect rest_clips(suggest(with_hard_breaks(trip, seed), strategy))
    == rest_clips(suggest(trip, strategy))
}

// The dark of the first break leaves the body 14 minutes later than it would have been. Advice that
// overlooked that would send the crew out before the low point, when light pulls the wrong way.
test "suggested light goes by the body clock as the breaks leave it" {
  trip = Example.rest_on_board.roster()
  plan = suggest(trip, :adapt)
  plain = plain_model.run(trip.flights, plan.clips, plan.window.start, plan.window.end)
  outings = plan.clips.filter(clip => clip.kind == :daylight)
  expect outings.map(clip => plain.at(clip.span.start).body) == [4 * hour + 5, 4 * hour]
}
