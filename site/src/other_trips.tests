// Reads the page back for trips other than the opening one, and compares it with the plain model.
// The expected text is written here, and not by rules/wording.
import test_tabs { BrowserTab, css, open_tab }
import time
import ./helpers { dials, link_to, local_clock }
import ./rules/advice
import ./rules/document { Document }
import ./rules/examples { Example }
import ./rules/fixtures { scattered_clips, with_hard_breaks }
import ./rules/plain_model { PlainDuty, PlainTrip, Reading }
import ./rules/roster { ClockChange, Direction, Flight, Place, Roster }
import ./rules/strategy { Strategy }

with test_tabs

// Each leg is where it goes, the minutes on the ground before it, and its minutes in the air.
fn flown(home: Place, from: time.Date, legs: [(Place, Int, Int)]) -> Roster {
  var flights = List<Flight>(), now = from.day_number() * 1440
  for (to, wait, length) in legs {
    departs = now + wait
    now = departs + length
    flights.push(Flight { from: flights.last()?.to else home, to, departs, arrives: now })
  }

  Roster(flights)
}

const kathmandu = Place { name: "Kathmandu", offset: 345, ride: 25 }
const kiritimati = Place { name: "Kiritimati", offset: 840, ride: 0 }
const baker = Place { name: "Baker Island", offset: -720, ride: 180 }
const st_johns = Place { name: "St John's", offset: -210, ride: 47 }

// It has both of the farthest zones, a flight that leaves as the last one lands, and a new year.
fn odd_zones() -> Roster {
  legs = [(kiritimati, 7, 1200), (baker, 1111, 181), (st_johns, 2003, 777), (kathmandu, 0, 901)]
  flown(kathmandu, time.Date { year: 2027, month: 12, day: 30 }, legs)
}

// Twelve flights in two weeks to the minute, over a leap day.
fn longest() -> Roster {
  places = [kathmandu, kiritimati, baker, st_johns]
  legs = List.filled_by(12, i => (places[i % 4], if i == 5 { 2960 } else { 1000 }, 600))
  flown(st_johns, time.Date { year: 2028, month: 2, day: 22 }, legs)
}

// The longest trip, with a change of clocks at every stop, from a minute after its landing to a
// minute before its take-off.
fn changing_clocks() -> Roster {
  var flights = copy longest().flights
  for i in 0..11 {
    change = ClockChange {
      at: flights[i].arrives + max(1, min(100 * i, 999)),
      direction: Direction.all[i % 3 % 2],
    }

    flights[i].to.clock_change = change
    flights[i + 1].from.clock_change = change
  }

  Roster(flights)
}

fn edited(roster: Roster) -> Document {
  clips = scattered_clips(roster.window(), 1, 80)
  Document { roster, home_clips: clips[..40], adapt_clips: clips[40..] }
}

data Opened { tab: BrowserTab, roster: Roster, home: PlainTrip, adapt: PlainTrip }

fn open_each_trip() -> Opened {
  document = match each(
    "New York",
    "San Francisco",
    "Sydney",
    "odd",
    "odd, edited",
    "clocks",
    "breaks",
    "longest",
  ) {
    "New York" => Document { roster: Example.quick_turn.roster() }
    "San Francisco" => Document { roster: Example.long_stay.roster() }
    "Sydney" => Document { roster: Example.date_line.roster() }
    "odd" => Document { roster: odd_zones() }
    "odd, edited" => edited(odd_zones())
    "clocks" => Document { roster: changing_clocks() }
    "breaks" => Document { roster: with_hard_breaks(odd_zones(), 4) }
    else => Document { roster: longest() }
  }

  tab = open_tab(link_to(document))
  Opened {
    tab,
    roster: document.roster,
    home: plain(document, :home),
    adapt: plain(document, :adapt),
  }
}

fn plain(document: Document, strategy: Strategy) -> PlainTrip {
  plan = advice.plan_for(document.roster, strategy, document.edits(strategy))
  plain_model.run(document.roster.flights, plan.clips, plan.window.start, plan.window.end)
}

fn Opened.plans(self) -> List<(Text, PlainTrip)> { [("home", @home), ("adapt", @adapt)] }

fn length(minutes: Int) -> Text {
  if minutes % 60 == 0 { return "{minutes / 60} h" }
  if minutes < 60 { "{minutes} min" } else { "{minutes / 60} h {minutes % 60} min" }
}

fn clock_face(minutes: Int) -> Text {
  "{(minutes / 60 % 24).zero_pad(2)}:{(minutes % 60).zero_pad(2)}"
}

fn weekday(local: Int) -> Text {
  number = time.Date.from_day_number(local / 1440).weekday()
  ["Mon", "Tue", "Wed", "Thu", "Fri", "Sat", "Sun"][number - 1]
}

fn date(local: Int) -> Text {
  day = time.Date.from_day_number(local / 1440)
  month = "JanFebMarAprMayJunJulAugSepOctNovDec"[3 * (day.month - 1)..3 * day.month]
  "{weekday(local)} {day.day} {month}"
}

fn watch(reading: Reading) -> Text { "{weekday(reading.local)} {clock_face(reading.local)}" }

fn gap(reading: Reading) -> Text {
  ahead = (reading.body - reading.local).floor_mod(1440)
  if ahead < 15 or ahead > 1425 { return "in step with {reading.place.name}" }
  if ahead < 720 { return "{length(ahead)} ahead of {reading.place.name}" }
  "{length(1440 - ahead)} behind {reading.place.name}"
}

test "the table of duties, the verdict and the homecoming are the plain model's" {
  Opened { tab, home, adapt, .. } = open_each_trip()
  has_breaks = home.readings.any(it => it.berth is not none)
  expect tab.texts(css("tbody tr")) == home.duties.map(duty => {
    route = duty.places.map(place => place.name).join(" → ")
    nights = "{night_cell(home, duty)} {night_cell(adapt, duty)}"
    rest = if has_breaks { " {cell(home.break_minutes(duty))}" } else { "" }
    "{route} {watch(home.at(duty.start))} {length(duty.end - duty.start)}{rest} {nights} {peak_cell(home, duty)} {peak_cell(adapt, duty)}"
  })

  (on_home, adapting) = (later_peak(home), later_peak(adapt))
  winner = match on_home - adapting {
    -2..=2 => "There's little between the two plans."
    lead if lead > 0 => "Adapting leaves the crew fresher."
    else => "Staying on home time leaves the crew fresher."
  }

  expect tab.texts(css(".verdict")) == [
    "{winner} On duty after a layover, tiredness peaks at {on_home} on home time and {adapting} when adapting.",
  ]

  end = home.duties[home.duties.size - 1].end
  expect tab.texts(css(".homecoming")) == [
    "When the last duty ends, the body is {gap(home.at(end))} on the home time plan, and {gap(adapt.at(end))} after adapting.",
  ]
}

fn cell(minutes: Int) -> Text {
  if minutes == 0 { "None" } else { length(minutes) }
}

fn night_cell(trip: PlainTrip, duty: PlainDuty) -> Text { cell(trip.night_minutes(duty)) }

fn peak_cell(trip: PlainTrip, duty: PlainDuty) -> Text {
  if trip.peak(duty) > 100 { "Off the scale {trip.peak(duty)}" } else { "{trip.peak(duty)}" }
}

fn later_peak(trip: PlainTrip) -> Int {
  trip.duties[1..].map(duty => trip.peak(duty)).max() else panic("there should be a layover")
}

test "each layover's card is the plain model's" {
  opened = open_each_trip()
  (tab, duties) = (opened.tab, opened.home.duties)
  expect tab.count(css("article")) == duties.size - 1
  for i in 1..duties.size {
    (card, from, to) = ("article:nth-child({i})", duties[i - 1].end, duties[i].start)
    (first, last) = (opened.home.at(from), opened.home.at(to))
    expect tab.texts(css("{card} h3")) == ["{length(to - from)} off in {first.place.name}"]
    expect tab.texts(css("{card} .times"))[0] == "{watch(first)} – {watch(last)}"
    for (name, trip) in opened.plans() {
      expect tab.texts(css("{card} [data-strategy={name}] :is(.times, dd)")) == [
        "Feels like {clock_face(trip.at(from).body)} – {clock_face(trip.at(to).body)}",
        length(trip.count(from, to, it => it.is_asleep)),
        length(trip.count(from, to, it => it.is_asleep and it.is_night())),
        "{trip.at(to).tiredness}",
      ]
    }
  }
}

test "the dials are the plain model's, from one end of the trip to the other" {
  set_time_limit(120s)  // It reads every dial at 17 moments of a long trip.
  opened = open_each_trip()
  (tab, steps) = (opened.tab, opened.home.readings.size / 15)

  // They open at the start of the last duty.
  first = opened.home.at(opened.home.duties[opened.home.duties.size - 1].start)
  expect local_clock(tab) == "{first.place.name}, {date(first.local)} {clock_face(first.local)}"

  for stop in 0..=16 {
    minutes = steps * stop / 16 * 15
    tab.type("Playhead", "{minutes}")
    Reading { place, local, .. } = opened.home.readings[minutes]
    expect local_clock(tab) == "{place.name}, {date(local)} {clock_face(local)}"
    for (name, trip) in opened.plans() {
      (reading, panel) = (trip.readings[minutes], ".dials [data-strategy={name}]")
      expect dials(tab, name) == [clock_face(reading.body), "{reading.tiredness}"]
      expect tab.texts(css("{panel} p span")) == [gap(reading), light_note(reading)]
      expect (tab.texts(css("{panel} .feeling")) == ["Off the scale"]) == (reading.tiredness > 100)
      is_lit = tab.count(css("{panel} .warning-lamp")) == 1
      expect is_lit == (reading.is_on_duty and reading.is_night())
      expect tab.texts(css("{panel} .break-lamp")).join("").lower_ascii()
        == (reading.berth.map(berth => "{berth.name} break") else "")
    }
  }
}

fn light_note(reading: Reading) -> Text {
  if reading.is_asleep { return "Asleep, and the clock is still" }
  if reading.berth is not none { return "On a break, and the clock is still" }
  if reading.brightness == 0 { return "Dark glasses hold the clock still" }
  light = if reading.brightness == 6 { "Daylight" } else { "Indoor light" }
  if reading.pull == 0 { return "{light} has no pull at this hour" }
  if reading.moved == 0 { return "The clock is at its daily limit" }
  "{light} pulls the clock {if reading.pull > 0 { "earlier" } else { "later" }}"
}

test "the timeline's flights, dates, red marks and curves are the plain model's" {
  opened = open_each_trip()
  (tab, readings) = (opened.tab, opened.home.readings)
  expect tab.texts(css(".flight small")).map(label => label.replace(" · date line", ""))
    == opened.roster.flights.map(flight => length(flight.arrives - flight.departs))

  var dates: List<Text> = [date(readings[0].local)]
  for i in 1..readings.size - 1 {
    (now, before) = (readings[i], readings[i - 1])
    if now.local / 1440 != before.local / 1440 or now.place != before.place {
      dates.push(date(now.local))
    }
  }

  expect tab.texts(css(".date")) == dates

  for (name, trip) in opened.plans() {
    rows = ".plan[data-strategy={name}]"
    expect drawn_spans(opened, "{rows} .night-duty")
      == spans_of(trip, it => it.is_on_duty and it.is_night())
    expect drawn_spans(opened, "{rows} .body-night") == spans_of(trip, it => it.is_night())
    expect tab.texts(css("{rows} .duty-note strong"))
      == trip.duties.map(duty => night_cell(trip, duty)).filter(it => it != "None")

    // Both curves hang from the same top, which is 100 unless one of them goes higher.
    top = max(100, max(highest(opened.home), highest(opened.adapt)))
    points = List.filled_by(
      readings.size.ceil_div(10),
      i => "{10 * i},{top - trip.readings[10 * i].tiredness}",
    )
    expect tab.attribute(css("{rows} polyline.line"), "points") == points.join(" ")
  }
}

fn highest(trip: PlainTrip) -> Int {
  trip.readings[..trip.readings.size - 1].map(it => it.tiredness).max() else 0
}

// The unbroken stretches in which something holds, in minutes from the start of the timeline.
fn spans_of(trip: PlainTrip, holds: fn(Reading) -> Bool) -> List<(Int, Int)> {
  var spans = List<(Int, Int)>()
  for i in 0..trip.readings.size - 1 {
    if not holds(trip.readings[i]) { continue }
    if spans.last()?.1 == i { spans[spans.size - 1].1 += 1 } else { spans.push((i, i + 1)) }
  }

  spans
}

// The same for some bands on the page, as they are drawn.
fn drawn_spans(opened: Opened, bands: Str) -> List<(Int, Int)> {
  track = opened.tab.bounding_box(css(".roster"))
  a_minute = track.width / F64(opened.home.readings.size - 1)
  if opened.tab.count(css(bands)) == 0 { return [] }
  opened.tab.bounding_boxes(css(bands)).map(box => {
    (start, end) = ((box.x - track.x) / a_minute, (box.x + box.width - track.x) / a_minute)
    (start.round().to_int_clamped(0, 99_999), end.round().to_int_clamped(0, 99_999))
  })
}
