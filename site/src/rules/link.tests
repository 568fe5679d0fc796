import ./fixtures {
  Hop, Zone, between, hard_roster, with_hard_breaks, new_york_and_back, new_york_and_back_with,
  roster_from, scattered_clips, utc,
}
import ./plan { Clip }
import ./roster { ClockChange }

fn tampered(from: Str, to: Str) -> Document? {
  text = json.encode(Document { roster: new_york_and_back() })
  expect text.contains(from)
  read_back(prefix + codec.base64_url(text.replace(from, to)))
}

test "a link can't put sleep on a duty" {
  clips: List<Clip> = [Clip { kind: :sleep, span: between(utc(1, "10:00"), utc(1, "22:00")) }]
  opened = read_back(write(Document { roster: new_york_and_back(), home_clips: clips }))
  expect opened?.home_clips
    == [Clip { kind: :sleep, span: between(utc(1, "19:15"), utc(1, "22:00")) }]
}

test "a link to an impossible roster isn't opened" {
  expect tampered("New York", "Boston") is not none
  expect tampered(`"offset":-300`, `"offset":-301`) is none
  expect tampered("{utc(1, "18:00")}", "0") is none
  expect read_back(prefix + codec.base64_url(`{"roster":{"flights":[]}}`)) is none
  expect tampered(`"ride":45`, `"ride":181`) is none
  expect tampered(`"from":{"name":"New York"`, `"from":{"name":"Boston"`) is none
  expect with_flight_back_at(utc(1, "18:00")) is not none
  expect with_flight_back_at(utc(1, "17:59")) is none
  expect with_flight_back_at(utc(15, "03:00")) is not none
  expect with_flight_back_at(utc(15, "03:01")) is none
}

// The flight out is from 10:00 to 18:00 on the 1st, and the one back takes seven hours.
fn with_flight_back_at(departs: Int) -> Document? {
  tampered(times(utc(3, "00:00")), times(departs))
}

fn times(departs: Int) -> Text {
  `"departs":` + "{departs}," + `"arrives":` + "{departs + 420}"
}

// The trip with a change of clocks written into some of its places, each known by the text before
// it.
fn with_change_in(places: [Str], at: Int) -> Document? {
  var text = json.encode(Document { roster: new_york_and_back() })
  change = `"clock_change":{"direction":"back","at":` + "{at}" + `},`
  for place in places {
    expect text.contains(place)
    text = text.replace(place, place + change)
  }

  read_back(prefix + codec.base64_url(text))
}

test "a link's change of clocks has to be inside a stop between two flights" {
  (stop, lands, leaves) = (`"name":"New York",`, utc(1, "18:00"), utc(3, "00:00"))
  for at in [lands + 1, leaves - 1] {
    expect with_change_in([stop], at)?.roster
      == new_york_and_back_with(ClockChange { at, direction: :back })
  }

  for at in [Int.min_value(), lands, leaves, Int.max_value()] {
    expect with_change_in([stop], at) is none
  }

  expect with_change_in([`"to":{` + stop], lands + 1) is none
  expect with_change_in([`"from":{"name":"London",`], utc(1, "02:00")) is none
  expect with_change_in([`"to":{"name":"London",`], utc(4, "02:00")) is none
}

// The flight out takes eight hours. Each break is a start and a length.
fn with_breaks_out(breaks: [(Int, Int)]) -> Document? {
  written = breaks.map(
    ((start, length)) => json.fill(`{"start":?,"length":?,"berth":"seat"}`, start, length)
  )
  landing = "{utc(1, "18:00")},"
  tampered(landing + `"breaks":[]`, landing + `"breaks":[` + written.join(",") + "]")
}

test "a link with a break outside the limits isn't opened" {
  expect with_breaks_out([(300, 120), (30, 120)]) is not none
  for outside in [(30, 29), (29, 30), (301, 120), (30, 241), (-60, 30), (600, 30), (90, -30)] {
    expect with_breaks_out([outside]) is none
  }

  expect with_breaks_out([(30, 60), (89, 60)]) is none
  expect with_breaks_out([(300, 120), (30, 121)]) is none
  expect with_breaks_out([(30, 30), (60, 30), (90, 30)]) is none
  for huge in [Int.min_value(), Int.max_value()] {
    for outside in [(huge, 30), (30, huge), (huge, huge)] {
      expect with_breaks_out([outside]) is none and with_breaks_out([outside, outside]) is none
    }
  }
}

test "a link opens with the same breaks" (seed: u32) {
  document = Document { roster: with_hard_breaks(hard_roster(seed), seed) }
  expect read_back(write(document)) == document
}

test "a link opens with the same flights, and each plan's own clips" (
  home: Zone,
  first: Hop,
  others: [Hop],
  seed: u32,
  edited: List<Strategy>,
) {
  roster = roster_from(home, first, others)
  var document = Document { roster }
  for i, strategy in edited {
    clips = scattered_clips(roster.window(), seed +% u32(i), 8)
    document.set_edits(strategy, Plan(roster, clips).clips)
  }

  expect read_back(write(document)) == document
}

test "a link that has already been sent still opens, and an emptied plan stays empty" {
  sent = "trip="
    + "eyJyb3N0ZXIiOnsiZmxpZ2h0cyI6W3siZnJvbSI6eyJuYW1lIjoiTG9uZG9uIiwib2Zmc2V0IjowLCJyaWRlIjo2"
    + "MH0sInRvIjp7Im5hbWUiOiJOZXcgWW9yayIsIm9mZnNldCI6LTMwMCwicmlkZSI6NDV9LCJkZXBhcnRzIjozMDAy"
    + "NDYwMCwiYXJyaXZlcyI6MzAwMjUwODB9LHsiZnJvbSI6eyJuYW1lIjoiTmV3IFlvcmsiLCJvZmZzZXQiOi0zMDAs"
    + "InJpZGUiOjQ1fSwidG8iOnsibmFtZSI6IkxvbmRvbiIsIm9mZnNldCI6MCwicmlkZSI6NjB9LCJkZXBhcnRzIjoz"
    + "MDAyNjg4MCwiYXJyaXZlcyI6MzAwMjczMDB9XX0sImhvbWVfY2xpcHMiOlt7ImtpbmQiOiJuYXAiLCJzcGFuIjp7"
    + "InN0YXJ0IjozMDAyNTIwMCwiZW5kIjozMDAyNTI5MH19XSwiYWRhcHRfY2xpcHMiOltdfQ"
  nap = Clip { kind: :nap, span: between(utc(1, "20:00"), utc(1, "21:30")) }
  expect read_back(sent)
    == Document { roster: new_york_and_back(), home_clips: [nap], adapt_clips: [] }
}

// Its timeline is 87 hours long, which is 348 of the shortest clips in each of two lanes.
test "a link with more clips than its timeline could hold isn't opened" {
  (strategy, count) = (each(Strategy.home, Strategy.adapt), each(696, 697, 25_000))
  var document = Document { roster: new_york_and_back() }
  window = document.roster.window()
  expect window.length() == 87 * 60
  document.set_edits(strategy, List.filled(count, Clip { kind: :sleep, span: window }))
  expect (read_back(write(document)) is none) == (count > 696)
}
