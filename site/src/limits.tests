import random
import test_tabs { css, open_tab, wait }
import ./helpers { flight, open_trip, rests, says, ticket }
import ./rules/examples { Example }
import ./rules/fixtures {
  between, scattered_clips, shortest_clips, twelve_flights, two_weeks_in_new_york, utc,
}
import ./rules/on_board { Break }
import ./rules/plan { Clip }
import ./rules/roster { Flight, Roster }

with test_tabs

// Twelve flights in almost two weeks, including a quick turnaround.
fn longest_trip() -> Roster {
  take_offs = [0, 1950, 3900, 5850, 5990, 7430, 9380, 11_330, 13_280, 15_230, 17_180, 19_130]
  twelve_flights(i => take_offs[i], i => if i is 3 | 4 { 90 } else { 600 })
}

test "the longest trip can be opened, edited and played" {
  set_time_limit(120s)  // Each step draws two weeks of both plans.
  tab = open_trip(longest_trip())
  tab.resize(1366, 800)
  expect tab.count(css(".flight")) == 12 and tab.count(css("tbody tr")) == 11
  wait(1s)
  expect tab.count(css(".bar small")) == 24
  tab.click("Adapting: add nap")
  for _ in 0..5 { tab.press("left") }
  expect tab.texts(css(".inspector strong")).size == 1
  tab.click("Play")
  wait(1s)
  tab.click("Edit flights")
  expect tab.is_disabled("Add a flight")
}

test "twelve flights of 24 hours, each with two breaks, can be opened and edited" {
  set_time_limit(120s)  // Each step draws two weeks of both plans.
  breaks: List<Break> = [
    Break { start: 1020, length: 360, berth: :bunk },
    Break { start: 30, length: 360, berth: :seat },
  ]
  flights = twelve_flights(i => i * 1700, _ => 1440).flights.map(it => Flight { ..it, breaks })
  tab = open_trip(Roster(flights))
  expect tab.count(css(".clip:is([data-kind=bunk], [data-kind=seat])")) == 48
  for _ in 0..4 { tab.press_in(css("#break-adapt-11-0"), "left") }
  tab.click("Edit flights")
  expect tab.value("Flight 12, break 1: Starts, hours") == "16"
  expect tab.value("Flight 12, break 2: Starts, minutes") == "30"
}

test "each flight of the longest trip can be moved, and each Undo brings back what was there" {
  set_time_limit(120s)  // Each of its 24 steps draws two weeks of both plans.
  roster = longest_trip()
  clips = scattered_clips(roster.window(), 1, 200)
  tab = open_trip(roster, home: clips[..100], adapt: clips[100..])
  var earlier = List<(Text?, List<Text>)>()
  for number in 1..=12 {
    earlier.push((tab.stored(:local, "trip"), tab.texts(css(".clip .sr-only"))))
    tab.press_in(flight(number), if number % 2 == 0 { "shift+left" } else { "shift+right" })
    expect tab.stored(:local, "trip") != earlier[number - 1].0
  }

  for was in reverse earlier {
    tab.click("Undo")
    expect (tab.stored(:local, "trip"), tab.texts(css(".clip .sr-only"))) == was
  }
}

test "a flight can be moved under thousands of clips" {
  set_time_limit(120s)  // Each step draws thousands of clips.
  clips = shortest_clips(between(utc(1, "20:00"), utc(15, "01:00")), 16)
  tab = open_trip(two_weeks_in_new_york(), home: clips, adapt: clips)
  tab.press_in(flight(1), "shift+right")
  expect ticket(tab) == ["London → New York", "Mon 11:00", "Mon 14:00"]

  // The ride now ends at 20:15, which takes each plan's first nap.
  expect tab.count(css(".clip")) == 2 * 2375
}

test "the form can add a night and drop a stop under thousands of clips" {
  set_time_limit(120s)  // Each step draws thousands of clips.
  clips = shortest_clips(between(utc(1, "20:00"), utc(15, "01:00")), 16)
  tab = open_trip(two_weeks_in_new_york(), home: clips, adapt: clips)
  tab.click("Edit flights")
  tab.type("Flight 1: Leaves, time", "04:00")
  tab.click("Remove flight 2")
  tab.click("Save flights")

  // The timeline now starts on Saturday, and ends a day after the ride in New York.
  expect rests(tab).last() == "Sleep, Sat 23:00 – Sun 07:00" and tab.count(css(".clip")) == 2 * 173
  expect says(tab, "Some edited clips were dropped.")
}

// These two tests' time limits are what they check, so keep them tight.
test "a link with thousands of clips opens, reopens and can be edited" {
  set_time_limit(60s)
  clips = shortest_clips(between(utc(1, "20:00"), utc(15, "01:00")), 16)
  tab = open_trip(two_weeks_in_new_york(), home: clips, adapt: clips)
  tab.reload()
  expect clips.size == 2376 and tab.count(css(".clip")) == 2 * 2376
  for _ in 0..4 { tab.press_in(css("#clip-home-0"), "left") }
  expect tab.texts(css("#clip-home-0 .sr-only")) == ["Nap, Mon 14:15 – Mon 14:30"]
}

// The long clips, which find no room, each have every short one in their way.
test "however a link crowds a plan, it opens with the clips that fit" {
  set_time_limit(60s)
  layover = between(utc(1, "19:15"), utc(15, "01:15"))
  var short = shortest_clips(layover, each(15, 16, 29)), dice = random.new(1)
  dice.shuffle(edit short)
  long = Clip { kind: :sleep, span: between(layover.start, layover.end - 30) }
  clips = short + List.filled(3000 - short.size, long)
  expect open_trip(two_weeks_in_new_york(), home: clips, adapt: clips).count(css(".clip"))
    == 2 * short.size
}

test "the page fits a phone" {
  tab = open_tab("/")
  tab.resize(360, 740)
  expect not tab.overflows_horizontally(css("html"))
  tab.click("Edit flights")
  expect not tab.overflows_horizontally(css("dialog"))
}

test "nothing that's done at random breaks the page" {
  set_time_limit(120s)  // It takes 60 steps.
  open_tab("/").run_random_steps(60)
}

test "nor does it on a trip with breaks" {
  set_time_limit(120s)  // It takes 60 steps.
  open_trip(Example.rest_on_board.roster()).run_random_steps(60)
}
