// Moving one flight from the timeline.
import test_tabs { BrowserTab, css, open_tab, wait }
import ./helpers {
  are_both_suggested, clips, copy_link, edit_plan, enter_flight, flight, has_peaks, is_drawn_over,
  local_clock, move_flight, open_singapore, open_trip, rename_first_stop, scrub_to_hour, ticket,
}
import ./rules/fixtures { new_york_and_back_with, utc }
import ./rules/roster { ClockChange }

with test_tabs

const was_cut = "Edited clips were cut to fit the flight's new time. Undo brings them back."

fn times(tab: BrowserTab) -> List<Text> { ticket(tab)[1..] }

fn layovers(tab: BrowserTab) -> List<Text> { tab.texts(css(".layover strong")) }

fn label(tab: BrowserTab, number: Int) -> Text? { tab.attribute(flight(number), "aria-label") }

test "three presses make a flight three hours later, and the verdict follows each" {
  tab = open_tab("/")
  tab.click(flight(2))
  tab.click("An hour later")
  expect has_peaks(tab, 77, 79)
  for _ in 0..2 { tab.click("An hour later") }
  expect ticket(tab) == ["Los Angeles → Tokyo", "Tue 11:30", "Wed 16:00"]
  expect tab.texts(css(".flight small")) == ["11 h", "11 h 30 min · date line", "14 h 15 min"]
  expect layovers(tab) == ["21 h off", "15 h off"] and has_peaks(tab, 89, 94)
  expect are_both_suggested(tab) and not tab.is_visible(was_cut)
  expect label(tab, 1) == "Flight 1, London → Los Angeles, Mon 10:00 – Mon 13:00"
  expect label(tab, 3) == "Flight 3, Tokyo → London, Thu 08:30 – Thu 13:45"

  // It leaves 49½ hours into the timeline, and its duty and rides go with it.
  expect is_drawn_over(tab, flight(2), 49.5, 61.0)
  expect is_drawn_over(tab, css(".roster > :nth-child(2 of .duty)"), 48.5, 61.5)
  expect is_drawn_over(tab, css(".roster > :nth-child(2 of .ride)"), 47.5, 62.5)
}

test "the chart of take-offs follows a move of the first flight" {
  tab = open_tab("/")
  tab.click(flight(1))
  for _ in 0..2 { tab.click("An hour earlier") }
  expect times(tab) == ["Mon 08:00", "Mon 11:00"]
  expect layovers(tab) == ["20 h off", "18 h off"] and has_peaks(tab, 75, 85)
  wait(1s)
  expect tab.texts(css(".choice[aria-pressed=true] :is(small, .take-off)")) == ["75", "85", "08:00"]
  expect tab.is_visible("Take off at 10:00: 83 on home time, 87 adapting")
}

test "a flight takes its break past midnight, and the form, a reload and a link all have it" {
  tab = open_singapore()
  tab.click(flight(2))
  scrub_to_hour(tab, 58)
  tab.click("An hour later")
  expect local_clock(tab) == "Singapore, Wed 3 Mar 12:00"
  address = copy_link(tab)
  shown = match each("as it is", "reloaded", "linked") {
    "as it is" => tab
    "reloaded" => {
      tab.reload()
      tab
    }
    else => open_tab(address, browser: "phone")
  }

  expect clips(shown, "home", "bunk")[1] == "Bunk break, Thu 23:15 – Fri 04:15"
  expect layovers(shown) == ["52 h 45 min off"] and has_peaks(shown, 38, 78)
  shown.click("Edit flights")
  fields = ["Leaves, date", "Leaves, time", "Reaches, date", "Reaches, time"]
  expect fields.map(it => shown.value("Flight 2: {it}"))
    == ["2027-03-05", "00:15", "2027-03-05", "06:30"]
  expect shown.value("Flight 2, break 1: Starts, hours") == "7"
  expect shown.value("Flight 2, break 1: Starts, minutes") == "0"
}

test "an edited plan's clips stay put while a suggested plan follows, and one Undo goes back" {
  tab = open_singapore()
  edit_plan(tab)
  (saved, all_clips) = (tab.stored(:local, "trip"), tab.texts(css(".clip .sr-only")))
  own_clips = tab.texts(css("[id^=clip-home] .sr-only"))
  tab.click(flight(2))
  tab.click("A quarter of an hour later")
  expect tab.texts(css(".heading > .origin")) == ["Reset to the suggestion", "Suggested plan"]
  expect tab.texts(css("[id^=clip-home] .sr-only")) == own_clips and not tab.is_visible(was_cut)
  expect clips(tab, "home", "nap").last() == "Nap, Fri 07:30 – Fri 10:30"
  expect clips(tab, "adapt", "nap").last() == "Nap, Fri 07:45 – Fri 10:45"
  expect has_peaks(tab, 38, 75)

  tab.click("Undo")
  expect has_peaks(tab, 39, 73) and clips(tab, "home", "sleep")[0] == "Sleep, Sun 22:45 – Mon 06:45"
  expect tab.stored(:local, "trip") == saved and tab.texts(css(".clip .sr-only")) == all_clips
}

test "an edited clip that the ride comes over is cut, which the page says and Undo mends" {
  tab = open_singapore()
  edit_plan(tab)
  tab.click(flight(2))
  tab.click("An hour later")
  expect clips(tab, "home", "nap").last() == "Nap, Fri 08:00 – Fri 10:30"
  expect tab.is_visible(was_cut)
  tab.click("Undo")
  expect clips(tab, "home", "nap").last() == "Nap, Fri 07:30 – Fri 10:30"
}

test "a move keeps odd minutes, and another tab's form asks before it replaces it" {
  set_time_limit(120s)  // Two tabs draw each change.
  tab = open_tab("/")
  tab.click("Edit flights")
  enter_flight(tab, 3, "08:37", "13:52")
  tab.click("Save flights")
  tab.click("Edit flights")
  other = open_tab("/")
  other.click(flight(3))
  other.click("A quarter of an hour later")
  expect times(other) == ["Thu 08:52", "Thu 14:07"]
  tab.click("Save flights")
  expect tab.is_visible("Replace London → Los Angeles → Tokyo → London with your flights?")
}

test "a move that's refused says why, and leaves nothing to undo" {
  roster = new_york_and_back_with(ClockChange { at: utc(2, "23:30"), direction: :back })
  tab = open_trip(roster)
  tab.focus(flight(2))
  tab.click("An hour earlier")
  expect tab.is_visible(
    "The flight wasn't moved. It has to take off after the clocks change in New York."
  )
  expect times(tab) == ["Tue 18:00", "Wed 07:00"]
  tab.click("A quarter of an hour earlier")
  expect times(tab) == ["Tue 17:45", "Wed 06:45"]
  for _ in 0..2 { tab.click("Undo") }
  expect has_peaks(tab, 74, 67)
}

test "the playhead stays through moves, their Undo and Redo, but not through a change in the form" {
  tab = open_tab("/")
  tab.focus(flight(3))
  scrub_to_hour(tab, 30)
  for button in ["An hour later", "An hour later", "Undo", "Undo", "Redo"] {
    tab.click(button)
    expect local_clock(tab) == "Los Angeles, Mon 1 Feb 16:00"
  }

  expect times(tab) == ["Thu 09:30", "Thu 14:45"]
  tab.click("Edit flights")
  enter_flight(tab, 3, "12:30", "17:45")
  tab.click("Save flights")
  expect local_clock(tab) == "Tokyo, Thu 4 Feb 11:30"
}

test "the playhead stays through a move here, but not through one in another tab" {
  set_time_limit(120s)  // Two tabs draw each change.
  tab = open_tab("/")
  scrub_to_hour(tab, 30)
  move_flight(tab, 2, 60)
  expect local_clock(tab) == "Los Angeles, Mon 1 Feb 16:00"
  move_flight(open_tab("/"), 3, 15)
  expect local_clock(tab) == "Tokyo, Thu 4 Feb 07:45"
}

test "a playhead that a move leaves off the timeline waits at its end, until the move is undone" {
  tab = open_tab("/")
  scrub_to_hour(tab, 117)
  expect local_clock(tab) == "London, Fri 5 Feb 15:00"
  move_flight(tab, 3, -120)
  expect local_clock(tab) == "London, Fri 5 Feb 13:00"
  for _ in 0..2 { tab.click("Undo") }
  expect local_clock(tab) == "London, Fri 5 Feb 15:00"
}

// README.md gives this as a known limit.
test "Undo of a move doesn't keep the playhead if the form has changed the flights in between" {
  tab = open_tab("/")
  move_flight(tab, 2, 60)
  rename_first_stop(tab)
  tab.click("Undo")
  scrub_to_hour(tab, 30)
  tab.click("Undo")
  expect local_clock(tab) == "Tokyo, Thu 4 Feb 07:30"
}

test "the arrows move a flight, Delete says where to remove it, and each move is a step of Undo" {
  tab = open_tab("/")
  tab.focus(flight(2))
  tab.press("tab")
  tab.press("right")
  expect times(tab) == ["Thu 08:45", "Thu 14:00"] and has_peaks(tab, 75, 68)
  tab.press("shift+left")
  expect times(tab) == ["Thu 07:45", "Thu 13:00"] and has_peaks(tab, 73, 71)
  saved = tab.stored(:local, "trip")
  tab.press("delete")
  expect tab.is_visible("A flight is removed in Edit flights.")
  expect tab.stored(:local, "trip") == saved and tab.is_focused(flight(3))
  tab.press("ctrl+z")
  expect has_peaks(tab, 75, 68)
  tab.press("ctrl+z")
  expect has_peaks(tab, 74, 67) and times(tab) == ["Thu 08:30", "Thu 13:45"]
  expect tab.is_disabled("Undo")
}

test "the arrows still move it after a button or a scrub, but not on the playhead's slider" {
  tab = open_tab("/")
  tab.click(flight(2))
  tab.click("An hour later")
  tab.press("left")
  expect times(tab) == ["Tue 09:15", "Wed 13:45"]
  tab.click(css(".local-time"))
  tab.press("shift+right")
  expect times(tab) == ["Tue 10:15", "Wed 14:45"]
  scrub_to_hour(tab, 30)
  tab.press_in("Playhead", "right")
  expect times(tab) == ["Tue 10:15", "Wed 14:45"]
  expect local_clock(tab) == "Los Angeles, Mon 1 Feb 16:15"
}

test "Escape lets go of a flight, and the next key only picks it again" {
  tab = open_tab("/")
  tab.focus(flight(1))

  // The first Escape closes the flight's tooltip.
  expect tab.is_visible("London → Los Angeles, 11 h")
  for _ in 0..2 { tab.press("escape") }
  expect ticket(tab).is_empty()
  tab.press(each("right", "enter"))
  expect times(tab) == ["Mon 10:00", "Mon 13:00"] and tab.is_disabled("Undo")
}

test "the hint and the list of keys tell of moving a flight" {
  tab = open_tab("/")
  expect tab.has_text(css(".hint"), "Pick a flight to move it earlier or later.")
  expect tab.has_text(css(".keys"), "move it by a quarter of an hour, or with Shift by an hour.")
}
