// What's suggested for the night before an early start.
import test_tabs { BrowserTab, css }
import ./helpers { has_peaks, move_flight, open_example, rests, ticket }

with test_tabs

// The adapting plan's sleep and naps that start on Thursday, or early on Friday.
fn last_in_san_francisco(tab: BrowserTab) -> List<Text> {
  rests(tab, "adapt").filter(clip => clip.contains(", Thu") or clip.contains(", Fri 0"))
}

test "a layover's last night gets shorter with an earlier flight, and is a nap at three hours" {
  set_time_limit(120s)  // Each move of a flight works out both plans again.
  tab = open_example("Four days in San Francisco")
  move_flight(tab, 2, -285)
  expect ticket(tab)[1] == "Fri 04:15" and has_peaks(tab, 52, 44)
  expect last_in_san_francisco(tab) == ["Sleep, Thu 21:00 – Fri 02:00"]

  move_flight(tab, 2, -15)
  expect last_in_san_francisco(tab) == ["Sleep, Thu 21:00 – Fri 01:45"] and has_peaks(tab, 50, 46)
  expect tab.has_text(css(".verdict"), "Adapting leaves the crew fresher")

  move_flight(tab, 2, -120)
  expect ticket(tab)[1] == "Fri 02:00" and has_peaks(tab, 41, 58)
  expect last_in_san_francisco(tab) == ["Nap, Thu 21:00 – Thu 23:45"]
}

test "a short last night turns from a sleep into a nap, and shrinks to the usual nap's length" {
  set_time_limit(120s)  // Each move of a flight works out both plans again.
  tab = open_example("Four days in San Francisco")
  for (minutes, leaves, last_rest, home, adapt) in [
    (-390, "Fri 02:30", "Sleep, Thu 21:00 – Fri 00:15", 43, 55),
    (-15, "Fri 02:15", "Nap, Thu 21:00 – Fri 00:00", 42, 56),
    (-45, "Fri 01:30", "Nap, Thu 21:00 – Thu 23:15", 38, 61),
    (-15, "Fri 01:15", "Nap, Thu 21:00 – Thu 23:00", 37, 62),
  ] {
    move_flight(tab, 2, minutes)
    expect ticket(tab)[1] == leaves and has_peaks(tab, home, adapt)
    expect last_in_san_francisco(tab) == [last_rest]
  }
}

test "both plans keep a short last night at home" {
  set_time_limit(120s)  // Each move of a flight works out both plans again.
  tab = open_example("A night in New York")
  move_flight(tab, 1, -405)
  expect ticket(tab)[1] == "Mon 04:15"
  for strategy in ["home", "adapt"] {
    expect rests(tab, strategy)[..2]
      == ["Sleep, Sat 23:00 – Sun 07:00", "Sleep, Sun 21:00 – Mon 01:45"]
  }

  expect has_peaks(tab, 46, 53)
}

test "a layover with no earlier night still gets eight hours by day" {
  set_time_limit(120s)  // Each move of a flight works out both plans again.
  tab = open_example("A night in New York")
  move_flight(tab, 2, -315)
  expect ticket(tab)[1] == "Tue 04:15"
  expect rests(tab, "adapt")[1] == "Sleep, Mon 17:45 – Tue 01:45"
}
