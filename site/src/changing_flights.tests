// What becomes of edited clips when the flights are changed in the form.
import test_tabs { BrowserTab, css, open_tab }
import ./helpers { enter_flight, rests }

with test_tabs

// The home time plan's sleep and naps at each stop, once the sleep in Tokyo has been trimmed.
const before_trip: List<Text> = ["Sleep, Sun 23:00 – Mon 07:00"]
const los_angeles: List<Text> = ["Sleep, Mon 15:00 – Mon 23:00", "Nap, Tue 04:00 – Tue 06:00"]
const tokyo: List<Text> = ["Sleep, Wed 15:00 – Wed 23:15", "Nap, Thu 04:00 – Thu 06:00"]
const london: List<Text> = ["Nap, Thu 15:45 – Thu 18:45", "Sleep, Thu 23:00 – Fri 07:00"]

const light_from_tokyo_on: List<Text> = [
  "Dark glasses, Wed 14:00 – Wed 14:30",
  "Dark glasses, Thu 07:00 – Thu 07:30",
  "Daylight, Fri 07:00 – Fri 07:30",
]

fn lights(tab: BrowserTab, strategy: Str = "home") -> List<Text> {
  tab.texts(css(".plan[data-strategy={strategy}] .lane:not(.rest) .sr-only"))
}

// The opening trip, with the home time plan's sleep in Tokyo trimmed, and the form open.
fn open_form_with_trimmed_sleep() -> BrowserTab {
  tab = open_tab("/")
  tab.press_in(css("[data-strategy=home] .clip", showing: "Sleep, Wed 15:00"), "shift+right")
  expect rests(tab) == before_trip + los_angeles + tokyo + london
  tab.click("Edit flights")
  tab
}

test "an earlier first flight takes only its own stops' clips along, and one Undo goes back" {
  tab = open_form_with_trimmed_sleep()
  enter_flight(tab, 1, "01-31", "01-31")
  tab.click("Save flights")
  expect rests(tab)[..3] == [
    "Sleep, Sat 23:00 – Sun 07:00",
    "Sleep, Sun 15:00 – Sun 23:00",
    "Nap, Mon 04:00 – Mon 06:00",
  ]
  expect rests(tab)[3..] == tokyo + london
  expect lights(tab)[..2]
    == ["Dark glasses, Sun 08:00 – Sun 09:00", "Dark glasses, Sun 13:30 – Sun 14:30"]
  expect lights(tab)[2..] == light_from_tokyo_on
  expect tab.texts(css(".layover strong")) == ["42 h off", "18 h off"]

  tab.click("Undo")
  expect rests(tab) == before_trip + los_angeles + tokyo + london
  expect tab.texts(css(".layover strong")) == ["18 h off", "18 h off"]
}

test "removing a flight drops the clips of the stop that it led to" {
  tab = open_form_with_trimmed_sleep()
  tab.click("Remove flight 1")
  tab.click("Save flights")
  expect tab.texts(css(".route")) == ["London → Tokyo → London"]
  expect rests(tab)[0] == "Sleep, Mon 23:00 – Tue 06:30" and rests(tab)[1..] == tokyo + london
  expect lights(tab) == light_from_tokyo_on
}

test "a later flight home takes London's clips along, and Tokyo gains none" {
  tab = open_form_with_trimmed_sleep()
  enter_flight(tab, 3, "02-06", "02-06")
  tab.click("Save flights")
  expect rests(tab)[..5] == before_trip + los_angeles + tokyo
  expect rests(tab)[5..] == ["Nap, Sat 15:45 – Sat 18:45", "Sleep, Sat 23:00 – Sun 07:00"]
}

test "four weeks later, every clip keeps its weekday and its times" {
  tab = open_form_with_trimmed_sleep()
  light = lights(tab)
  enter_flight(tab, 1, "03-01", "03-01")
  enter_flight(tab, 2, "03-02", "03-03")
  enter_flight(tab, 3, "03-04", "03-04")
  tab.click("Save flights")
  expect tab.texts(css(".date"))[0] == "Sun 28 Feb"
  expect rests(tab) == before_trip + los_angeles + tokyo + london and lights(tab) == light
  expect tab.has_text(css(".verdict"), "peaks at 73 on home time and 67 when adapting")
}

test "a shorter layover cuts its clips, and a landing that moves under half a day moves none" {
  tab = open_form_with_trimmed_sleep()
  enter_flight(tab, 2, "02-01 22:00", "02-03 02:30")
  tab.click("Save flights")
  expect rests(tab)[..2] == ["Sleep, Sun 23:00 – Mon 07:00", "Sleep, Mon 15:00 – Mon 20:00"]
  expect rests(tab)[2..] == tokyo + london
}

test "the nights that a shorter stay has no room for don't turn up at home" {
  tab = open_tab("/")
  tab.click("Examples")
  tab.click("Four days in San Francisco")
  tab.press_in(css("[data-strategy=adapt] .clip", showing: "Sleep, Sun 23:00"), "shift+right")
  tab.click("Edit flights")
  enter_flight(tab, 2, "02-03", "02-04")
  tab.click("Save flights")
  expect rests(tab, "adapt") == [
    "Sleep, Sun 23:00 – Mon 07:15",
    "Nap, Mon 15:45 – Mon 18:45",
    "Sleep, Mon 23:00 – Tue 07:00",
    "Sleep, Tue 23:00 – Wed 07:00",
    "Sleep, Thu 05:15 – Thu 13:15",
    "Sleep, Thu 23:00 – Fri 05:00",
  ]
  expect lights(tab, "adapt") == [
    "Dark glasses, Mon 09:00 – Mon 10:00",
    "Daylight, Mon 14:30 – Mon 15:45",
    "Daylight, Tue 13:00 – Tue 17:00",
    "Daylight, Thu 13:15 – Thu 15:00",
  ]
}

test "a flight that's added in place of the last one leads to a stop with no clips" {
  tab = open_form_with_trimmed_sleep()
  tab.click("Remove flight 3")
  tab.click("Add a flight")
  enter_flight(tab, 3, "08:30", "13:45")
  tab.click("Save flights")
  expect tab.texts(css(".route")) == ["London → Los Angeles → Tokyo → London"]
  expect rests(tab) == before_trip + los_angeles + tokyo
}

test "clips stay with their stops if another tab changes the flights while the form is open" {
  set_time_limit(120s)  // Two tabs draw each change.
  tab = open_form_with_trimmed_sleep()
  other = open_tab("/")
  other.click("Edit flights")
  other.click("Remove flight 1")
  other.click("Save flights")

  // This puts Los Angeles back, though its clips have gone.
  tab.click("Save flights")
  tab.click("Replace the trip")
  expect rests(tab)[0] == "Sleep, Sun 23:00 – Mon 06:30" and rests(tab)[1..] == tokyo + london
}

test "the message says that added time is empty, and only if an edited trip has changed" {
  message =
    "Edited plans keep each stop's clips, cut to fit. Any added time stays empty, with no sleep."
  tab = open_form_with_trimmed_sleep()
  tab.click("Save flights")
  expect not tab.is_visible(message)
  tab.click("Edit flights")
  enter_flight(tab, 3, "02-06", "02-06")
  tab.click("Save flights")
  expect tab.is_visible(message)

  // The plan that wasn't edited has a suggestion for the new nights in Tokyo.
  expect rests(tab, "adapt").has("Sleep, Thu 23:00 – Fri 07:00")
  expect tab.count(css("[data-strategy=adapt] .origin", text: "Suggested plan")) == 1

  unedited = open_tab("/", browser: "phone")
  unedited.click("Edit flights")
  enter_flight(unedited, 3, "02-06", "02-06")
  unedited.click("Save flights")
  expect not unedited.is_visible(message)
}
