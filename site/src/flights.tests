import test_tabs { BrowserTab, css, open_tab, role }
import ./helpers { clips, enter_flight, local_clock, problem }

with test_tabs

fn open_form() -> BrowserTab {
  tab = open_tab("/")
  tab.click("Edit flights")
  tab
}

test "a trip that's typed in keeps its true lengths, across the date line and an odd zone" {
  tab = open_form()
  tab.click("Remove flight 3")
  tab.type("Flight 2: To", "Kathmandu")
  tab.type("Flight 2: Time zone", "UTC+5:45")
  tab.type("Flight 2: Reaches, time", "15:07")

  // That's from 16:30 UTC on the 2nd until 09:22 UTC on the 3rd.
  expect tab.texts(css("dialog .reading"))
    == ["11 h in the air", "16 h 52 min in the air, across the date line"]
  tab.click("Save flights")
  tab.reload()
  expect tab.texts(css(".route")) == ["London → Los Angeles → Kathmandu"]
  expect tab.texts(css(".flight small")) == ["11 h", "16 h 52 min · date line"]
}

test "a wrong date is explained, and isn't saved until it's mended" {
  tab = open_form()
  tab.type("Flight 2: Reaches, date", "2027-02-02")
  tab.click("Save flights")
  expect problem(tab)
    == ["Flight 2: It has to land after it takes off. Check the dates and the time zones."]
  tab.type("Flight 2: Reaches, date", "2027-02-03")
  enter_flight(tab, 3, "02-03", "02-03")
  expect problem(tab) == ["Flight 3 takes off before flight 2 has landed."]
  tab.type("Home: Ride, min", "181")
  expect problem(tab) == ["Flight 1: A ride has to take from 0 to 180 minutes."]
}

test "a new flight has to be filled in, and Cancel forgets it" {
  tab = open_form()
  tab.click("Add a flight")
  tab.type("Flight 4: To", "Dublin")
  tab.click("Save flights")
  expect problem(tab) == ["Flight 4: Fill in both dates and both times."]
  tab.click("Cancel")
  tab.click("Edit flights")
  expect tab.count(css("dialog .reading")) == 3
  tab.click("Save flights")
  expect tab.is_disabled("Undo")
}

test "a longer ride cuts into a sleep that was edited by hand" {
  tab = open_tab("/")
  tab.press_in(css("[data-strategy=home] .clip", showing: "Sleep, Mon 15:00"), "shift+right")
  tab.click("Edit flights")
  tab.type("Flight 1: Ride, min", "150")
  tab.click("Save flights")
  expect clips(tab, "home", "sleep")[1] == "Sleep, Mon 16:00 – Mon 23:15"
  expect clips(tab, "home", "nap")[0] == "Nap, Tue 04:00 – Tue 05:00"
}

test "edited clips move to a new date along with the trip" {
  tab = open_tab("/")
  tab.press_in(css("[data-strategy=home] .clip", showing: "Sleep, Mon 15:00"), "shift+right")
  tab.click("Edit flights")
  for _ in 0..2 { tab.click("Remove flight 2") }
  expect tab.is_disabled("Remove flight 1")
  enter_flight(tab, 1, "03-05", "03-05")
  tab.click("Save flights")
  expect clips(tab, "home", "sleep")[1] == "Sleep, Fri 15:00 – Fri 23:15"
}

test "an example opens at its last duty, and Undo goes back" {
  tab = open_tab("/")
  tab.type("Playhead", "600")
  tab.click("Examples")
  tab.click("Across the date line")
  expect tab.texts(css(".flight small")) == ["15 h · date line", "14 h · date line"]
  expect local_clock(tab) == "Sydney, Fri 5 Feb 10:00"
  tab.click("Undo")
  expect tab.texts(css(".route")) == ["London → Los Angeles → Tokyo → London"]
}

test "a stray Escape doesn't throw away the flights that I've typed" {
  tab = open_form()
  tab.click("Add a flight")
  tab.type("Flight 4: To", "Dublin")
  tab.press("escape")
  expect tab.count(css("dialog .reading")) == 4
}

fn change_each_way(tab: BrowserTab) {
  match each("name", "zone", "ride", "time", "clocks", "add", "remove") {
    "name" => tab.type("Home: From", "Leeds")
    "zone" => tab.type("Flight 2: Time zone", "UTC+8")
    "ride" => tab.type("Flight 3: Ride, min", "")
    "time" => tab.type("Flight 1: Leaves, time", "09:15")
    "clocks" => tab.click("Flight 1: Add a change of clocks")
    "add" => tab.click("Add a flight")
    else => tab.click("Remove flight 2")
  }
}

fn form_fields(tab: BrowserTab) -> List<Text> {
  labels = ["Home: From", "Flight 2: Time zone", "Flight 1: Leaves, time"]
  labels.map(label => tab.value(label)) + tab.texts(css("dialog .reading"))
}

test "any change in the form is there until it's saved, canceled or knowingly discarded" {
  tab = open_form()
  change_each_way(tab)
  typed = form_fields(tab)
  for _ in 0..4 { tab.press("escape") }
  expect form_fields(tab) == typed
  tab.press("escape")
  tab.click("Keep editing")
  expect form_fields(tab) == typed

  tab.press("escape")
  tab.click("Discard")
  expect tab.count(css("dialog")) == 0 and tab.is_disabled("Undo")
}

test "the browser asks before a reload drops any change in the form" {
  tab = open_form()
  change_each_way(tab)
  tab.reload()
  expect tab.browser_messages() == ["Leave site?"]
}

test "a form with nothing to lose is left with no question" {
  tab = open_form()
  tab.type("Home: From", "Leeds")
  tab.type("Home: From", "London")
  if each(true, false) { tab.press("escape") } else { tab.reload() }
  expect tab.count(css("dialog")) == 0 and tab.browser_messages().is_empty()
}

test "a trip that ends with a quick turnaround opens at the start of that whole duty" {
  tab = open_form()
  enter_flight(tab, 3, "02-03 13:45", "02-03 19:00")
  tab.click("Save flights")
  expect local_clock(tab) == "Los Angeles, Tue 2 Feb 07:30"
}

test "Sydney to London nonstop is accepted, and so is any flight of up to 24 hours" {
  tab = open_form()
  for _ in 0..2 { tab.click("Remove flight 2") }
  tab.type("Home: From", "Sydney")
  tab.type("Home: Time zone", "UTC+11")
  tab.type("Flight 1: To", "London")
  tab.type("Flight 1: Time zone", "UTC")
  tab.type("Flight 1: Leaves, time", "16:00")
  tab.type("Flight 1: Reaches, date", "2027-02-02")
  for (lands, length) in [("03:00", "22 h"), ("05:00", "24 h")] {
    tab.type("Flight 1: Reaches, time", lands)
    tab.click("Save flights")
    expect problem(tab).is_empty()
    tab.reload()
    expect tab.texts(css(".flight small")) == [length]
    tab.click("Edit flights")
  }

  tab.type("Flight 1: Reaches, time", "05:01")
  tab.click("Save flights")
  expect problem(tab)
    == ["Flight 1: It would take over 24 hours. Check the dates and the time zones."]
}
