// A stop whose clocks go forward or back.
import test_tabs { BrowserTab, css, open_tab }
import time
import ./helpers { clips, copy_link, dials, enter_flight, enter_time, local_clock, problem }

with test_tabs

// London to New York on a Saturday, and back on the Sunday night. The form is left open.
fn open_weekend(dates: [Str], zone: Str, lands: Str, gets_back: Str) -> BrowserTab {
  tab = open_tab("/")
  tab.click("Edit flights")
  tab.click("Remove flight 2")
  tab.type("Flight 1: To", "New York")
  tab.type("Flight 1: Time zone", zone)
  enter_flight(tab, 1, "{dates[0]} 10:00", "{dates[0]} {lands}")
  enter_flight(tab, 2, "{dates[1]} 19:00", "{dates[2]} {gets_back}")
  tab
}

fn open_march() -> BrowserTab {
  open_weekend(["03-13", "03-14", "03-15"], "UTC−5", "13:00", "06:00")
}

fn add_change(tab: BrowserTab, direction: Str, date: Str) {
  tab.click("Flight 1: Add a change of clocks")
  tab.type("Flight 1: Clocks go", direction)
  enter_time(tab, "Flight 1: Clocks change", date)
}

fn saved_forward() -> BrowserTab {
  tab = open_march()
  add_change(tab, "Forward 1 h", "03-14")
  tab.click("Save flights")
  tab
}

fn saved_back() -> BrowserTab {
  tab = open_weekend(["11-06", "11-07", "11-08"], "UTC−4", "14:00", "07:00")
  add_change(tab, "Back 1 h", "11-07")
  tab.click("Save flights")
  tab
}

fn typed_change(tab: BrowserTab) -> List<Text> {
  ["go", "change, date", "change, time"].map(field => tab.value("Flight 1: Clocks {field}"))
}

// The flights and the time off between them.
fn lengths(tab: BrowserTab) -> List<Text> { tab.texts(css(".flight small, .layover strong")) }

test "the flight after the clocks go forward takes seven hours, after a reload and by a link too" {
  set_time_limit(120s)  // It types many fields in the form.
  mine = saved_forward()
  address = copy_link(mine)
  way = each("saved", "reloaded", "link")
  if way == "reloaded" { mine.reload() }
  tab = if way == "link" { open_tab(address, browser: "phone") } else { mine }

  expect lengths(tab) == ["8 h", "7 h", "27 h 30 min off"]
  expect tab.texts(css("article .times"))[0] == "Sat 13:30 – Sun 18:00"
  expect clips(tab, "home", "sleep")[1] == "Sleep, Sat 18:00 – Sun 03:00"
  expect clips(tab, "adapt", "sleep")[1] == "Sleep, Sat 22:00 – Sun 07:00"
  expect_eight_hours(tab)

  tab.click("Edit flights")
  expect typed_change(tab) == ["forward", "2027-03-14", "02:00"]
  expect tab.value("Flight 1: Time zone") == "-300"
  times = ["1: Leaves", "1: Reaches", "2: Leaves", "2: Reaches"].map(
    field => "{tab.value("Flight {field}, date")} {tab.value("Flight {field}, time")}"
  )
  expect times == ["2027-03-13 10:00", "2027-03-13 13:00", "2027-03-14 19:00", "2027-03-15 06:00"]
}

// The second sleep of each plan, which is the one in New York.
fn expect_eight_hours(tab: BrowserTab) {
  for strategy in ["home", "adapt"] {
    expect tab.texts(css("[data-strategy={strategy}] .clip[data-kind=sleep] .length"))[1] == "8 h"
  }
}

test "a layover in which the clocks go back has an hour more" {
  tab = saved_back()
  expect lengths(tab) == ["8 h", "7 h", "28 h 30 min off"]
  expect tab.texts(css("article .times"))[0] == "Sat 14:30 – Sun 18:00"
  expect clips(tab, "home", "sleep")[1] == "Sleep, Sat 19:00 – Sun 02:00"
  expect clips(tab, "adapt", "sleep")[1] == "Sleep, Sun 00:00 – Sun 07:00"
  expect_eight_hours(tab)
  tab.click("Edit flights")
  expect typed_change(tab) == ["back", "2027-11-07", "02:00"]
}

// Both timelines start on Friday at 18:00 UTC, and the crew is asleep on home time until 07:00 UTC.
test "the local dial jumps at the change, and the body's doesn't" {
  is_forward = each(true, false)
  (tab, hours_in) = if is_forward { (saved_forward(), 37) } else { (saved_back(), 36) }
  tab.type("Playhead", "{hours_in * 60 - 15}")
  (local, body) = (local_clock(tab), body_minute(tab))
  tab.type("Playhead", "{hours_in * 60}")
  expect (local, local_clock(tab))
    == if is_forward {
      ("New York, Sun 14 Mar 01:45", "New York, Sun 14 Mar 03:00")
    } else {
      ("New York, Sun 7 Nov 01:45", "New York, Sun 7 Nov 01:00")
    }

  expect body_minute(tab) == body + 15
}

fn body_minute(tab: BrowserTab) -> Int {
  shown = time.TimeOfDay.parse(dials(tab, "home")[0]) else panic("the dial has no time")
  shown.hour * 60 + shown.minute
}

test "a change outside its stop is refused by the stop's name, and one just inside is accepted" {
  set_time_limit(120s)  // It types many fields in the form.
  tab = open_march()
  add_change(tab, "Forward 1 h", "03-13")
  tab.type("Flight 1: Clocks change, time", "13:00")
  tab.click("Save flights")
  expect problem(tab) == ["Flight 1: The clocks in New York have to change after it lands."]
  for (date, reading) in [("03-14", "18:00"), ("03-15", "02:00")] {
    enter_time(tab, "Flight 1: Clocks change", "{date} {reading}")
    tab.click("Save flights")
    expect problem(tab) == [
      "Flight 2: The clocks in New York have to change before it takes off. Its take-off is read by the new clocks.",
    ]
  }

  tab.type("Flight 1: Clocks change, time", "")
  tab.click("Save flights")
  expect problem(tab) == ["Flight 1: Fill in when the clocks change in New York."]

  for (date, reading) in [("03-13", "13:01"), ("03-14", "17:59")] {
    enter_time(tab, "Flight 1: Clocks change", "{date} {reading}")
    tab.click("Save flights")
    expect lengths(tab) == ["8 h", "7 h", "27 h 30 min off"]
    tab.click("Edit flights")
    expect typed_change(tab) == ["forward", "2027-{date}", reading]
  }
}

test "a change that's added to an edited plan cuts its nap to fit, and Undo brings it all back" {
  tab = open_march()
  tab.click("Save flights")
  tab.press_in(css("[data-strategy=home] .clip", showing: "Sleep, Fri"), "left")
  expect clips(tab, "home", "nap")[0] == "Nap, Sun 14:30 – Sun 16:30"
  tab.click("Edit flights")
  add_change(tab, "Forward 1 h", "03-14")
  tab.click("Save flights")
  expect clips(tab, "home", "nap")[0] == "Nap, Sun 15:30 – Sun 17:00"
  tab.click("Undo")
  expect clips(tab, "home", "nap")[0] == "Nap, Sun 14:30 – Sun 16:30"
  expect lengths(tab) == ["8 h", "6 h", "28 h 30 min off"]
}

test "a change moves with another take-off time, and goes when no flight follows" {
  tab = saved_forward()
  tab.click(css(".choice", showing: "12:00"))
  expect lengths(tab) == ["8 h", "7 h", "27 h 30 min off"]
  tab.click("Edit flights")
  expect typed_change(tab) == ["forward", "2027-03-14", "04:00"]
  tab.click("Remove flight 2")
  tab.click("Save flights")

  // The timeline ends on Sunday at 22:00 UTC.
  tab.type("Playhead", "{52 * 60}")
  expect local_clock(tab) == "New York, Sun 14 Mar 17:00"
}

test "a change stays with its stop as flights are removed, and one that's dropped doesn't return" {
  tab = open_tab("/")
  tab.click("Edit flights")
  expect tab.count(css(".add-change")) == 2
  for flight in [1, 2] { tab.click("Flight {flight}: Add a change of clocks") }
  tab.type("Flight 2: Clocks go", "Back 1 h")
  expect typed_change(tab) == ["forward", "2027-02-02", "02:00"]
  tab.click("Remove flight 1")
  expect typed_change(tab) == ["back", "2027-02-04", "02:00"]
  tab.click("Remove flight 2")
  tab.click("Add a flight")
  expect tab.count(css(".clock-change")) == 0 and tab.count(css(".add-change")) == 1
}

test "a change can be taken off again, and the focus stays at its stop" {
  tab = open_march()
  tab.click("Flight 1: Add a change of clocks")
  expect tab.is_focused("Flight 1: Clocks go")
  expect tab.texts(css("dialog .reading")) == ["8 h in the air", "7 h in the air"]
  tab.click("Flight 1: Remove the change of clocks")
  expect tab.is_focused("Flight 1: Add a change of clocks")
  expect tab.texts(css("dialog .reading")) == ["8 h in the air", "6 h in the air"]
}

test "a stop with no change takes under a line more than the last stop, and one with it fits" {
  tab = open_tab("/")
  tab.resize(each(1400, 360), 900)
  tab.click("Edit flights")
  rows = tab.bounding_boxes(css("dialog fieldset"))
  expect rows[1].height - rows[3].height < 16.0

  for flight in [1, 2] { tab.type("Flight {flight}: To", "W".repeat(30)) }
  tab.click("Flight 1: Add a change of clocks")
  expect not tab.overflows_horizontally(css("dialog"))
}

test "the timeline marks the moment of a change, and the layover's card tells of it" {
  is_forward = each(true, false)
  (tab, hours_in, words, offsets) = if is_forward {
    (saved_forward(), 37.0, "forward 1 h: Sun 02:00 becomes Sun 03:00", "UTC−5 → UTC−4")
  } else {
    (saved_back(), 36.0, "back 1 h: Sun 02:00 becomes Sun 01:00", "UTC−4 → UTC−5")
  }

  expect tab.texts(css("#timeline .clock-change")) == ["Go {words}"]
  expect tab.texts(css("article .clock-change")) == ["The clocks go {words}."]
  expect tab.texts(css(".layover small")) == ["New York, {offsets}"]

  (track, hours) = (tab.bounding_box(css(".roster")), if is_forward { 86.0 } else { 87.0 })
  mark = tab.bounding_box(css("#timeline .clock-change"))
  expect (mark.x - track.x - hours_in * track.width / hours).abs() < 1.0

  // Sunday's sunrise is at 07:00 by the new clocks.
  sunday = tab.bounding_boxes(css(".local-time .daytime")).first_where(box => box.x > mark.x)
    else panic("the sun should rise")
  expect (sunday.x - mark.x - (if is_forward { 4.0 } else { 6.0 }) * track.width / hours).abs()
    < 1.0

  tab.click("Undo")
  expect tab.count(css(".clock-change, .clock-changes")) == 0
}
