// Entering breaks in the form, and keeping them with their flights.
import codec
import json
import test_tabs { BrowserTab, css, open_tab, wait }
import ./helpers { copy_link, enter_flight, has_peaks, open_singapore, problem }
import ./rules/document { Document }
import ./rules/examples { Example }

with test_tabs

const time_fields = ["Starts, hours", "Starts, minutes", "Lasts, hours", "Lasts, minutes"]

fn break_count(tab: BrowserTab, flight: Int) -> Int {
  tab.count(css("fieldset:nth-of-type({flight + 1}) .break"))
}

// Gives a flight just these breaks, each written as in "bunk 7:00 5:00" for 5 h from 7:00.
fn enter_breaks(tab: BrowserTab, flight: Int, breaks: [Str]) {
  for _ in 0..break_count(tab, flight) { tab.click("Flight {flight}, break 1: Remove") }
  for i, written in breaks {
    (owner, words) = ("Flight {flight}, break {i + 1}", written.replace(":", " ").words().list())
    tab.click("Flight {flight}: Add a break")
    tab.type("{owner}: In a", if words[0] == "bunk" { "Bunk" } else { "Seat" })
    for k, field in time_fields { tab.type("{owner}: {field}", words[k + 1]) }
  }
}

fn typed_breaks(tab: BrowserTab, flight: Int) -> List<Text> {
  List.filled_by(break_count(tab, flight), i => {
    owner = "Flight {flight}, break {i + 1}"
    times = time_fields.map(field => tab.value("{owner}: {field}"))
    "{tab.value("{owner}: In a")} {times[0]}:{times[1].pad_start(2, '0')} {times[2]}:{times[3].pad_start(2, '0')}"
  })
}

fn type_in_singapore() -> BrowserTab {
  tab = open_tab("/")
  tab.click("Edit flights")
  tab.click("Remove flight 2")
  tab.type("Flight 1: To", "Singapore")
  tab.type("Flight 1: Time zone", "UTC+8")
  enter_flight(tab, 1, "03-01 21:00", "03-02 18:00")
  enter_flight(tab, 2, "03-04 23:15", "03-05 05:30")
  tab.click("Save flights")
  tab
}

fn add_second_turns(tab: BrowserTab) {
  tab.click("Edit flights")
  for flight in [1, 2] { enter_breaks(tab, flight, ["bunk 7:00 5:00"]) }
  tab.click("Save flights")
}

const too_late = "Flight 1: A break has to end at least 1 h before landing."

test "Singapore peaks at 132 with no breaks and at 73 with them, and is then the example" {
  set_time_limit(120s)  // It types many fields in the form.
  tab = type_in_singapore()
  expect has_peaks(tab, 80, 132)
  add_second_turns(tab)
  expect has_peaks(tab, 39, 73)
  expect json.try_decode<Document>(tab.stored(:local, "trip") else "")
    == Document { roster: Example.rest_on_board.roster() }
}

test "a seat, or the first turn, changes the verdict" {
  tab = open_singapore()
  tab.click("Edit flights")
  tab.type("Flight 2, break 1: In a", "Seat")
  tab.click("Save flights")
  expect has_peaks(tab, 48, 75)

  tab.click("Edit flights")
  enter_breaks(tab, 2, ["bunk 1:00 5:00"])
  tab.click("Save flights")
  expect has_peaks(tab, 48, 76)
  expect tab.texts(css("tbody tr:nth-child(2) .badge")) == ["6 h 34 min", "8 h 12 min"]
}

test "breaks that are just inside the limits are saved, and there's no third" {
  set_time_limit(120s)  // It types many fields in the form.
  tab = open_singapore()
  accepted: List<List<Text>> = [
    ["bunk 0:30 0:30"],
    ["bunk 5:30 6:30"],
    ["bunk 4:00 3:30", "bunk 1:00 3:00"],
  ]
  tab.click("Edit flights")
  for breaks in accepted {
    enter_breaks(tab, 1, breaks.map(it => it[..]))
    tab.click("Save flights")
    expect tab.count(css("dialog")) == 0
    tab.click("Edit flights")
    expect typed_breaks(tab, 1) == breaks
    expect tab.is_disabled("Flight 1: Add a break") == (breaks.size == 2)
  }
}

fn refusal(tab: BrowserTab, breaks: [Str]) -> List<Text> {
  enter_breaks(tab, 1, breaks)
  tab.click("Save flights")
  problem(tab)
}

test "breaks that are just outside are refused, by their flight and their limit" {
  set_time_limit(120s)  // It types many fields in the form.
  tab = open_singapore()
  saved = tab.stored(:local, "trip")
  tab.click("Edit flights")
  expect refusal(tab, ["bunk 1:00 0:29"]) == ["Flight 1: A break has to last at least 30 min."]
  expect refusal(tab, ["bunk 0:29 1:00"])
    == ["Flight 1: A break has to start at least 30 min after take-off."]
  expect refusal(tab, ["bunk 7:01 5:00"]) == ["{too_late} The flight takes 13 h."]
  expect refusal(tab, ["bunk 1:00 3:00", "bunk 3:59 1:00"])
    == ["Flight 1: Its two breaks can't overlap."]
  expect refusal(tab, ["bunk 1:00 3:00", "bunk 4:00 3:31"])
    == ["Flight 1: Breaks can take at most half of the flight. The flight takes 13 h."]
  expect tab.stored(:local, "trip") == saved
}

test "a new break is blank, and the focus stays at its flight as breaks come and go" {
  tab = open_singapore()
  tab.click("Edit flights")
  tab.click("Flight 2: Add a break")
  expect tab.is_focused("Flight 2, break 2: In a")
  tab.click("Save flights")
  expect problem(tab) == ["Flight 2: Give each break a start and a length, in hours and minutes."]
  tab.type("Flight 2, break 2: Starts, hours", "2")
  tab.type("Flight 2, break 2: Lasts, minutes", "45")
  tab.click("Flight 2, break 1: Remove")
  expect tab.is_focused("Flight 2: Add a break")
  tab.click("Save flights")
  tab.click("Edit flights")
  expect typed_breaks(tab, 2) == ["bunk 2:00 0:45"]
}

test "a break moves with its flight, has to fit new times, and goes when the flight does" {
  set_time_limit(120s)  // It types many fields in the form.
  tab = open_singapore()
  wait(1s)
  tab.click("Take off at 19:00: 51 on home time, 60 adapting")
  expect has_peaks(tab, 51, 60)
  tab.click("Edit flights")
  expect tab.value("Flight 1: Leaves, time") == "19:00"
  for flight in [1, 2] { expect typed_breaks(tab, flight) == ["bunk 7:00 5:00"] }
  tab.click("Cancel")

  tab.click("Undo")
  tab.click("Edit flights")
  tab.type("Flight 1: Reaches, time", "17:59")
  tab.click("Save flights")
  expect problem(tab) == ["{too_late} The flight takes 12 h 59 min."]

  tab.type("Flight 1: Reaches, time", "18:00")
  tab.click("Remove flight 2")
  tab.click("Add a flight")
  enter_flight(tab, 2, "03-04 23:15", "03-05 05:30")
  expect typed_breaks(tab, 1) == ["bunk 7:00 5:00"] and typed_breaks(tab, 2).is_empty()
  tab.click("Save flights")
  expect has_peaks(tab, 73, 101)
}

test "adding breaks leaves an edited plan's clips alone, and is one step of Undo" {
  set_time_limit(120s)  // It types many fields in the form.
  tab = type_in_singapore()
  tab.press_in(css("[data-strategy=home] .clip", showing: "Sleep, Sun"), "left")
  own_clips = css("[id^=clip-home] .sr-only")
  before = tab.texts(own_clips)
  expect before[0] == "Sleep, Sun 22:45 – Mon 06:45"
  add_second_turns(tab)
  expect tab.texts(own_clips) == before and not has_peaks(tab, 80, 132)

  tab.click("Undo")
  expect tab.texts(own_clips) == before
  tab.click("Edit flights")
  expect tab.count(css("dialog .break")) == 0
}

test "two breaks on each flight are the same after a reload, and by a link" {
  set_time_limit(120s)  // It types many fields in the form.
  mine = open_tab("/")
  mine.click("Examples")
  mine.click("Across the date line")
  expect has_peaks(mine, 80, 109)
  mine.click("Edit flights")
  enter_breaks(mine, 1, ["bunk 1:00 3:00", "bunk 8:00 4:00"])
  enter_breaks(mine, 2, ["seat 1:00 2:00", "bunk 8:00 4:00"])
  mine.click("Save flights")
  expect has_peaks(mine, 35, 42)

  address = copy_link(mine)
  mine.reload()
  for tab in [mine, open_tab(address, browser: "phone")] {
    expect has_peaks(tab, 35, 42)
    tab.click("Edit flights")
    expect typed_breaks(tab, 1) == ["bunk 1:00 3:00", "bunk 8:00 4:00"]
    expect typed_breaks(tab, 2) == ["seat 1:00 2:00", "bunk 8:00 4:00"]
  }
}

test "a link whose break ends a minute too late is damaged, and my trip stays" {
  whole = json.encode(Document { roster: Example.rest_on_board.roster() })
  (before, some(after)) = whole.cut_text(`"start":420`) else panic("the link has no break")
  tab = open_tab("/")
  tab.visit("/#trip={codec.base64_url(before + `"start":421` + after)}")
  expect tab.is_visible("That link is damaged, so its trip couldn't be opened.")
  expect has_peaks(tab, 74, 67)
  tab.visit("/#trip={codec.base64_url(whole)}")
  expect has_peaks(tab, 39, 73)
}

test "adding a break takes one line with the change of clocks, and two breaks fit" {
  set_time_limit(120s)  // It types many fields in the form.
  tab = open_tab("/")
  tab.resize(each(1400, 700, 360), 900)
  tab.click("Edit flights")
  link = tab.bounding_box("Flight 1: Add a break")
  expect link.y == tab.bounding_box("Flight 1: Add a change of clocks").y and link.height < 24.0
  enter_breaks(tab, 1, ["bunk 1:00 2:00", "seat 4:00 2:00"])
  expect not tab.overflows_horizontally(css("dialog"))
}
