// Breaks on the timeline, and moving them there.
import test_tabs { BrowserTab, css, open_tab }
import ./helpers {
  are_both_suggested, clips, dials, drag_hours, has_peaks, local_clock, open_singapore, open_wide,
  singapore,
}

with test_tabs

// The timeline starts on Sunday at 18:00 UTC. The breaks start 34 and 100.25 hours in.
const singapore_hours = 133.0
const way_out = "Tue 12:00 – Tue 17:00"
const way_back = "Thu 22:15 – Fri 03:15"

// The times of the bunk breaks, which have to be the same in both plans.
fn bunks(tab: BrowserTab) -> List<Text> {
  expect clips(tab, "home", "bunk") == clips(tab, "adapt", "bunk")
  clips(tab, "home", "bunk").map(label => label.replace("Bunk break, ", ""))
}

test "each break is drawn at its time in both plans, clear of the red and of its duty's note" {
  tab = open_wide(singapore)
  expect bunks(tab) == [way_out, way_back]
  track = tab.bounding_box(css(".roster"))
  an_hour = track.width / singapore_hours
  for strategy in ["home", "adapt"] {
    box = tab.bounding_box(css("#break-{strategy}-0-0"))
    expect (box.x - track.x - 34.0 * an_hour).abs() < 1.0
      and (box.width - 5.0 * an_hour).abs() < 1.0
    red = tab.bounding_boxes(css("[data-strategy={strategy}] .night-duty"))[0]
    expect (red.x + red.width - box.x).abs() < 1.0
    note = tab.bounding_boxes(css("[data-strategy={strategy}] .duty-note strong"))[0]
    expect note.y >= box.y + box.height
  }
}

test "a seat is told from a bunk, and the key has both" {
  tab = open_singapore()
  tab.click("Edit flights")
  tab.type("Flight 2, break 1: In a", "Seat")
  tab.click("Save flights")
  expect bunks(tab) == [way_out] and clips(tab, "adapt", "seat") == ["Seat break, {way_back}"]
  expect tab.texts(css(".key [data-kind]")) == ["Break in a bunk", "Break in a seat"]
}

test "an arrow moves a break in both plans as one step, unless it's at its limit" {
  (tab, strategy) = (open_singapore(), each("home", "adapt"))
  tab.press_in(css("#break-{strategy}-0-0"), "right")
  expect bunks(tab) == [way_out, way_back]
  tab.press_in(css("#break-{strategy}-1-0"), "right")
  expect bunks(tab) == [way_out, "Thu 22:30 – Fri 03:30"]
  expect are_both_suggested(tab) and has_peaks(tab, 39, 75)
  tab.click("Undo")
  expect bunks(tab) == [way_out, way_back] and has_peaks(tab, 39, 73)

  // The first arrow left nothing to undo.
  tab.click("Undo")
  expect has_peaks(tab, 74, 67)
}

test "a break that's dragged into the layover stops after take-off, and the figures follow the drag" {
  tab = open_wide(singapore)
  drag_hours(tab, 102.5, 70.0, out_of: singapore_hours, strategy: each("home", "adapt"))
  expect bunks(tab) == [way_out, "Thu 15:45 – Thu 20:45"] and not has_peaks(tab, 39, 73)
  verdict = tab.texts(css(".verdict"))
  tab.pointer_up()
  expect tab.texts(css(".verdict")) == verdict and are_both_suggested(tab)
  tab.click("Undo")
  expect bunks(tab) == [way_out, way_back]
  tab.click("Redo")
  tab.reload()
  expect bunks(tab) == [way_out, "Thu 15:45 – Thu 20:45"]
}

test "a break's start that's dragged back to take-off stops at half of the flight" {
  tab = open_wide(singapore)
  drag_hours(tab, 34.0, 27.0, out_of: singapore_hours)
  tab.pointer_up()
  expect bunks(tab) == ["Tue 10:30 – Tue 17:00", way_back]
  expect tab.texts(css(".inspector strong")) == ["Bunk break, 6 h 30 min"]
}

test "Escape, or a change in another tab, gives up the drag of a break" {
  set_time_limit(120s)  // Two tabs draw each change.
  (tab, other) = (open_wide(singapore), open_tab("/"))
  drag_hours(tab, 36.5, 32.5, out_of: singapore_hours)
  expect bunks(tab) == ["Tue 08:00 – Tue 13:00", way_back]
  if each(true, false) {
    tab.press("escape")
    tab.pointer_up()
    expect bunks(tab) == [way_out, way_back]
  } else {
    other.click("Edit flights")
    other.click("Flight 1, break 1: Remove")
    other.click("Save flights")
    tab.pointer_up()
    expect bunks(tab) == [way_back]
  }
}

test "the keys and the buttons trim a break, and Delete says where to remove it" {
  tab = open_singapore()
  tab.press_in(css("#break-adapt-0-0"), "shift+left")
  tab.press("alt+left")
  expect bunks(tab)[0] == "Tue 11:45 – Tue 16:45"
  tab.press("delete")
  expect tab.is_visible("A break belongs to its flight. Remove it in Edit flights.")
  tab.click("Start earlier")
  tab.click("End later")
  expect bunks(tab) == ["Tue 11:30 – Tue 17:00", way_back]
}

test "moving a break leaves the playhead and an edited plan's clips where they are" {
  tab = open_singapore()
  tab.click("Home time: add nap")
  own_clips = tab.texts(css("[id^=clip-home] .sr-only"))
  tab.type("Playhead", "{34 * 60}")
  tab.press_in(css("#break-home-0-0"), "left")

  // It was 62. A quarter of an hour that added 3 an hour now pays off 4, which is 1.75 less.
  expect local_clock(tab) == "Singapore, Tue 2 Mar 12:00" and dials(tab, "home")[1] == "60"
  expect tab.texts(css("[id^=clip-home] .sr-only")) == own_clips
  expect tab.count(css(".origin", text: "Suggested plan")) == 1
}

test "Save flights asks if another tab has moved a break" {
  set_time_limit(120s)  // Two tabs draw each change.
  (tab, other) = (open_singapore(), open_tab("/"))
  tab.click("Edit flights")
  other.press_in(css("#break-home-1-0"), "right")
  tab.click("Save flights")
  expect tab.is_visible("Replace London → Singapore → London with your flights?")
  tab.click("Keep editing")
  expect bunks(other) == [way_out, "Thu 22:30 – Fri 03:30"]
}
