import json
import test_tabs { css, open_blank_tab, open_tab, wait }
import ./helpers { dials, example_hours, local_clock, open_wide, scrub_to_hour }
import ./rules/document { Document }
import ./rules/examples { Example }

with test_tabs

test "at the start, both bodies are on home time after eleven hours awake" {
  tab = open_tab("/")
  scrub_to_hour(tab, 0)
  expect local_clock(tab) == "London, Sun 31 Jan 18:00"
  expect dials(tab, "home") == ["18:00", "22"] and dials(tab, "adapt") == ["18:00", "22"]
  expect tab.texts(css(".dials span.gap")) == ["in step with London", "in step with London"]
  expect tab.texts(css(".local p")) == ["Off duty for another 15 h"]
}

test "on landing in Los Angeles, the body is eight hours ahead" {
  tab = open_tab("/")
  scrub_to_hour(tab, 27)
  expect local_clock(tab) == "Los Angeles, Mon 1 Feb 13:00"

  // The clock has slipped 317 seconds later. Two hours awake and twelve on duty make a debt of 40,
  // and the dip is just under 3.
  expect dials(tab, "home") == ["20:54", "42"]
  expect tab.texts(css(".dials span.gap"))[0] == "7 h 54 min ahead of Los Angeles"
  expect tab.texts(css(".light-note"))[0] == "Indoor light pulls the clock later"
}

test "the hands point at their readings" {
  tab = open_tab("/")
  scrub_to_hour(tab, 27)
  expect tab.attribute(css(".local-hand"), "transform") == "rotate(15.00)"
  expect tab.attribute(css("[data-strategy=home] .faint-hand"), "transform") == "rotate(15.00)"
  expect tab.attribute(css("[data-strategy=home] .body-hand"), "transform") == "rotate(133.50)"
  expect tab.attribute(css("[data-strategy=home] .gauge-hand"), "transform") == "rotate(-19.20)"
}

test "the tiredness dial says that it's off its scale above 100, and not at 100" {
  tab = open_blank_tab()
  tab.store(:local, "trip", json.encode(Document {
    roster: Example.equal_layovers.roster(),
    home_clips: [],
  }))

  tab.visit("/")

  // With no sleep, it passes 100 on the evening in Los Angeles.
  var seen = Set<Int>()
  for minutes in 28 * 60 + 45..30 * 60 by 15 {
    tab.type("Playhead", "{minutes}")
    points = dials(tab, "home")[1].to_int() else panic("the dial has no figure")
    _ = seen.add(points)
    expect tab.texts(css("[data-strategy=home] .feeling"))
      == [if points > 100 { "Off the scale" } else { "Exhausted" }]
    expect tab.count(css(".overrun")) == (if points > 100 { 1 } else { 0 })
  }

  expect seen.has(100) and seen.has(101)
}

test "the lamp is lit for a duty in the body's night, and not for sleep in it" {
  tab = open_tab("/")
  scrub_to_hour(tab, 56)
  expect tab.texts(css(".local p")) == ["Flying to Tokyo, 2 h to go"]
  expect tab.count(css(".warning-lamp")) == 2
  scrub_to_hour(tab, 8)
  expect tab.count(css(".warning-lamp")) == 0
}

test "the skip buttons go from duty to duty, and stop at the ends" {
  tab = open_tab("/")
  expect local_clock(tab) == "Tokyo, Thu 4 Feb 07:30"
  tab.click("Previous start or end of a duty")
  expect local_clock(tab) == "Tokyo, Wed 3 Feb 13:30"
  for _ in 0..4 { tab.click("Next start or end of a duty") }
  expect local_clock(tab) == "London, Fri 5 Feb 15:00"
}

test "playing starts from the top, stops at the end, and stops for a scrub" {
  tab = open_tab("/")
  tab.set_frame_rate(4)
  tab.click("Play")
  wait(1s)
  expect local_clock(tab).starts_with("London, Sun 31 Jan 2")
  wait(31s)
  expect local_clock(tab) == "London, Fri 5 Feb 15:00" and tab.is_visible("Play")

  tab.click("Play")
  expect tab.is_visible("Pause")
  scrub_to_hour(tab, 6)
  wait(2s)
  expect local_clock(tab) == "London, Mon 1 Feb 00:00" and tab.is_visible("Play")
}

test "dragging along the timeline scrubs, until the button is let go" {
  tab = open_wide()
  an_hour = tab.bounding_box(css(".local-time")).width / example_hours
  tab.point_at(css(".local-time"), 3.0 * an_hour, 30.0)
  tab.pointer_down()
  expect local_clock(tab) == "London, Sun 31 Jan 21:00"
  tab.point_at(css(".local-time"), 30.0 * an_hour, 30.0)
  tab.pointer_up()
  tab.point_at(css(".local-time"), 50.0 * an_hour, 30.0)
  expect local_clock(tab) == "Los Angeles, Mon 1 Feb 16:00"
}

test "zooming in keeps the playhead in view" {
  tab = open_tab("/")
  tab.click("Zoom in")
  tab.click("Zoom in")
  expect tab.is_disabled("Zoom in")
  (frame, line) = (tab.bounding_box(css("#timeline")), tab.bounding_box(css("#playhead")))
  expect frame.x < line.x < frame.x + frame.width
}

test "dragging past the edge of a zoomed timeline scrolls it a little at a time" {
  tab = open_wide()
  scrub_to_hour(tab, 0)
  tab.click("Zoom in")
  frame = css("#timeline")
  edge = tab.bounding_box(frame).width
  tab.point_at(frame, edge - 50.0, 30.0)
  tab.pointer_down()
  tab.point_at(frame, edge + 10.0, 30.0)
  tab.pointer_up()
  expect local_clock(tab).starts_with("Tokyo, Wed 3 Feb")
}
