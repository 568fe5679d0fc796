import test_tabs { BrowserTab, css, open_tab }
import ./helpers { open_trip }
import ./rules/examples { Example }
import ./rules/fixtures { twelve_flights }
import ./rules/roster { Roster }

with test_tabs

fn two_weeks() -> Roster { twelve_flights(i => i * 1770, _ => 600) }

// Eleven duties as close as they can be, and one more two weeks on.
fn bunched() -> Roster {
  twelve_flights(i => if i < 11 { i * 360 } else { 20_100 }, _ => 30)
}

fn zoom_fully(tab: BrowserTab, button: Str) {
  while tab.is_enabled(button) { tab.click(button) }
}

fn heading_margins(tab: BrowserTab) -> List<F64> {
  frame = tab.bounding_box(css("#timeline"))
  tab.bounding_boxes(css(".plan h3")).map(heading => (heading.x - frame.x).round())
}

test "zoomed all the way out, two weeks of flights are in view with no scrolling" {
  tab = open_trip(two_weeks())
  tab.resize(1400, 900)
  zoom_fully(tab, "Zoom out")
  (frame, flights) = (tab.bounding_box(css("#timeline")), tab.bounding_boxes(css(".flight")))
  expect flights[0].x > frame.x and flights[11].x + flights[11].width < frame.x + frame.width
  expect not tab.overflows_horizontally(css("#timeline"))

  // There's room for every peak, and for an hour's label at noon and midnight.
  peaks = tab.texts(css("[data-strategy=home] .peak")).filter_map(it => it.to_int())
  expect peaks.size == 12
  expect tab.texts(css(".tick")).all(it => it is "00" | "12") and tab.count(css(".tick")) > 20
  expect tab.attribute(css(".local-time > :first-child"), "data-weekday") == "Sun"

  // A narrower window still shows it all, and keeps the highest peak's label.
  tab.resize(360, 900)
  expect not tab.overflows_horizontally(css("#timeline"))
  fewer = tab.texts(css("[data-strategy=home] .peak")).filter_map(it => it.to_int())
  expect 3 < fewer.size < 12 and fewer.max() == peaks.max()
}

test "a trip that already fits can't be zoomed out, and zooms in at the first press" {
  tab = open_trip(Example.equal_layovers.roster())
  tab.resize(700, 900)
  tab.click("Zoom out")
  tab.resize(1400, 900)
  expect tab.is_disabled("Zoom out")
  tab.click("Zoom in")
  expect tab.overflows_horizontally(css("#timeline"))
}

test "zoomed out, a click that slips by a pixel or two doesn't move a clip, and a drag does" {
  tab = open_trip(two_weeks())
  tab.resize(1400, 900)
  tab.click("Zoom out")
  for (slip, suggested_plans) in [(2.0, 2), (-6.0, 1)] {
    tab.point_at(css("#clip-home-0"), 12.0, 10.0)
    tab.pointer_down()
    tab.point_at(css("#clip-home-0"), 12.0 + slip, 10.0)
    tab.pointer_up()
    expect tab.count(css(".origin", text: "Suggested plan")) == suggested_plans
  }
}

// Presses the middle of the first sleep, and lets go this many pixels along.
fn slide_first_sleep(tab: BrowserTab, pixels: F64) {
  middle = tab.bounding_box(css("#clip-home-0")).width / 2.0
  tab.point_at(css("#clip-home-0"), middle, 10.0)
  tab.pointer_down()
  tab.point_at(css("#clip-home-0"), middle + pixels, 10.0)
  tab.pointer_up()
}

test "in a small window, a click that slips by two pixels doesn't move a clip" {
  tab = open_trip(Example.equal_layovers.roster())
  tab.resize(800, 900)
  slide_first_sleep(tab, 2.0)
  expect tab.count(css(".origin", text: "Suggested plan")) == 2
}

test "at any width and zoom, a slip of two pixels is a click, and a longer pull is a drag" {
  set_time_limit(120s)  // It drags at every zoom.
  tab = open_trip(Example.equal_layovers.roster())
  tab.resize(each(1400, 1000, 600), 900)
  zoom_fully(tab, "Zoom in")
  loop {
    tab.type("Playhead", "540")
    for slip in [-2.0, 2.0] { slide_first_sleep(tab, slip) }
    expect tab.count(css(".origin", text: "Suggested plan")) == 2
    slide_first_sleep(tab, -15.0)
    tab.click("Reset to the suggestion")
    if tab.is_disabled("Zoom out") { break }
    tab.click("Zoom out")
  }
}

test "the plans' headings keep their margin when the timeline is scrolled to its end" {
  tab = open_trip(two_weeks())
  tab.resize(1400, 900)
  zoom_fully(tab, "Zoom in")
  tab.scroll_by(css("#timeline"), -100_000.0, 0.0)
  at_start = heading_margins(tab)
  expect at_start.size == 2 and at_start.all(margin => margin > 10.0)
  tab.scroll_by(css("#timeline"), 100_000.0, 0.0)
  expect tab.bounding_box(css(".roster")).x < -5000.0
  expect heading_margins(tab) == at_start
}

// The labels that have no box of their own to be cut off by.
const loose_labels = [".tick", "[data-strategy=home] .peak", "[data-strategy=adapt] .peak"]

fn expect_tidy(tab: BrowserTab) {
  for labels in loose_labels {
    if tab.count(css("#timeline {labels}")) == 0 { continue }
    boxes = tab.bounding_boxes(css("#timeline {labels}"))
    for i in 1..boxes.size { expect boxes[i - 1].x + boxes[i - 1].width <= boxes[i].x }
  }

  frame = tab.bounding_box(css("#timeline"))
  tab.scroll_by(css("#timeline"), -100_000.0, 0.0)
  at_start = tab.bounding_boxes(css(".heading h3, .heading button, .row-label")).map(it => it.x)
  tab.scroll_by(css("#timeline"), 100_000.0, 0.0)
  at_end = tab.bounding_boxes(css(".heading h3, .heading button, .row-label")).map(it => it.x)
  for i, x in at_end { expect (x - at_start[i]).abs() < 1.0 and x >= frame.x }
}

test "at any width and zoom, labels keep apart and stay put, and Zoom out ends just when all fits" {
  set_time_limit(180s)  // It measures every label at each width and zoom.
  roster = each(two_weeks(), bunched(), Example.equal_layovers.roster())
  tab = open_trip(roster)
  tab.resize(1400, 900)
  for width in [1400, 800, 360] {
    tab.resize(width, 900)
    zoom_fully(tab, "Zoom in")
    loop {
      expect_tidy(tab)
      expect tab.is_enabled("Zoom out") == tab.overflows_horizontally(css("#timeline"))
      if tab.is_disabled("Zoom out") { break }
      tab.click("Zoom out")
    }
  }
}
