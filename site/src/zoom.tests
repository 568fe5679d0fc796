import test_tabs { BrowserTab, css, open_tab }
import ./rules/document { Document }
import ./rules/link
import ./rules/roster { Flight, Place, Roster }

with test_tabs

// Twelve flights of ten hours, with 29 h 30 min from one take-off to the next.
fn two_weeks() -> Roster {
  offsets = [0, -300, 240, 540, 60, -480]
  places = offsets.map(offset => Place { name: "Port {offset / 60}", offset, ride: 60 })
  Roster(List.filled_by(12, i => {
    departs = 20_850 * 1440 + 600 + i * 1770
    Flight { from: places[i % 6], to: places[(i + 1) % 6], departs, arrives: departs + 600 }
  }))
}

fn open_trip(roster: Roster, width: Int) -> BrowserTab {
  tab = open_tab("/#{link.write(Document { roster })}")
  tab.resize(width, 900)
  tab
}

fn zoom_fully(tab: BrowserTab, button: Str) {
  while tab.is_enabled(button) { tab.click(button) }
}

fn heading_margins(tab: BrowserTab) -> List<F64> {
  frame = tab.bounding_box(css("#timeline"))
  tab.bounding_boxes(css(".plan h3")).map(heading => (heading.x - frame.x).round())
}

test "zoomed all the way out, two weeks of flights are in view with no scrolling" {
  set_time_limit(120s)
  tab = open_trip(two_weeks(), 1400)
  zoom_fully(tab, "Zoom out")
  (frame, flights) = (tab.bounding_box(css("#timeline")), tab.bounding_boxes(css(".flight")))
  expect flights[0].x > frame.x and flights[11].x + flights[11].width < frame.x + frame.width
  expect not tab.overflows_horizontally(css("#timeline"))
}

test "the plans' headings keep their margin when the timeline is scrolled to its end" {
  set_time_limit(120s)
  tab = open_trip(two_weeks(), 1400)
  zoom_fully(tab, "Zoom in")
  tab.scroll_by(css("#timeline"), -100_000.0, 0.0)
  at_start = heading_margins(tab)
  expect at_start.size == 2 and at_start.all(margin => margin > 10.0)
  tab.scroll_by(css("#timeline"), 100_000.0, 0.0)
  expect tab.bounding_box(css(".roster")).x < -5000.0
  expect heading_margins(tab) == at_start
}
