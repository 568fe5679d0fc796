// Picking a flight in the roster row.
import test_tabs { BrowserTab, css, open_blank_tab, open_tab }
import ./helpers {
  example_hours, flight, has_peaks, local_clock, open_singapore, open_trip, open_wide, ticket,
}
import ./rules/fixtures { london, new_york_and_back_with, on, utc }
import ./rules/roster { ClockChange, Flight, Place, Roster }

with test_tabs

const paris = Place { name: "Paris", offset: 60, ride: 60 }

fn show_whole_trip(tab: BrowserTab, width: Int) {
  tab.resize(width, 900)
  while tab.is_enabled("Zoom out") { tab.click("Zoom out") }
}

fn highlighted(tab: BrowserTab) -> List<Text> {
  tab.texts(css(".flight[aria-pressed=true] strong"))
}

// Clicks this many pixels after the flight's middle, on whatever is on top there.
fn click_near(tab: BrowserTab, number: Int, pixels: F64) {
  (track, box) = (tab.bounding_box(css(".roster")), tab.bounding_box(flight(number)))
  tab.point_at(css(".roster"), box.x - track.x + box.width / 2.0 + pixels, track.height / 2.0)
  tab.pointer_down()
  tab.pointer_up()
}

test "a click picks a flight, and the bar gives its route and its ticket's times" {
  tab = open_tab("/")
  expect highlighted(tab).is_empty() and ticket(tab).is_empty()
  tab.click(flight(2))
  expect ticket(tab) == ["Los Angeles → Tokyo", "Tue 08:30", "Wed 13:00"]
  expect highlighted(tab) == ["Tokyo"] and has_peaks(tab, 74, 67) and tab.is_disabled("Undo")
  expect tab.attribute(flight(2), "aria-label")
    == "Flight 2, Los Angeles → Tokyo, Tue 08:30 – Wed 13:00"
}

test "a tap picks one too" {
  tab = open_blank_tab()
  tab.add_touch_screen()
  tab.visit("/")
  tab.tap(flight(3))
  expect highlighted(tab) == ["London"]
}

test "a take-off after a change of clocks is given by the new clocks" {
  change = ClockChange { at: utc(2, "07:00"), direction: :forward }
  tab = open_trip(new_york_and_back_with(change))
  tab.focus(flight(2))
  expect ticket(tab) == ["New York → London", "Tue 20:00", "Wed 07:00"]
}

test "picking a clip or a break lets go of the flight, and the other way round" {
  (tab, other) = (open_singapore(), css(each("#clip-home-0", "#break-adapt-1-0")))
  tab.click(flight(1))
  tab.click(other)
  expect highlighted(tab).is_empty() and ticket(tab).is_empty()
  expect tab.attribute(other, "aria-pressed") == "true"
  tab.click(flight(2))
  expect highlighted(tab) == ["London"] and tab.count(css(".clip[aria-pressed=true]")) == 0
}

test "no other flight is left picked when the picked one goes" {
  set_time_limit(120s)  // Two tabs draw each change.
  tab = open_tab("/")
  tab.click(flight(each(1, 2, 3)))
  other = open_tab("/")
  other.click("Edit flights")
  other.click("Remove flight 1")
  other.click("Save flights")
  expect tab.count(css(".flight")) == 2 and highlighted(tab).is_empty() and ticket(tab).is_empty()
}

test "with the whole trip in view, Tab or a click reaches a flight that's too short for a label" {
  tab = open_trip(Roster([
    Flight.from_ticket(london, paris, on(1, "07:00"), on(1, "09:15")),
    Flight.from_ticket(paris, london, on(14, "18:00"), on(14, "18:15")),
  ]))

  show_whole_trip(tab, each(1366, 360))
  tab.focus("Zoom in")
  tab.press("tab")
  expect ticket(tab) == ["London → Paris", "Mon 07:00", "Mon 09:15"]
  tab.press("tab")
  expect ticket(tab) == ["Paris → London", "Sun 18:00", "Sun 18:15"]

  expect tab.bounding_box(flight(1)).width < 6.0
  click_near(tab, 1, 6.0)
  expect highlighted(tab) == ["Paris"]
}

test "short flights that are close together can each be clicked" {
  tab = open_trip(Roster([
    Flight.from_ticket(london, paris, on(1, "07:00"), on(1, "09:15")),
    Flight.from_ticket(paris, london, on(1, "09:45"), on(1, "10:00")),
    Flight.from_ticket(london, paris, on(14, "18:00"), on(14, "20:15")),
  ]))

  show_whole_trip(tab, 1366)
  for number in [1, 2, 1] {
    click_near(tab, number, 0.0)
    expect tab.is_focused(flight(number))
  }
}

test "a drag that starts on a flight scrubs, and doesn't move it" {
  tab = open_wide()
  an_hour = tab.bounding_box(css(".roster")).width / example_hours
  tab.point_at(css(".roster"), 20.0 * an_hour, 20.0)
  tab.pointer_down()
  expect local_clock(tab) == "Los Angeles, Mon 1 Feb 06:00"
  tab.point_at(css(".roster"), 30.0 * an_hour, 20.0)
  tab.pointer_up()
  expect local_clock(tab) == "Los Angeles, Mon 1 Feb 16:00" and tab.is_disabled("Undo")
  expect ticket(tab) == ["London → Los Angeles", "Mon 10:00", "Mon 13:00"]
}

test "picking a flight doesn't shift the timeline, however long its places' names are" {
  far = Place { ..paris, name: "W".repeat(200) }
  tab = open_trip(Roster([Flight.from_ticket(london, far, on(1, "07:00"), on(1, "19:15"))]))
  tab.resize(each(1366, 1000, 700, 320), 900)
  height = tab.bounding_box(css(".toolbar")).height
  tab.focus(flight(1))
  expect ticket(tab).size == 3 and tab.bounding_box(css(".toolbar")).height == height
  expect not tab.overflows_horizontally(css(".toolbar"))
}
