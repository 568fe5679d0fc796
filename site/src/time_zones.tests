// The marks that explain why the row of dates starts again at a take-off.
import test_tabs { css, open_tab }
import ./helpers { example_hours, open_singapore, open_wide, singapore }

with test_tabs

test "where Thursday starts again, the timeline says that the time zone has changed" {
  tab = open_wide(singapore)
  expect tab.texts(css(".date"))[4..6] == ["Thu 4 Mar", "Thu 4 Mar"]
  expect tab.texts(css(".zone")) == ["UTC → UTC+8", "UTC+8 → UTC"]
  expect (tab.bounding_boxes(css(".zone"))[1].x - tab.bounding_boxes(css(".date"))[5].x).abs() < 1.0
}

// The flight from Tokyo leaves half an hour before London's midnight, 77.5 hours in.
test "a zone has room for its label even where its first date has none" {
  tab = open_wide()
  expect tab.texts(css(".zone b")) == ["UTC−8", "UTC+9", "UTC"]
  (track, mark) = (tab.bounding_box(css(".roster")), tab.bounding_boxes(css(".zone"))[2])
  expect (mark.x - track.x - 77.5 * track.width / example_hours).abs() < 1.0 and mark.width > 100.0
}

test "a flight that stays in its zone has no mark, and doesn't start its date again" {
  tab = open_tab("/")
  tab.click("Edit flights")
  for _ in 0..2 { tab.click("Remove flight 2") }
  tab.type("Flight 1: Time zone", "UTC")
  tab.click("Save flights")
  expect tab.count(css(".zones, .zone")) == 0
  expect tab.texts(css(".date")) == ["Sun 31 Jan", "Mon 1 Feb", "Tue 2 Feb"]
}

test "a take-off's mark goes by the new clocks, if they changed at the stop" {
  tab = open_tab("/")
  tab.click("Edit flights")
  tab.click("Flight 1: Add a change of clocks")
  tab.click("Save flights")
  expect tab.attribute(css(".zone:nth-child(2) > span"), "data-tip")
    == "Watches change from UTC−7 to UTC+9 at take-off for Tokyo"
}
