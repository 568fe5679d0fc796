import test_tabs { css, open_tab }
import ./helpers { clips, example_hours, is_drawn_over }

with test_tabs

test "the roster shows each flight's true length, and the time off between them" {
  tab = open_tab("/")
  expect tab.texts(css(".flight strong")) == ["Los Angeles", "Tokyo", "London"]
  expect tab.texts(css(".flight small")) == ["11 h", "11 h 30 min · date line", "14 h 15 min"]
  expect tab.texts(css(".layover strong")) == ["18 h off", "18 h off"]
  expect tab.texts(css(".layover small")) == ["Los Angeles, UTC−8", "Tokyo, UTC+9"]
}

test "the dates follow the crew's watches, and go back on the way home from Tokyo" {
  tab = open_tab("/")
  expect tab.texts(css(".date")) == [
    "Sun 31 Jan", "Mon 1 Feb", "Mon 1 Feb", "Tue 2 Feb", "Wed 3 Feb", "Thu 4 Feb", "Wed 3 Feb",
    "Thu 4 Feb", "Fri 5 Feb",
  ]
}

test "the two plans sleep by different clocks" {
  tab = open_tab("/")

  // London's 23:00 is 15:00 in Los Angeles. The local night is brought forward for the pick-up.
  expect clips(tab, "home", "sleep")[1] == "Sleep, Mon 15:00 – Mon 23:00"
  expect clips(tab, "adapt", "sleep")[1] == "Sleep, Mon 22:00 – Tue 06:00"
}

test "duties in the body's night are marked, and the day's duty isn't" {
  tab = open_tab("/")
  expect tab.texts(css("[data-strategy=home] .duty-note small"))
    == ["On duty", "in body night", "in body night"]
  expect tab.texts(css("[data-strategy=home] .duty-note strong")) == ["5 h 21 min", "8 h 12 min"]
  expect tab.texts(css("[data-strategy=adapt] .duty-note strong")) == ["4 h 6 min", "8 h 12 min"]
  expect tab.count(css(".night-duty")) == 4
}

test "each clip is drawn at its time" {
  tab = open_tab("/")

  night = css("[data-strategy=home] .clip", showing: "Sleep, Sun 23:00 – Mon 07:00")
  expect is_drawn_over(tab, night, 5.0, 13.0)
}

test "each curve is its own plan's tiredness, and is dashed on the other's" {
  tab = open_tab("/")
  curve = tab.attribute(css("[data-strategy=home] polyline.line"), "points") else ""
  other = tab.attribute(css("[data-strategy=adapt] polyline.line"), "points") else ""

  // The last duty starts at minute 4590, with 33 points on home time and 24 when adapting.
  expect curve.starts_with("0,78 ") and curve.contains(" 4590,67 ") and other.contains(" 4590,76 ")
  expect tab.attribute(css("[data-strategy=adapt] polyline.other"), "points") == curve
  expect tab.texts(css(".tiredness .peak")) == ["45", "69", "74", "45", "67", "67"]
}

test "the body's night is each plan's own, and a duty is red from where it starts" {
  tab = open_tab("/")

  // The second duty ends 58.5 hours in. Night falls 5 h 21 min or 4 h 6 min before that.
  for (strategy, dusk) in [("home", 53.15), ("adapt", 54.4)] {
    red = css("[data-strategy={strategy}] .backdrop > :nth-child(1 of .night-duty)")
    expect is_drawn_over(tab, red, dusk, 58.5)
    night = css("[data-strategy={strategy}] .backdrop > :nth-child(3 of .body-night)")
    expect (tab.bounding_box(night).x - tab.bounding_box(red).x).abs() < 1.0
  }
}

test "the sky and its hours follow local time" {
  tab = open_tab("/")
  expect tab.texts(css(".tick"))[..8] == ["21", "00", "03", "06", "09", "06", "09", "12"]

  // The sun is up in Tokyo from 22:00 UTC on Tuesday.
  expect is_drawn_over(tab, css(".local-time .sky > :nth-child(5 of .daytime)"), 52.0, 64.0)
}

test "the playhead's line is at its time" {
  tab = open_tab("/")
  track = tab.bounding_box(css(".roster"))
  line = tab.bounding_box(css("#playhead"))
  expect (line.x + line.width / 2.0 - track.x - track.width * 76.5 / example_hours).abs() < 1.0
}

test "daylight's pull is drawn later in Los Angeles, and earlier in Tokyo and at home" {
  tab = open_tab("/")
  expect tab.count(css("[data-strategy=adapt] .pull.strong[data-effect=later]")) == 2
  expect tab.count(css("[data-strategy=adapt] .pull.strong[data-effect=earlier]")) == 2
}
