// The figures here were checked against a separate model, written in another language.
import test_tabs { css, open_tab, wait }
import ./helpers { dials, has_peaks, move_flight, open_singapore }

with test_tabs

test "the verdict names the fresher plan, and follows an edit" {
  tab = open_tab("/")
  expect tab.texts(css(".verdict")) == [
    "Adapting leaves the crew fresher. On duty after a layover, tiredness peaks at 74 on home time and 67 when adapting.",
  ]

  // The nap on reaching Tokyo paid off about 17 points, and being up instead adds 6.
  tab.press_in(css("[data-strategy=adapt] .clip", showing: "Nap, Wed 15:00"), "delete")
  expect tab.has_text(css(".verdict"), "Staying on home time leaves the crew fresher.")
}

test "two equal layovers are shown as the body feels them" {
  tab = open_tab("/")
  expect tab.texts(css("article h3")) == ["18 h off in Los Angeles", "18 h off in Tokyo"]
  expect tab.texts(css("article [data-strategy=home] dd"))
    == ["10 h", "7 h 51 min", "7", "10 h", "1 h 25 min", "33"]
  expect tab.texts(css("article [data-strategy=adapt] dd"))
    == ["11 h", "4 h 35 min", "8", "11 h", "2 h 43 min", "24"]
  expect tab.texts(css("article .times"))[..3]
    == ["Mon 13:30 – Tue 07:30", "Feels like 21:23 – 15:31", "Feels like 21:23 – 14:17"]
}

test "the table gives each duty's night and peak under both plans" {
  tab = open_tab("/")
  expect tab.texts(css("tbody tr")) == [
    "London → Los Angeles Mon 09:00 12 h 30 min None None 45 45",
    "Los Angeles → Tokyo Tue 07:30 13 h 5 h 21 min 4 h 6 min 69 67",
    "Tokyo → London Thu 07:30 15 h 45 min 8 h 12 min 8 h 12 min 74 67",
  ]
  expect tab.texts(css(".homecoming")) == [
    "When the last duty ends, the body is 35 min behind London on the home time plan, and 1 h 30 min behind London after adapting.",
  ]
}

test "a peak's bar shows when it's off its scale" {
  tab = open_singapore()
  tab.click("Edit flights")
  for number in 1..=2 { tab.click("Flight {number}, break 1: Remove") }
  tab.click("Save flights")
  expect tab.texts(css("tbody tr:last-child .peak")) == ["80", "Off the scale 132"]
  expect tab.texts(css("tbody .peak:has(.off-scale) b")) == ["132"]
  expect tab.is_visible("132, the peak of Singapore → London, Adapting, off the scale")
}

test "a peak's bar is off its scale above 100, and not at 100" {
  set_time_limit(120s)  // Each move of a flight works out both plans again.
  tab = open_tab("/")
  move_flight(tab, 1, -495)
  move_flight(tab, 2, 15)
  expect has_peaks(tab, 101, 87) and tab.texts(css("tbody .peak")).has("Off the scale 101")
  tab.press("left")
  expect has_peaks(tab, 100, 84) and tab.texts(css("tbody .peak")).has("100")
}

test "picking a peak puts it on the dials" {
  tab = open_tab("/")
  tab.click("69, the peak of Los Angeles → Tokyo, Home time")
  expect dials(tab, "home")[1] == "69"
}

test "a trip of one flight says that it has nothing to compare" {
  tab = open_tab("/")
  tab.click("Edit flights")
  for _ in 0..2 { tab.click("Remove flight 2") }
  tab.click("Save flights")
  expect tab.has_text(css(".verdict"), "This trip has no layover to compare.")
  expect tab.count(css("article")) == 0 and tab.count(css("tbody tr")) == 1
}

test "each pair of bars is what the page gives once that take-off is picked" {
  tab = open_tab("/")
  wait(1s)
  expect tab.texts(css(".choice[aria-pressed=true] small")) == ["74", "67"]
  tallest = tab.texts(css(".bar small")).filter_map(figure => figure.to_int()).max() else 0
  expect tab.attribute(css(".choice[aria-pressed=true] [data-strategy=home]"), "style")
    == "height: {7400 / tallest}%;"

  [home, adapt] =
    tab.texts(css(".choice:nth-child(11) small")) else panic("there should be two bars")
  tab.click(css(".choice", showing: "20:00"))
  expect tab.has_text(css(".verdict"), "peaks at {home} on home time and {adapt} when adapting")
  expect tab.texts(css("article h3")) == ["18 h off in Los Angeles", "18 h off in Tokyo"]
  expect tab.texts(css("article .times"))[0] == "Mon 23:30 – Tue 17:30"
  expect tab.texts(css(".choice[aria-pressed=true] .take-off")) == ["20:00"]
}

test "another take-off time or an example starts both plans afresh, and Undo brings the edits back" {
  tab = open_tab("/")
  suggested = css(".origin", text: "Suggested plan")
  for button in ["Home time: add nap", "Adapting: add daylight"] { tab.click(button) }
  clips = tab.texts(css(".clip .sr-only"))
  if each(true, false) {
    tab.click(css(".choice", showing: "20:00"))
    expect tab.is_visible("Both plans were suggested afresh. Undo brings back your edits.")
  } else {
    tab.click("Examples")
    tab.click("Two equal layovers")
    tab.click("Replace my trip")
    expect tab.is_visible("The example has replaced your trip. Undo brings it back.")
  }

  expect tab.count(suggested) == 2
  tab.click("Undo")
  expect tab.count(suggested) == 0 and tab.texts(css(".clip .sr-only")) == clips
}

test "the chart of light's pull turns round at the low point" {
  tab = open_tab("/")

  // The columns start at 16:00, and each unit of height is a minute.
  expect tab.attribute(css("svg .pull[x='85']"), "height") == "30"
  expect tab.attribute(css("svg .pull[x='133']"), "data-effect") == "later"
  expect tab.attribute(css("svg .pull[x='145']"), "data-effect") == "earlier"
  expect tab.has_text(css(".notes"), "at most 1 h 30 min later or 1 h earlier")
}

test "a layover's strip shows its night and its sleep in proportion" {
  tab = open_tab("/")
  line = "article:nth-child(2) [data-strategy=home]"
  an_hour = tab.bounding_box(css("{line} .strip")).width / 18.0
  expect (tab.bounding_box(css("{line} .night")).width - an_hour * 175.0 / 60.0).abs() < 1.0
  expect (tab.bounding_box(css("{line} [data-kind=sleep]")).width - an_hour * 8.0).abs() < 1.0
}
