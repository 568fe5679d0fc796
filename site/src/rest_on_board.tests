// What the page shows of a trip's breaks.
import test_tabs { css, open_tab }
import ./helpers { dials, has_peaks, open_singapore }

with test_tabs

test "the table gives each duty's rest, and leaves it out of the night and the peak" {
  tab = open_singapore()
  expect has_peaks(tab, 39, 73) and tab.has_text(css("thead"), "Rest on board")
  expect tab.texts(css("tbody tr")) == [
    "London → Singapore Mon 20:00 14 h 30 min 5 h 4 h 50 min 4 h 50 min 62 62",
    "Singapore → London Thu 22:15 15 h 45 min 5 h 2 h 45 min 2 h 54 min 39 73",
  ]

  // The column goes with the last break, even if the table is sorted by it.
  tab.click(css("th button", showing: "Rest on board"))
  tab.click("Undo")
  expect not tab.has_text(css("thead"), "Rest on board") and tab.count(css("tbody tr")) == 3
}

// The timeline starts on Sunday at 18:00 UTC, so the first break is from 34 to 39 hours in.
test "the dials tell of a break, and don't warn of duty in the body's night until it's over" {
  tab = open_singapore()
  tab.type("Playhead", "{34 * 60 - 15}")
  expect tab.count(css(".warning-lamp")) == 2 and tab.count(css(".break-lamp")) == 0

  tab.type("Playhead", "{34 * 60}")
  for strategy in ["home", "adapt"] { expect dials(tab, strategy) == ["03:28", "62"] }
  expect tab.count(css(".warning-lamp")) == 0
  expect tab.texts(css(".break-lamp")) == ["Bunk break", "Bunk break"]
  expect tab.texts(css(".light-note"))[0] == "On a break, and the clock is still"

  tab.type("Playhead", "{39 * 60}")
  for strategy in ["home", "adapt"] { expect dials(tab, strategy) == ["08:28", "33"] }
  expect tab.count(css(".break-lamp")) == 0
}

test "the peak that's labeled and picked is the duty's, and not one during its break" {
  tab = open_singapore()
  tab.click("Edit flights")
  tab.type("Flight 2, break 1: In a", "Seat")
  tab.click("Save flights")
  expect tab.texts(css(".tiredness .peak")) == ["62", "48", "62", "75"]
  tab.click("75, the peak of Singapore → London, Adapting")
  expect dials(tab, "adapt")[1] == "75" and tab.count(css(".break-lamp")) == 0
}

test "the model's numbers give the rates for a bunk and a seat" {
  tab = open_tab("/")
  expect tab.texts(css(".rates > *"))[8..] == [
    "−4",
    "for an hour's break in a bunk in the body's night, and −2 in its day",
    "−2",
    "for an hour's break in a seat in the body's night, and −1 in its day",
  ]
}
