// A stop whose clocks go forward or back.
import test_tabs { BrowserTab, css, open_tab }

with test_tabs

fn enter(tab: BrowserTab, field: Str, date: Str, time: Str) {
  tab.type("{field}, date", "2027-{date}")
  tab.type("{field}, time", time)
}

// London to New York on a Saturday, and back on the Sunday night. The form is left open.
fn open_weekend(dates: [Str], zone: Str, lands: Str, gets_back: Str) -> BrowserTab {
  tab = open_tab("/")
  tab.click("Edit flights")
  tab.click("Remove flight 2")
  tab.type("Flight 1: To", "New York")
  tab.type("Flight 1: Time zone", zone)
  enter(tab, "Flight 1: Leaves", dates[0], "10:00")
  enter(tab, "Flight 1: Reaches", dates[0], lands)
  enter(tab, "Flight 2: Leaves", dates[1], "19:00")
  enter(tab, "Flight 2: Reaches", dates[2], gets_back)
  tab
}

fn open_march() -> BrowserTab {
  open_weekend(["03-13", "03-14", "03-15"], "UTC−5", "13:00", "06:00")
}

fn add_change(tab: BrowserTab, direction: Str, date: Str) {
  tab.click("Flight 1: Add a change of clocks")
  tab.type("Flight 1: Clocks go", direction)
  tab.type("Flight 1: Clocks change, date", "2027-{date}")
}

fn saved_forward() -> BrowserTab {
  tab = open_march()
  add_change(tab, "Forward 1 h", "03-14")
  tab.click("Save flights")
  tab
}

// The flights and the time off between them.
fn lengths(tab: BrowserTab) -> List<Text> { tab.texts(css(".flight small, .layover strong")) }

test "the flight after New York's clocks go forward takes seven hours" {
  tab = saved_forward()
  expect lengths(tab) == ["8 h", "7 h", "27 h 30 min off"]
  expect tab.texts(css("article .times"))[0] == "Sat 13:30 – Sun 18:00"
}
