// Saving the form after another tab has changed the trip.
import test_tabs { BrowserTab, css, open_tab }
import ./helpers { pick_example, route }

with test_tabs

const seattle_route: List<Text> = ["London → Seattle → Tokyo → London"]

fn open_with_seattle_typed() -> BrowserTab {
  tab = open_tab("/")
  tab.click("Edit flights")
  tab.type("Flight 1: To", "Seattle")
  tab
}

test "the form asks before it replaces a trip that another tab has saved" {
  (tab, other) = (open_with_seattle_typed(), open_tab("/"))
  pick_example(other, "A night in New York")
  tab.click("Save flights")
  expect route(other) == ["London → New York → London"]
  expect tab.is_visible("Replace London → New York → London with your flights?")

  tab.click("Keep editing")
  other.reload()
  expect route(other) == ["London → New York → London"] and tab.value("Flight 1: To") == "Seattle"

  tab.click("Save flights")
  tab.click("Replace the trip")
  expect route(tab) == seattle_route and route(other) == seattle_route
  expect tab.count(css("dialog")) == 0
}

test "it doesn't ask if the other tab has only moved a clip, and keeps that clip" {
  (tab, other) = (open_with_seattle_typed(), open_tab("/"))
  other.press_in(css("#clip-home-0"), "left")
  tab.click("Save flights")
  expect tab.count(css("dialog")) == 0 and route(other) == seattle_route
  expect tab.texts(css("#clip-home-0 .sr-only")) == ["Sleep, Sun 22:45 – Mon 06:45"]
}

fn change_flights_each_way(tab: BrowserTab) {
  way = each("take-off", "ride", "time", "clocks", "remove")
  if way == "take-off" { return tab.click(css(".choice", showing: "20:00")) }
  tab.click("Edit flights")
  match way {
    "ride" => tab.type("Home: Ride, min", "61")
    "time" => tab.type("Flight 3: Reaches, time", "13:46")
    "clocks" => tab.click("Flight 2: Add a change of clocks")
    else => tab.click("Remove flight 3")
  }

  tab.click("Save flights")
}

test "any flights that another tab has saved stay saved until I agree to replace them" {
  set_time_limit(120s)
  (tab, other) = (open_tab("/"), open_tab("/"))
  tab.click("Edit flights")
  name = each("Los Angeles", "Seattle")
  tab.type("Flight 1: To", name)
  change_flights_each_way(other)
  theirs = other.stored(:local, "trip")
  for is_by_keys in [true, false] {
    if is_by_keys { tab.press_in("Flight 1: To", "enter") } else { tab.click("Save flights") }
    expect tab.stored(:local, "trip") == theirs and theirs is not none
    if is_by_keys { tab.press("escape") } else { tab.click("Keep editing") }
    expect tab.stored(:local, "trip") == theirs and tab.value("Flight 1: To") == name
  }

  tab.click("Save flights")
  tab.click("Replace the trip")
  expect route(other) == ["London → {name} → Tokyo → London"]
  expect tab.stored(:local, "trip") != theirs
  tab.click("Undo")
  expect tab.stored(:local, "trip") == theirs
}

test "a yes is only for the flights that were asked about, and keeps a clip that has moved since" {
  (tab, other) = (open_with_seattle_typed(), open_tab("/"))
  pick_example(other, "A night in New York")
  tab.click("Save flights")
  pick_example(other, "Four days in San Francisco")
  tab.click("Replace the trip")
  expect route(other) == ["London → San Francisco → London"]
  expect tab.is_visible("Replace London → San Francisco → London with your flights?")

  other.press_in(css("#clip-home-0"), "left")
  tab.click("Replace the trip")
  expect route(other) == seattle_route
  expect tab.texts(css("#clip-home-0 .sr-only")) == ["Sleep, Sun 22:45 – Mon 06:45"]
}

test "flights that can't be saved get their message, and no question" {
  (tab, other) = (open_with_seattle_typed(), open_tab("/"))
  pick_example(other, "A night in New York")
  tab.type("Flight 2: To", "")
  tab.click("Save flights")
  expect tab.texts(css("dialog [role=alert]")) == ["Flight 2: Give each place a name."]
  expect tab.count(css("dialog")) == 1
}
