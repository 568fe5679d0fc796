// Saving the form after another tab has changed the trip.
import test_tabs { BrowserTab, css, open_tab }
import ./helpers {
  edit_plan, has_peaks, home_clips, move_flight, pick_example, problem, route, saved, says,
  seattle_route,
}

with test_tabs

fn open_with_seattle_typed() -> BrowserTab {
  tab = open_tab("/")
  tab.click("Edit flights")
  tab.type("Flight 1: To", "Seattle")
  tab
}

test "the form asks before it replaces a trip that another tab has saved" {
  set_time_limit(120s)  // Two tabs draw each change.
  (tab, other) = (open_with_seattle_typed(), open_tab("/"))
  pick_example(other, "A night in New York")
  tab.click("Save flights")
  expect route(other) == ["London → New York → London"]
  expect tab.is_visible("Replace London → New York → London with your flights?")

  tab.click("Keep editing")
  other.reload()
  expect route(other) == ["London → New York → London"] and tab.value("Flight 1: To") == "Seattle"

  tab.click("Save flights")
  tab.click("Replace the trip")
  expect route(tab) == seattle_route and route(other) == seattle_route
  expect tab.count(css("dialog")) == 0
}

test "it doesn't ask if the other tab has only moved a clip, and keeps that clip" {
  set_time_limit(120s)  // Two tabs draw each change.
  (tab, other) = (open_with_seattle_typed(), open_tab("/"))
  edit_plan(other)
  tab.click("Save flights")
  expect tab.count(css("dialog")) == 0 and route(other) == seattle_route
  expect tab.texts(css("#clip-home-0 .sr-only")) == ["Sleep, Sun 22:45 – Mon 06:45"]
}

fn change_flights_each_way(tab: BrowserTab) {
  way = each("take-off", "ride", "time", "clocks", "remove")
  if way == "take-off" { return tab.click(css(".choice", showing: "20:00")) }
  tab.click("Edit flights")
  match way {
    "ride" => tab.type("Home: Ride, min", "61")
    "time" => tab.type("Flight 3: Reaches, time", "13:46")
    "clocks" => tab.click("Flight 2: Add a change of clocks")
    else => tab.click("Remove flight 3")
  }

  tab.click("Save flights")
}

test "any flights that another tab has saved stay saved until I agree to replace them" {
  set_time_limit(120s)  // Two tabs draw each change.
  (tab, other) = (open_tab("/"), open_tab("/"))
  tab.click("Edit flights")
  name = each("Los Angeles", "Seattle")
  tab.type("Flight 1: To", name)
  change_flights_each_way(other)
  theirs = other.stored(:local, "trip")
  for is_by_keys in [true, false] {
    if is_by_keys { tab.press_in("Flight 1: To", "enter") } else { tab.click("Save flights") }
    expect tab.stored(:local, "trip") == theirs and theirs is not none
    if is_by_keys { tab.press("escape") } else { tab.click("Keep editing") }
    expect tab.stored(:local, "trip") == theirs and tab.value("Flight 1: To") == name
  }

  tab.click("Save flights")
  tab.click("Replace the trip")
  expect route(other) == ["London → {name} → Tokyo → London"]
  expect tab.stored(:local, "trip") != theirs
  tab.click("Undo")
  expect tab.stored(:local, "trip") == theirs
}

test "a yes is only for the flights that were asked about, and keeps a clip that has moved since" {
  set_time_limit(120s)  // Two tabs draw each change.
  (tab, other) = (open_with_seattle_typed(), open_tab("/"))
  pick_example(other, "A night in New York")
  tab.click("Save flights")
  pick_example(other, "Four days in San Francisco")
  tab.click("Replace the trip")
  expect route(other) == ["London → San Francisco → London"]
  expect tab.is_visible("Replace London → San Francisco → London with your flights?")

  // That makes it an edited plan, whose clips in San Francisco the question didn't mention.
  edit_plan(other)
  tab.click("Replace the trip")
  expect route(other) == ["London → San Francisco → London"] and says(tab, will_drop)
  tab.click("Replace the trip")
  expect route(other) == seattle_route
  expect tab.texts(css("#clip-home-0 .sr-only")) == ["Sleep, Sun 22:45 – Mon 06:45"]
}

test "flights that can't be saved get their message, and no question" {
  set_time_limit(120s)  // Two tabs draw each change.
  (tab, other) = (open_with_seattle_typed(), open_tab("/"))
  pick_example(other, "A night in New York")
  tab.type("Flight 2: To", "")
  tab.click("Save flights")
  expect problem(tab) == ["Flight 2: Give each place a name."]
  expect tab.count(css("dialog")) == 1
}

const will_drop = "Some edited clips will be dropped."
const were_dropped = "Some edited clips were dropped."
const were_kept = "Edited plans keep each stop's clips"

// The opening trip, with the home time plan's first sleep moved earlier, and the form open.
fn open_form_with_moved_sleep() -> BrowserTab {
  tab = open_tab("/")
  edit_plan(tab)
  tab.click("Edit flights")
  tab
}

fn rename_tokyo(tab: BrowserTab) {
  tab.click("Edit flights")
  tab.type("Flight 2: To", "Osaka")
  tab.click("Save flights")
}

test "a flight that another tab has moved is still the same flight, and its stop keeps its clips" {
  set_time_limit(120s)  // Two tabs draw each change.
  (tab, other) = (open_form_with_moved_sleep(), open_tab("/"))
  before = home_clips(other)
  move_flight(other, 2, 15)
  tab.click("Save flights")
  expect tab.is_visible("Replace the trip") and not says(tab, will_drop)
  tab.click("Replace the trip")
  expect before.size == 12 and home_clips(tab).size == 12 and has_peaks(tab, 75, 67)
  expect home_clips(tab) == before
  expect says(tab, were_kept) and not says(tab, were_dropped)
}

test "if another tab has changed the places, the question and the message say that clips go" {
  set_time_limit(120s)  // Two tabs draw each change.
  (tab, other) = (open_form_with_moved_sleep(), open_tab("/"))
  rename_tokyo(other)
  (osaka, before) = (saved(other), home_clips(other))
  tab.click("Save flights")
  expect tab.has_text(css("dialog"), will_drop)
  tab.click("Replace the trip")
  expect before.filter(clip => not home_clips(tab).has(clip)) == [
    "Sleep, Wed 15:00 – Wed 23:00",
    "Nap, Thu 04:00 – Thu 06:00",
    "Dark glasses, Wed 14:00 – Wed 14:30",
    "Dark glasses, Thu 07:00 – Thu 07:30",
  ]
  expect says(tab, were_dropped) and not says(tab, were_kept)
  tab.click("Undo")
  expect saved(tab) == osaka and home_clips(tab).size == 12
}

test "however the places have changed, the page says that clips are dropped just when they are" {
  set_time_limit(120s)  // Two tabs draw each change.
  (tab, other) = (open_form_with_moved_sleep(), open_tab("/"))
  way = each("removed here", "removed there", "unedited example", "edited while asking")
  match way {
    "removed here" => tab.click("Remove flight 3")
    "removed there" => {
      other.click("Edit flights")
      other.click("Remove flight 3")
      other.click("Save flights")
    }
    else => {
      pick_example(other, "A night in New York")
      other.click("Replace my trip")
    }
  }

  tab.click("Save flights")
  if way == "edited while asking" { edit_plan(other) }
  var warnings = List<Bool>()
  while tab.is_visible("Replace the trip") {
    warnings.push(says(tab, will_drop))
    tab.click("Replace the trip")
  }

  // With no flight home, the other tab's plan has no clips in London to lose.
  (expected, drops): (List<Bool>, Bool) = match way {
    "removed here" => ([], true)
    "edited while asking" => ([false, true], true)
    else => ([false], false)
  }

  expect warnings == expected and says(tab, were_dropped) == drops
  expect says(tab, were_kept) == (way == "removed there")
}
