// Undo reaches each trip that the page has promised back.
import test_tabs { BrowserTab, css, open_tab }
import ./helpers {
  edit_plan, flight, link_to, move_flight, pick_example, rename_first_stop, route, saved, says,
  seattle_route, ticket,
}
import ./rules/document { Document }
import ./rules/examples { Example }

with test_tabs

const question = "Undo what another tab has saved?"

fn replace_with(tab: BrowserTab, title: Str) {
  pick_example(tab, title)
  tab.click("Replace my trip")
}

test "a replaced trip comes back after an arrow key has been held, with no question" {
  set_time_limit(600s)  // It makes 250 moves, and undoes 200 of them.
  tab = open_tab("/")
  rename_first_stop(tab)
  seattle = saved(tab)
  replace_with(tab, "Four days in San Francisco")
  tab.focus(flight(2))
  tab.key_down("right")
  for _ in 1..250 { tab.key_repeat("right") }
  tab.key_up("right")
  expect ticket(tab)[1] == "Sun 23:30"

  // The 50 oldest moves have been forgotten.
  for _ in 0..200 { tab.press("ctrl+z") }
  expect ticket(tab)[1] == "Fri 21:30"
  tab.click("Undo")
  expect saved(tab) == seattle and route(tab) == seattle_route and tab.count(css("dialog")) == 0
}

test "after a change in another tab, Undo asks, and Redo brings that change back" {
  set_time_limit(120s)  // Two tabs draw each change.
  (a, b) = (open_tab("/"), open_tab("/"))
  rename_first_stop(a)
  replace_with(b, "A night in New York")
  move_flight(a, 2, 60)
  theirs = saved(a)
  for is_by_keys in [false, true] {
    if is_by_keys { b.press("ctrl+z") } else { b.click("Undo") }
    expect b.is_visible(question) and saved(b) == theirs
    if is_by_keys { b.press("escape") } else { b.click("Keep it") }
    expect saved(b) == theirs and a.is_enabled("Undo") and b.is_disabled("Redo")
  }

  b.click("Undo")
  b.click("Undo it")
  expect route(a) == seattle_route and route(b) == seattle_route
  b.click("Redo")
  expect saved(b) == theirs and route(b) == ["London → New York → London"]
  b.focus(flight(2))
  expect ticket(b)[1] == "Tue 10:30"
}

test "after another tab's change, Undo goes through just the promised trips, and asks only once" {
  set_time_limit(120s)  // Two tabs draw each change.
  tab = open_tab("/")
  rename_first_stop(tab)
  replace_with(tab, "A night in New York")
  move_flight(tab, 2, 60)
  replace_with(tab, "Across the date line")
  move_flight(open_tab("/"), 2, 15)

  tab.click("Undo")
  tab.click("Undo it")
  tab.focus(flight(2))
  expect ticket(tab)[..2] == ["New York → London", "Tue 10:30"]
  tab.click("Undo")
  expect route(tab) == seattle_route and not tab.is_visible(question) and tab.is_disabled("Undo")

  for _ in 0..2 { tab.click("Redo") }
  tab.click(flight(2))
  expect ticket(tab)[..2] == ["Sydney → Los Angeles", "Fri 11:15"]
}

// Has the page say that Undo brings a trip back, in each way that it does, and returns that trip.
fn get_a_promise(tab: BrowserTab, other: BrowserTab) -> Text? {
  way = each("example", "link", "link over an example", "form", "take-off", "cut")
  if way == "link over an example" {
    pick_example(tab, "Across the date line")
  } else {
    tab.press_in(css("#clip-home-0"), "right")
  }

  if way == "form" {
    tab.click("Edit flights")
    move_flight(other, 2, 15)
  }

  promised = saved(tab)
  match way {
    "example" => replace_with(tab, "A night in New York")
    "link" | "link over an example" => {
      tab.visit(link_to(Document { roster: Example.quick_turn.roster() }))
      if way == "link" { tab.click("Replace my trip") }
    }
    "form" => {
      tab.click("Save flights")
      expect tab.has_text(css("dialog"), "Undo in this tab brings them back")
      tab.click("Replace the trip")
    }
    "take-off" => tab.click(css(".choice", showing: "20:00"))
    else => move_flight(tab, 1, -60)
  }

  expect way == "form" or says(tab, "Undo brings")
  expect saved(tab) != promised
  promised
}

// Presses Undo until it's disabled, agreeing to any question, and returns each trip that it
// reaches.
fn undo_all(tab: BrowserTab) -> List<Text?> {
  var reached = List<Text?>()
  while tab.is_enabled("Undo") {
    tab.click("Undo")
    if tab.is_visible(question) { tab.click("Undo it") }
    reached.push(saved(tab))
  }

  reached
}

test "whichever trip was promised back, and whatever has happened since, Undo reaches it" {
  set_time_limit(120s)  // Two tabs draw each change.
  (tab, other) = (open_tab("/"), open_tab("/"))
  promised = get_a_promise(tab, other)

  // The promised trip may be behind the one that's shown, or be that one, or be ahead of it.
  (presses, editor) = each((0, other), (1, other), (2, tab))
  for _ in 0..presses {
    if tab.is_enabled("Undo") { tab.click("Undo") }
  }

  editor.press_in(css("#clip-adapt-0"), "left")
  expect undo_all(tab).has(promised)
}

test "Undo takes back my own steps with no question, and a change after a yes loses nothing" {
  set_time_limit(120s)  // Two tabs draw each change.
  (tab, other) = (open_tab("/"), open_tab("/"))
  rename_first_stop(tab)
  replace_with(tab, "A night in New York")
  move_flight(other, 2, 60)
  theirs = saved(tab)
  move_flight(tab, 1, 15)
  tab.click("Undo")
  expect saved(tab) == theirs and not tab.is_visible(question)

  // The other tab saves again while this one is asking.
  tab.click("Undo")
  move_flight(other, 2, 60)
  latest = saved(tab)
  tab.click("Undo it")
  expect route(other) == seattle_route
  move_flight(tab, 1, 15)
  expect tab.is_disabled("Redo") and latest != theirs and undo_all(tab).last() == some(latest)
}

test "with no promise to keep, another tab's change leaves nothing to undo" {
  (tab, other) = (open_tab("/"), open_tab("/"))
  edit_plan(tab)
  other.press_in(css("#clip-adapt-0"), "left")
  expect tab.is_disabled("Undo") and other.is_enabled("Undo")
}
