// Saving the form after another tab has changed the trip.
import test_tabs { BrowserTab, css, open_tab }

with test_tabs

const seattle_route: List<Text> = ["London → Seattle → Tokyo → London"]

fn route(tab: BrowserTab) -> List<Text> { tab.texts(css(".route")) }

fn open_with_seattle_typed() -> BrowserTab {
  tab = open_tab("/")
  tab.click("Edit flights")
  tab.type("Flight 1: To", "Seattle")
  tab
}

fn pick_example(tab: BrowserTab, title: Str) {
  tab.click("Examples")
  tab.click(title)
}

test "the form asks before it replaces a trip that another tab has saved" {
  (tab, other) = (open_with_seattle_typed(), open_tab("/"))
  pick_example(other, "A night in New York")
  tab.click("Save flights")
  expect route(other) == ["London → New York → London"]
  expect tab.is_visible("Replace London → New York → London with your flights?")

  tab.click("Keep editing")
  other.reload()
  expect route(other) == ["London → New York → London"] and tab.value("Flight 1: To") == "Seattle"

  tab.click("Save flights")
  tab.click("Replace the trip")
  expect route(tab) == seattle_route and route(other) == seattle_route
  expect tab.count(css("dialog")) == 0
}

test "it doesn't ask if the other tab has only moved a clip, and keeps that clip" {
  (tab, other) = (open_with_seattle_typed(), open_tab("/"))
  other.press_in(css("#clip-home-0"), "left")
  tab.click("Save flights")
  expect tab.count(css("dialog")) == 0 and route(other) == seattle_route
  expect tab.texts(css("#clip-home-0 .sr-only")) == ["Sleep, Sun 22:45 – Mon 06:45"]
}
