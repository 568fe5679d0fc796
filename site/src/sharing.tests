import json
import test_tabs { BrowserTab, css, open_blank_tab, open_tab, wait }
import ./helpers { clips, copy_link, link_to, local_clock, rename_first_stop, seattle_route }
import ./rules/document { Document }
import ./rules/examples { Example }
import ./rules/plan { Clip }
import ./rules/span { Span }

with test_tabs

const example_route: List<Text> = ["London → Los Angeles → Tokyo → London"]

test "a link carries the trip and its edits to another browser, once" {
  tab = open_tab("/")
  tab.click("Examples")
  tab.click("A night in New York")
  tab.press_in(css("[data-strategy=home] .clip", showing: "Sleep, Mon 18:00"), "right")

  crew = open_tab(copy_link(tab), browser: "phone")
  expect crew.texts(css(".route")) == ["London → New York → London"]
  expect clips(crew, "home", "sleep")[1] == "Sleep, Mon 18:15 – Tue 02:15"
  crew.click("Undo")
  crew.reload()
  expect crew.texts(css(".route")) == example_route
}

test "a damaged link says so, and leaves the trip alone" {
  tab = open_tab("/#trip=eyJyb3N0ZXIi")
  expect tab.is_visible("That link is damaged, so its trip couldn't be opened.")
  expect tab.texts(css(".route")) == example_route
}

const unreadable = "The saved trip couldn't be read, so an example has taken its place."

test "a saved trip that's cut short or breaks the rules gives way to the example, and says so" {
  tab = open_blank_tab()
  tab.store(:local, "trip", each(`{"roster":`, `{"roster":{"flights":[]}}`))
  tab.visit("/")
  expect tab.texts(css(".route")) == example_route and tab.is_visible(unreadable)
}

test "whatever was saved, and however the page meets it, it's shown or the page says that it isn't" {
  whole = json.encode(Document { roster: Example.quick_turn.roster() })
  saved = each(whole, whole.first_bytes(100), whole.replace("-300", "-301"), "", "null")
  way = each("visit", "link", "another tab")
  tab = if way == "another tab" { open_tab("/") } else { open_blank_tab() }
  tab.store(:local, "trip", saved)
  if way != "another tab" {
    tab.visit(if way == "link" { new_york_link } else { "/" })
  }

  // The message waits for someone who has looked away.
  wait(1m)
  expect tab.is_visible(unreadable) == (saved != whole)
  is_new_york = tab.texts(css(".route")) == ["London → New York → London"]
  expect is_new_york == (saved == whole or way == "link")

  tab.click("Home time: add nap")
  tab.reload()
  expect not tab.is_visible(unreadable)
}

test "a first visit says nothing of a saved trip" {
  expect not open_tab("/").is_visible(unreadable)
}

test "a saved sleep that runs over every duty is shown only where the crew is off" {
  sleep = Clip { kind: :sleep, span: Span { start: Int.min_value(), end: Int.max_value() } }
  tab = open_blank_tab()
  tab.store(:local, "trip", json.encode(Document {
    roster: Example.equal_layovers.roster(),
    adapt_clips: [sleep],
  }))

  tab.visit("/")
  expect clips(tab, "adapt", "sleep") == ["Sleep, Thu 15:15 – Fri 15:00"]
  expect clips(tab, "home", "sleep").size == 4
}

test "the keys skip, play and undo" {
  tab = open_tab("/")
  tab.press("j")
  expect local_clock(tab) == "Tokyo, Wed 3 Feb 13:30"
  tab.press("k")
  tab.press("p")
  expect tab.is_visible("Pause")
  tab.press_in(css("[data-strategy=home] .clip", showing: "Nap, Tue 04:00"), "delete")
  tab.press("ctrl+z")
  expect clips(tab, "home", "nap").size == 3
  tab.press("ctrl+shift+z")
  expect clips(tab, "home", "nap").size == 2
}

const new_york_link = link_to(Document { roster: Example.quick_turn.roster() })

test "looking at a link in a new tab doesn't cost me the trip that I typed in" {
  tab = open_tab("/")
  rename_first_stop(tab)
  open_tab(new_york_link).close()
  tab.reload()
  expect tab.texts(css(".route")) == seattle_route
}

fn ask_for_new_york(tab: BrowserTab, by_link: Bool) {
  if by_link { return tab.visit(new_york_link) }
  tab.click("Examples")
  tab.click("A night in New York")
}

test "whatever I've made stays saved until I agree to a link or an example in its place" {
  set_time_limit(120s)  // It loads the page many times.
  mine = open_tab("/")
  match each("flights", "home time", "adapting", "take-off") {
    "flights" => rename_first_stop(mine)
    "home time" => mine.click("Home time: add nap")
    "adapting" => mine.click("Adapting: add daylight")
    else => mine.click(css(".choice", showing: "20:00"))
  }

  (saved, route) = (mine.stored(:local, "trip"), mine.texts(css(".route")))
  (by_link, in_new_tab) = each((true, true), (true, false), (false, false))
  tab = if in_new_tab { open_blank_tab() } else { mine }
  for answer in ["escape", "reload", "keep"] {
    ask_for_new_york(tab, by_link)
    match answer {
      "reload" => {
        // A link stays in the address until it's answered.
        tab.reload()
        expect tab.is_visible("Keep my trip") == by_link
        tab.press("escape")
      }
      "escape" => tab.press("escape")
      else => tab.click("Keep my trip")
    }

    expect mine.stored(:local, "trip") == saved and saved is not none
  }

  tab.reload()
  expect tab.count(css("dialog")) == 0 and tab.texts(css(".route")) == route
  ask_for_new_york(tab, by_link)
  tab.click("Replace my trip")
  expect tab.texts(css(".route")) == ["London → New York → London"]
  tab.click("Undo")
  expect mine.stored(:local, "trip") == saved
}

test "a link opens with no question over an untouched example, or over its own trip" {
  tab = open_tab("/")
  tab.click("Examples")
  tab.click(each(Example.all).title)
  tab.visit(new_york_link)
  expect tab.count(css("dialog")) == 0 and tab.texts(css(".flight")).size == 2

  rename_first_stop(tab)
  tab.visit(copy_link(tab))
  expect tab.count(css("dialog")) == 0 and tab.texts(css(".route")) == ["London → Seattle → London"]
}

test "a link to the opening trip that was copied from an earlier version has the same peaks" {
  copied = "/#trip="
    + "eyJyb3N0ZXIiOnsiZmxpZ2h0cyI6W3siZnJvbSI6eyJuYW1lIjoiTG9uZG9uIiwib2Zmc2V0IjowLCJyaWRlIjo2"
    + "MH0sInRvIjp7Im5hbWUiOiJMb3MgQW5nZWxlcyIsIm9mZnNldCI6LTQ4MCwicmlkZSI6NjB9LCJkZXBhcnRzIjoz"
    + "MDAyNDYwMCwiYXJyaXZlcyI6MzAwMjUyNjB9LHsiZnJvbSI6eyJuYW1lIjoiTG9zIEFuZ2VsZXMiLCJvZmZzZXQi"
    + "Oi00ODAsInJpZGUiOjYwfSwidG8iOnsibmFtZSI6IlRva3lvIiwib2Zmc2V0Ijo1NDAsInJpZGUiOjYwfSwiZGVw"
    + "YXJ0cyI6MzAwMjY0MzAsImFycml2ZXMiOjMwMDI3MTIwfSx7ImZyb20iOnsibmFtZSI6IlRva3lvIiwib2Zmc2V0"
    + "Ijo1NDAsInJpZGUiOjYwfSwidG8iOnsibmFtZSI6IkxvbmRvbiIsIm9mZnNldCI6MCwicmlkZSI6NjB9LCJkZXBh"
    + "cnRzIjozMDAyODI5MCwiYXJyaXZlcyI6MzAwMjkxNDV9XX19"
  tab = open_tab(new_york_link)
  tab.visit(copied)
  expect tab.texts(css(".route")) == example_route
  expect tab.has_text(css(".verdict"), "peaks at 74 on home time and 67 when adapting")
}

test "a trip that an earlier version saved has the same clips and peaks" {
  saved = `{"roster":{"flights":[{"from":{"name":"London","offset":0,"ride":60},`
    + `"to":{"name":"New York","offset":-300,"ride":45},"departs":30024600,"arrives":30025080},`
    + `{"from":{"name":"New York","offset":-300,"ride":45},`
    + `"to":{"name":"London","offset":0,"ride":60},"departs":30026880,"arrives":30027300}]},`
    + `"home_clips":[{"kind":"nap","span":{"start":30025200,"end":30025290}}]}`
  tab = open_blank_tab()
  tab.store(:local, "trip", saved)
  tab.visit("/")
  expect tab.texts(css("[data-strategy=home] .clip .sr-only")) == ["Nap, Mon 15:00 – Mon 16:30"]
  expect clips(tab, "adapt", "sleep")[1] == "Sleep, Mon 23:00 – Tue 07:00"
  expect tab.texts(css(".tiredness .peak")) == ["80", "171", "32", "64"]
}
