// How the places' names sit in the text round them.
import test_tabs { BrowserTab, css, open_tab }
import ./helpers { open_trip }
import ./rules/examples { Example }
import ./rules/roster { Flight, Place, Roster }

with test_tabs

// The opening trip, with other names for its four places.
fn open_named(names: [Str]) -> BrowserTab {
  tab = open_tab("/")
  tab.click("Edit flights")
  for i, field in ["Home: From", "Flight 1: To", "Flight 2: To", "Flight 3: To"] {
    tab.type(field, names[i])
  }

  tab.click("Save flights")
  tab
}

// A browser lays out what's between these two marks by itself.
fn isolated(name: Str) -> Text { "\u{2068}{name}\u{2069}" }

test "a route through two places in Arabic reads in the order that it's flown" {
  tab = open_named(["London", "دبي", "الدوحة", "London"])
  expect tab.texts(css(".route")) == ["London → {isolated("دبي")} → {isolated("الدوحة")} → London"]
}

test "wherever a right-to-left name is shown, it's kept apart from the text beside it" {
  names = ["תל אביב", "دبي", "الدوحة", "މާލެ"]
  tab = open_named(names)
  tab.type("Playhead", "1200")
  tips = [1, 2, 3].map(n => tab.attribute(css(":nth-child({n} of .flight)"), "data-tip") else "")
  shown = tab.screen() + tips.join(" ")
  for name in names {
    expect shown.contains(isolated(name)) and not shown.replace(isolated(name), "").contains(name)
  }

  tab.click("Edit flights")
  expect tab.value("Flight 1: To") == names[1]
}

test "a home with a long name doesn't push the page off a phone's screen" {
  tab = open_named(["W".repeat(30), "Los Angeles", "Tokyo", "London"])
  tab.resize(360, 740)
  expect not tab.overflows_horizontally(css("html"))
}

// The form takes 30 letters, and a link can have any number.
test "however long the names are, each stays inside the part of the page that shows it" {
  name = "W".repeat(each(30, 200))
  roster = Roster(Example.equal_layovers.roster().flights.map(flight => Flight {
    ..flight,
    from: Place { ..flight.from, name },
    to: Place { ..flight.to, name },
  }))

  tab = open_trip(roster)
  for width in [1400, 360] {
    tab.resize(width, 740)
    for part in ["html", ".dials", ".local", "article:first-child", ".homecoming"] {
      expect not tab.overflows_horizontally(css(part))
    }
  }
}
