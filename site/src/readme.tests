// Follows the example in README.md, so change the two together.
import test_tabs { css, open_tab }
import ./helpers { flight, has_peaks, route }

with test_tabs

test "the README's example gives the figures that it says" {
  tab = open_tab("/")
  expect route(tab) == ["London → Los Angeles → Tokyo → London"]
  expect tab.texts(css("article :is(h3, .times, dd)")) == [
    "18 h off in Los Angeles", "Mon 13:30 – Tue 07:30",
    "Feels like 21:23 – 15:31", "10 h", "7 h 51 min", "7",
    "Feels like 21:23 – 14:17", "11 h", "4 h 35 min", "8",
    "18 h off in Tokyo", "Wed 13:30 – Thu 07:30",
    "Feels like 03:58 – 22:02", "10 h", "1 h 25 min", "33",
    "Feels like 02:46 – 21:10", "11 h", "2 h 43 min", "24",
  ]
  expect tab.texts(css(".verdict")) == [
    "Adapting leaves the crew fresher. On duty after a layover, tiredness peaks at 74 on home time and 67 when adapting.",
  ]

  tab.click(flight(2))
  tab.click("An hour later")
  expect tab.texts(css("article:nth-child(2) :is(h3, dl > :last-child dd)"))
    == ["17 h off in Tokyo", "36", "36"]
  expect tab.has_text(css(".verdict"), "There's little between the two plans.")
    and has_peaks(tab, 77, 79)

  tab.click("Undo")
  expect has_peaks(tab, 74, 67)
}
