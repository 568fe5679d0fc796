import test_tabs { css, open_tab }

with test_tabs

test "the roster shows each flight's true length, and the time off between them" {
  tab = open_tab("/")
  expect tab.texts(css(".flight strong")) == ["Los Angeles", "Tokyo", "London"]
  expect tab.texts(css(".flight small")) == ["11 h", "11 h 30 min · date line", "14 h 15 min"]
  expect tab.texts(css(".layover strong")) == ["18 h off", "18 h off"]
  expect tab.texts(css(".layover small")) == ["Los Angeles, UTC−8", "Tokyo, UTC+9"]
}

test "the dates follow the crew's watches, and go back on the way home from Tokyo" {
  tab = open_tab("/")
  expect tab.texts(css(".date")) == [
    "Sun 31 Jan", "Mon 1 Feb", "Mon 1 Feb", "Tue 2 Feb", "Wed 3 Feb", "Thu 4 Feb", "Wed 3 Feb",
    "Thu 4 Feb", "Fri 5 Feb",
  ]
}
