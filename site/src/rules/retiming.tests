import ./fixtures { Hop, Zone, roster_from }

test "every choice has the same hours off, on the same date" (
  home: Zone,
  first: Hop,
  others: [Hop],
) {
  trip = roster_from(home, first, others)
  expect choices(trip).size == 12 and choices(trip).has(trip)
  for choice in choices(trip) {
    expect choice.first().leaves().date == trip.first().leaves().date
    expect choice.layovers().map(it => it.span.length())
      == trip.layovers().map(it => it.span.length())
  }
}
