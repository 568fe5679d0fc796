import ./fixtures { new_york_and_back, utc }

fn on_the_first(clock_time: Str) -> Text { on_roster(new_york_and_back(), utc(1, clock_time)) }

test on_the_first {
  "07:59" => "Off duty for another 1 h 1 min"
  "08:00" => "On the way to the airport"
  "09:00" => "On duty at the airport"
  "10:00" => "Flying to New York, 8 h to go"
  "18:00" => "On duty at the airport"
  "18:30" => "On the way from the airport"
  "19:15" => "Off duty for another 27 h 45 min"
}

expect on_roster(new_york_and_back(), utc(3, "08:30")) == "Off duty, with the flying done"
