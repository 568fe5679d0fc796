import ./fixtures { between, new_york_and_back, utc }

// The crew is at the hotel from 19:15 on the 1st until 22:15 on the 2nd.
fn plan_with(kind: Kind, start: Instant, end: Instant) -> Plan {
  Plan(new_york_and_back(), [Clip { kind, span: between(start, end) }])
}

fn one_night() -> Plan { plan_with(:sleep, utc(1, "23:00"), utc(2, "07:00")) }

test "sleep is cut back to the hotel's door, and glasses to the end of the duty" {
  expect plan_with(:sleep, utc(1, "17:00"), utc(1, "23:00")).sleeps()
    == [between(utc(1, "19:15"), utc(1, "23:00"))]
  expect plan_with(:glasses, utc(1, "17:00"), utc(1, "23:00")).clips[0].span.start
    == utc(1, "18:30")
  expect plan_with(:nap, utc(1, "12:00"), utc(1, "19:29")).clips.is_empty()
}

test "a trim stops at a ride, at a neighbor, and at the shortest clip" {
  var plan = one_night()
  expect plan.add(Clip { kind: :nap, span: between(utc(2, "12:00"), utc(2, "13:00")) })
  plan.trim(0, :start, utc(1, "01:00"))
  plan.trim(0, :end, utc(2, "18:00"))
  expect plan.clips[0].span == between(utc(1, "19:15"), utc(2, "12:00"))
  plan.trim(1, :end, utc(1, "00:00"))
  expect plan.clips[1].span == between(utc(2, "12:00"), utc(2, "12:15"))
}

test "a move stops at a ride, and then jumps the duty once the far side is nearer" {
  var plan = one_night()
  plan.move(0, utc(2, "20:00"))
  expect plan.sleeps() == [between(utc(2, "14:15"), utc(2, "22:15"))]
  plan.move(0, utc(3, "02:00"))
  expect plan.sleeps() == [between(utc(3, "08:30"), utc(3, "16:30"))]
}

test "a clip that's added during a duty goes to the nearer side of it" {
  var plan = Plan(new_york_and_back(), [])
  expect plan.add_near(:nap, utc(1, "10:00")) and plan.add_near(:nap, utc(1, "17:00"))
  expect plan.sleeps()
    == [between(utc(1, "06:30"), utc(1, "08:00")), between(utc(1, "19:15"), utc(1, "20:45"))]
}

type Minute = Int where -500 <= it <= 6000
type Step = add(Kind, Minute) | move(u8, Minute) | trim(u8, Edge, Minute) | remove(u8)

test "whatever is done to a plan, its clips make the same plan again" (steps: [Step]) {
  var plan = one_night()
  start = plan.window.start
  for step in steps {
    count = plan.clips.size
    match step {
      :add(kind, at) => _ = plan.add_near(kind, start + at)
      _ if count == 0 => {}
      :move(i, at) => plan.move(Int(i) % count, start + at)
      :trim(i, edge, at) => plan.trim(Int(i) % count, edge, start + at)
      :remove(i) => plan.remove(Int(i) % count)
    }
  }

  expect Plan(new_york_and_back(), plan.clips).clips == plan.clips
}
