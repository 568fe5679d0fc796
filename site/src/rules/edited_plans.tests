// Draws trips, clips and changes in the form, and looks at where the clips end up. Every place has
// a name of its own, which is how these tests tell the stops apart.
import time { Date, TimeOfDay }
import ./clock { Instant, WallTime }
import ./fixtures { FlightMinutes, GroundMinutes, Hop, Zone, roster_from, scattered_clips }
import ./plan { Kind }
import ./roster { Direction, Flight, RideMinutes }
import ./span
import ./timetable { ChangeEntry, LocalEntry, Timetable }

type Shift = Int where -3000 <= it <= 3000

// The u8 picks a flight.
type Change =
  | move_all_from(u8, Shift)
  | move_all_up_to(u8, Shift)
  | leave(u8, Shift)
  | land(u8, Shift)
  | ride(u8, RideMinutes)
  | zone(u8, Zone)
  | home(Zone, RideMinutes)
  | clocks(u8, Direction?)
  | remove(u8)
  | add(GroundMinutes, FlightMinutes)

data Trial { home: Zone, first: Hop, others: List<Hop>, seed: u32, changes: List<Change> }

fn Trial.before(self) -> Document {
  roster = roster_from(@home, @first, @others)
  clips = scattered_clips(roster.window(), @seed, 40)
  Document { roster, home_clips: clips[..20], adapt_clips: clips[20..] }
}

fn Trial.after(self) -> Document {
  filled_in(@before(), @changes, "New").applied_to(@before()).document
}

// A change that the form would refuse is left out.
fn filled_in(before: Document, changes: [Change], new_name: Str) -> Timetable {
  var form = Timetable.of(before.roster)
  for number, change in changes {
    next = changed(form, change, "{new_name} {number}")
    _ = next.roster() catch _ { continue }
    form = next
  }

  form
}

fn changed(take form: Timetable, change: Change, new_name: Str) -> Timetable {
  flights = form.roster().flights
  var times = flights.map(flight => (flight.departs, flight.arrives))
  count = flights.size
  match change {
    :move_all_from(pick, minutes) => for i in Int(pick) % count..count {
      times[i] = (times[i].0 + minutes, times[i].1 + minutes)
    }
    :move_all_up_to(pick, minutes) => for i in 0..=Int(pick) % count {
      times[i] = (times[i].0 + minutes, times[i].1 + minutes)
    }
    :leave(pick, minutes) => times[Int(pick) % count].0 += minutes / 4
    :land(pick, minutes) => times[Int(pick) % count].1 += minutes / 4
    :ride(pick, minutes) => form.legs[Int(pick) % count].to.ride = minutes
    :zone(pick, zone) => form.legs[Int(pick) % count].to.offset = zone * 15
    :home(zone, minutes) => (form.home.offset, form.home.ride) = (zone * 15, minutes)
    :clocks(pick, direction) => form.legs[Int(pick) % count].to.clock_change =
      direction.map(it => ChangeEntry { direction: it, when: form.legs[0].lands })
    :remove(pick) => {
      form.remove_leg(Int(pick) % count)
      _ = times.remove(Int(pick) % count)
    }
    :add(wait, length) => {
      form.add_leg()
      form.legs[count].to.name = new_name
      departs = flights[count - 1].arrives + wait
      times.push((departs, departs + length))
    }
  }

  for i, (departs, arrives) in times {
    (from, offset) = (form.origin(i), form.legs[i].to.offset)
    gained = from.clock_change?.direction.minutes else 0
    form.legs[i].leaves = typed(clock.wall_time(departs + gained, from.offset))
    form.legs[i].lands = typed(clock.wall_time(arrives, offset))

    // Any change of clocks comes just after the landing, so that it lets the flights move freely.
    if edit form.legs[i].to.clock_change is some(entry) {
      entry.when = typed(clock.wall_time(arrives + 1, offset))
    }
  }

  form
}

fn typed(wall: WallTime) -> LocalEntry {
  LocalEntry {
    date: Date.from_day_number(wall.date),
    time: TimeOfDay.of(wall.minute / 60, wall.minute % 60, 0),
  }
}

// The clips that the page shows at a place.
fn shown_at(document: Document, strategy: Strategy, name: Str) -> List<Clip> {
  clips = document.edits(strategy) else panic("an edited plan went back to the suggestion")
  Plan(document.roster, clips).clips
    .filter(clip => document.roster.place_at(clip.span.start).name == name)
    .sorted_by(clip => (clip.span.start, Int(clip.kind)))
}

fn names(roster: Roster) -> List<Text> {
  [roster.home().name] + roster.flights.map(flight => flight.to.name)
}

// The landing at a place, or at home the first take-off.
fn goes_by(roster: Roster, name: Str) -> Instant? {
  if name == "Home" { return roster.first().departs }
  roster.flights.first_where(flight => flight.to.name == name)?.arrives
}

fn days_moved(before: Roster, after: Roster, name: Str) -> Int? {
  minutes = (try goes_by(after, name)) - (try goes_by(before, name))
  var days = 0
  while days * 1440 - 720 > minutes { days -= 1 }
  while days * 1440 + 720 <= minutes { days += 1 }
  days
}

// The sleep that's suggested for any minutes at home that the old timeline didn't go back to.
fn gained_at(before: Roster, after: Roster, strategy: Strategy, name: Str) -> List<Clip> {
  days = days_moved(before, after, name) else return []
  if name != "Home" { return [] }
  new_times = span.runs(
    after.window(),
    at => at < after.first().departs and at - days * 1440 < before.window().start,
  )

  if new_times.is_empty() { return [] }
  advice.suggest(after, strategy).clips
    .filter(clip => clip.kind is :sleep | :nap)
    .flat_map(clip => span
      .runs(clip.span, at => new_times.any(it => it.has(at)))
      .map(part => Clip { kind: clip.kind, span: part }))
}

// The README's rule, a minute at a time.
fn expected_at(before: Document, roster: Roster, strategy: Strategy, name: Str) -> List<Clip> {
  days = days_moved(before.roster, roster, name) else return []
  (window, duties) = (roster.window(), roster.duties())
  var clips = gained_at(before.roster, roster, strategy, name)
  for clip in shown_at(before, strategy, name) {
    taken =
      duties.map(duty => if clip.kind.lane == :rest { duty.door_to_door() } else { duty.span })
    left = span.runs(
      clip.span.shifted(days * 1440),
      at => roster.place_at(at).name == name and window.has(at) and not taken.any(it => it.has(at)),
    )
    for part in left {
      if part.length() >= 15 { clips.push(Clip { kind: clip.kind, span: part }) }
    }
  }

  clips.sorted_by(clip => (clip.span.start, Int(clip.kind)))
}

test "each stop's clips move by whole days and are cut to fit, and a new start is slept as suggested" (
  trial: Trial,
) {
  (before, after) = (trial.before(), trial.after())
  for strategy in Strategy.all {
    for name in names(after.roster) {
      expect shown_at(after, strategy, name) == expected_at(before, after.roster, strategy, name)
    }
  }
}

test "a layover with the same arrival, departure and ride keeps its clips" (trial: Trial) {
  (before, after) = (trial.before(), trial.after())
  for layover in layovers(after.roster) {
    if not layovers(before.roster).has(layover) { continue }
    for strategy in Strategy.all {
      expect shown_at(after, strategy, layover.name) == shown_at(before, strategy, layover.name)
    }
  }
}

// What another tab saves while the form is open.
fn Trial.changed_meanwhile(self, changes: [Change]) -> Document {
  filled_in(@before(), changes, "Other").applied_to(@before()).document
}

test "if another tab has left the places as they were, its clips go as for any change of times" (
  trial: Trial,
  meanwhile: List<Change>,
) {
  saved = trial.changed_meanwhile(meanwhile.filter(it => it is not :add(_, _) | :remove(_)))
  after = filled_in(trial.before(), trial.changes, "New").applied_to(saved).document
  for strategy in Strategy.all {
    for name in names(after.roster) {
      expect shown_at(after, strategy, name) == expected_at(saved, after.roster, strategy, name)
    }
  }
}

fn count_at(document: Document, name: Str) -> Int {
  Strategy.all.sum(strategy => shown_at(document, strategy, name).size)
}

test "whatever another tab has done, the form knows if it drops clips, unless only times change" (
  trial: Trial,
  meanwhile: List<Change>,
) {
  (saved, form) =
    (trial.changed_meanwhile(meanwhile), filled_in(trial.before(), trial.changes, "New"))
  outcome = form.applied_to(saved)
  after = outcome.document
  (places, new_places) = (names(saved.roster), names(after.roster))
  gained = Strategy.all.sum(it => gained_at(saved.roster, after.roster, it, "Home").size)
  has_lost =
    new_places.sum(it => count_at(after, it)) - gained < places.sum(it => count_at(saved, it))
  is_only_times = places == names(form.opened_on) and places.all(it => new_places.has(it))
  expect outcome.drops_clips == (has_lost and not is_only_times)
  expect (warning(saved, form.change_from(saved.roster)) is not none) == outcome.drops_clips
  expect outcome.adds_sleep == (gained > 0)
}

data Stay { name: Text, arrives: Instant, departs: Instant, ride: Int }

fn layovers(roster: Roster) -> List<Stay> {
  List.filled_by(roster.flights.size - 1, i => {
    (inbound, outbound) = (roster.flights[i], roster.flights[i + 1])
    Stay {
      name: inbound.to.name,
      arrives: inbound.arrives,
      departs: outbound.departs,
      ride: inbound.to.ride,
    }
  })
}

test "no place gains a minute of any kind of clip, but for the sleep at a new start" (
  trial: Trial,
) {
  (before, after) = (trial.before(), trial.after())
  for strategy in Strategy.all {
    for name in names(after.roster) {
      gained = gained_at(before.roster, after.roster, strategy, name)
      for kind in Kind.all {
        expect minutes_in(kind, shown_at(after, strategy, name))
          <= minutes_in(kind, shown_at(before, strategy, name) + gained)
      }
    }
  }
}

fn minutes_in(kind: Kind, clips: [Clip]) -> Int {
  clips.filter(clip => clip.kind == kind).sum(clip => clip.span.length())
}
