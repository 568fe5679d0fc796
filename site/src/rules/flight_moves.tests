import time { Date, TimeOfDay }
import ./advice
import ./fixtures {
  between, hard_roster, london, new_york, new_york_and_back, new_york_and_back_with,
  scattered_clips, two_weeks_in_new_york, utc, with_hard_breaks,
}
import ./plan { Clip }
import ./roster { ClockChange }
import ./span
import ./timetable { LocalEntry, Timetable }

fn obstacle(roster: Roster, index: Size, nudge: Nudge) -> Obstacle? {
  _ = move(Document { roster }, index, nudge) catch it { return it }
  none
}

// Two flights of two hours, with this long on the ground between them.
fn turnaround(departs: Int, minutes: Int) -> Roster {
  back = departs + 120 + minutes
  Roster([
    Flight { from: london, to: new_york, departs, arrives: departs + 120 },
    Flight { from: new_york, to: london, departs: back, arrives: back + 120 },
  ])
}

test "a flight may touch the one before or after it, but not overlap it" {
  (roomy, tight) = (turnaround(utc(1, "10:00"), 15), turnaround(utc(1, "10:00"), 14))
  expect obstacle(roomy, 0, :quarter_later) is none and obstacle(roomy, 1, :quarter_earlier) is none
  expect obstacle(tight, 0, :quarter_later) == :later_flight
  expect obstacle(tight, 1, :quarter_earlier) == :earlier_flight
}

test "a flight may come within a minute of a change of clocks, but not reach it" {
  spare = each(0, 1)
  early = new_york_and_back_with(ClockChange { at: utc(1, "19:00") + spare, direction: :back })
  late = new_york_and_back_with(ClockChange { at: utc(2, "23:00") - spare, direction: :forward })
  if spare == 0 {
    expect obstacle(early, 0, :hour_later) == :later_change(early.first().to)
    expect obstacle(late, 1, :hour_earlier) == :earlier_change(late.first().to)
  } else {
    expect obstacle(early, 0, :hour_later) is none and obstacle(late, 1, :hour_earlier) is none
  }
}

test "a trip can't be stretched past 14 days, or out of the years that a flight can be in" {
  expect obstacle(two_weeks_in_new_york(), 0, :quarter_earlier) == :too_many_days
  expect obstacle(two_weeks_in_new_york(), 1, :quarter_later) == :too_many_days
  expect obstacle(turnaround(earliest_instant + 15, 600), 0, :quarter_earlier) is none
  expect obstacle(turnaround(earliest_instant + 14, 600), 0, :quarter_earlier) == :out_of_range
  expect obstacle(turnaround(latest_instant - 839 - 15, 600), 1, :quarter_later) == :out_of_range
}

test "a clip that the ride comes over is cut, and isn't mended by moving back" {
  nap = Clip { kind: :nap, span: between(utc(1, "19:30"), utc(1, "21:30")) }
  later = move(Document { roster: new_york_and_back(), home_clips: [nap] }, 0, :hour_later).document
  cut: List<Clip> = [Clip { kind: :nap, span: between(utc(1, "20:15"), utc(1, "21:30")) }]
  expect move(later, 0, :hour_earlier).document
    == Document { roster: new_york_and_back(), home_clips: cut }
}

fn retyped(entry: LocalEntry, minutes: Int) -> LocalEntry {
  (some(date), some(reading)) = (entry.date, entry.time) else panic("a field is blank")
  total = date.day_number() * 1440 + reading.hour * 60 + reading.minute + minutes
  LocalEntry {
    date: Date.from_day_number(total / 1440),
    time: TimeOfDay.of(total % 1440 / 60, total % 60, 0),
  }
}

// What retyping the flight's two times gives, unless the form refuses them.
fn by_the_form(document: Document, index: Size, minutes: Int) -> Outcome? {
  var form = Timetable.of(document.roster)
  form.legs[index].leaves = retyped(form.legs[index].leaves, minutes)
  form.legs[index].lands = retyped(form.legs[index].lands, minutes)
  form.applied_to(document) catch _ { return none }
}

fn hard_document(seed: u32) -> Document {
  roster = with_hard_breaks(hard_roster(seed), seed)
  Document { roster, adapt_clips: scattered_clips(roster.window(), seed, 40) }
}

test "a move does just what retyping the two times does, and is refused when that is" (seed: u32) {
  before = hard_document(seed)
  for index in 0..before.roster.flights.size {
    for nudge in Nudge.all {
      after = some(move(before, index, nudge)) catch _ { none }
      expect after == by_the_form(before, index, nudge.minutes)
    }
  }
}

// What's left of some clips if they stay where they are, worked out a minute at a time.
fn left_in_place(clips: [Clip], roster: Roster) -> List<Clip> {
  (window, duties) = (roster.window(), roster.duties())
  clips.flat_map(clip => {
    taken = duties.map(it => if clip.kind.lane == :rest { it.door_to_door() } else { it.span })
    span
      .runs(clip.span, at => window.has(at) and not taken.any(it => it.has(at)))
      .filter(part => part.length() >= 15)
      .map(part => Clip { kind: clip.kind, span: part })
  })
}

// The adapting plan's suggested sleep and naps, as far as they're before this moment.
fn suggested_before(moment: Int, roster: Roster) -> List<Clip> {
  if moment <= roster.window().start { return [] }
  advice.suggest(roster, :adapt).clips
    .filter(clip => clip.kind.lane == :rest and clip.span.start < moment)
    .map(clip => Clip { ..clip, span: between(clip.span.start, min(clip.span.end, moment)) })
}

test "however the flights are moved, edited clips lose only what no longer fits, and a new day is slept" (
  seed: u32,
  moves: List<(u8, Nudge)>,
) {
  var document = hard_document(seed)
  for (pick, nudge) in moves {
    shown = Plan(document.roster, document.adapt_clips else panic("it should be edited"))
    outcome = move(document, Int(pick) % document.roster.flights.size, nudge) catch _ { continue }
    document = outcome.document
    left = left_in_place(shown.clips, document.roster)
    added = suggested_before(shown.window.start, document.roster)
    expect document.edits(:adapt) == left + added
    expect outcome.cuts_clips == (left != shown.clips)
      and outcome.adds_sleep == not added.is_empty()
    expect document.edits(:home) is none
  }
}
