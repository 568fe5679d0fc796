// What a roster and a plan come to, minute by minute: what the traveler is doing, and in what
// light.
import ./body_clock { Light }
import ./clock { Instant, MinuteOfDay, hour }
import ./on_board { Break }
import ./plan { Clip, Kind, Plan }
import ./roster { Duty, Flight, Roster }
import ./span { Span }
import ./tiredness { Activity }

// The model has no seasons or latitudes.
pub const sunrise = 7 * hour
pub const sunset = 19 * hour

pub fn is_sun_up(local_time: MinuteOfDay) -> Bool {
  claim result == (7 * 60 <= local_time < 19 * 60)

  sunrise <= local_time < sunset
}

pub fn daytimes(roster: Roster, during: Span) -> List<Span> {
  span.runs(during, at => is_sun_up(roster.local_time(at).minute))
}

pub data Minute {
  activity: Activity = :awake,
  is_sun_up: Bool,
  is_outdoors: Bool = false,
  wears_glasses: Bool = false,
}

pub fn Minute.light(self) -> Light {
  claim if @activity is :asleep | :on_break(_) or @wears_glasses { result == :dark }
  claim if result == :daylight { @is_sun_up and @is_outdoors }
  claim if @activity is :awake | :on_duty and not @wears_glasses {
    result == (if @is_sun_up and @is_outdoors { :daylight } else { :indoor })
  }

  if @activity.is_resting() or @wears_glasses { return :dark }
  if @is_outdoors and @is_sun_up { :daylight } else { :indoor }
}

// What the traveler is doing at a moment.
pub spec fn activity_at(roster: Roster, duties: [Duty], clips: [Clip], at: Instant) -> Activity {
  if has_clip(clips, :sleep, at) or has_clip(clips, :nap, at) { return :asleep }
  if any duty in duties { duty.span.start <= at < duty.span.end } {
    at_work(roster, at)
  } else {
    :awake
  }
}

// What the traveler is doing at a moment of a duty.
fn at_work(roster: Roster, at: Instant) -> Activity {
  claim (result == :on_duty) == (roster.berth_at(at) is none)
  claim if roster.berth_at(at) is some(berth) { result == :on_break(berth) }

  if roster.berth_at(at) is some(berth) { :on_break(berth) } else { :on_duty }
}

// The light that reaches the traveler's eyes at a moment.
pub spec fn light_at(roster: Roster, plan: Plan, at: Instant) -> Light {
  activity = activity_at(roster, plan.duties, plan.clips, at)
  if activity is :asleep | :on_break(_) or has_clip(plan.clips, :glasses, at) { return :dark }

  if is_day(roster, at) and is_outside(plan.duties, plan.clips, at) { :daylight } else { :indoor }
}

// The harm would be a break that's drawn and does nothing. Whatever the plan, each minute of each
// break is spent resting in its berth, in the dark.
pub proof fn rests_on_board(roster: Roster, plan: Plan, flight: Flight, taken: Break, at: Instant) {
  require plan.duties == roster.duties() and roster.flights.has(flight) and flight.breaks.has(taken)
  require flight.departs + taken.start <= at < flight.departs + taken.start + taken.length
  claim activity_at(roster, plan.duties, plan.clips, at) == :on_break(taken.berth)
  claim light_at(roster, plan, at) == :dark

  prove any duty in plan.duties { duty.span.has(at) }
  prove every clip in plan.clips { not clip.span.has(at) }
}

spec fn has_clip(clips: [Clip], kind: Kind, at: Instant) -> Bool {
  any clip in clips { clip.kind == kind and clip.span.start <= at < clip.span.end }
}

spec fn is_day(roster: Roster, at: Instant) -> Bool {
  7 * 60 <= (at + roster.place_at(at).offset_at(at)).floor_mod(1440) < 19 * 60
}

spec fn is_outside(duties: [Duty], clips: [Clip], at: Instant) -> Bool {
  has_clip(clips, :daylight, at) or any duty in duties {
    duty.span.start - duty.from.ride <= at < duty.span.start
      or duty.span.end <= at < duty.span.end + duty.to.ride
  }
}

spec fn is_minute(
  minute: Minute,
  roster: Roster,
  duties: [Duty],
  clips: [Clip],
  at: Instant,
) -> Bool {
  minute.activity == activity_at(roster, duties, clips, at)
    and minute.is_sun_up == is_day(roster, at)
    and minute.is_outdoors == is_outside(duties, clips, at)
    and minute.wears_glasses == has_clip(clips, :glasses, at)
}

// An entry for each minute of the plan's window, including the one at its very end.
pub fn by_minute(roster: Roster, plan: Plan) -> List<Minute> {
  claim result.size == plan.window.end - plan.window.start + 1
  claim every i, minute in result {
    is_minute(minute, roster, plan.duties, plan.clips, plan.window.start + i)
  }

  start = plan.window.start
  var minutes = List.filled_by(plan.window.length() + 1, i => Minute {
    is_sun_up: is_sun_up(roster.local_time(start + i).minute),
  })

  for done, duty in plan.duties {
    invariant minutes.size == plan.window.end - start + 1
    invariant every i, minute in minutes {
      is_minute(minute, roster, plan.duties[..done], [], start + i)
    }

    paint_duty(edit minutes, start, duty.span, roster)
    paint(edit minutes, start, duty.ride_there(), it => it.is_outdoors = true)
    paint(edit minutes, start, duty.ride_back(), it => it.is_outdoors = true)
  }

  for done, clip in plan.clips {
    invariant minutes.size == plan.window.end - start + 1
    invariant every i, minute in minutes {
      is_minute(minute, roster, plan.duties, plan.clips[..done], start + i)
    }

    paint(edit minutes, start, clip.span, it => it.follow(clip.kind))
  }

  minutes
}

pub fn Minute.follow(edit self, kind: Kind) {
  match kind {
    :sleep | :nap => @activity = :asleep
    :daylight => @is_outdoors = true
    :glasses => @wears_glasses = true
  }
}

fn paint(edit minutes: List<Minute>, first: Instant, during: Span, change: fn(edit Minute)) {
  for at in during.start..during.end { change(edit minutes[at - first]) }
}

fn paint_duty(edit minutes: List<Minute>, first: Instant, during: Span, roster: Roster) {
  for at in during.start..during.end { minutes[at - first].activity = at_work(roster, at) }
}
