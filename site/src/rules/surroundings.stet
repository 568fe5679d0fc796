// What a roster and a plan come to, minute by minute: what the traveler is doing, and in what
// light.
import ./body_clock { Light }
import ./clock { Instant, MinuteOfDay, hour }
import ./plan { Plan }
import ./roster { Roster }
import ./span { Span }
import ./tiredness { Activity }

// The model has no seasons or latitudes.
pub const sunrise = 7 * hour
pub const sunset = 19 * hour

pub fn is_sun_up(local_time: MinuteOfDay) -> Bool { sunrise <= local_time < sunset }

pub fn daytimes(roster: Roster, during: Span) -> List<Span> {
  span.runs(during, at => is_sun_up(roster.local_time(at).minute))
}

pub data Minute {
  activity: Activity = :awake,
  is_sun_up: Bool,
  is_outdoors: Bool = false,
  wears_glasses: Bool = false,
}

pub fn Minute.light(self) -> Light {
  claim if @activity == :asleep or @wears_glasses { result == :dark }
  claim if result == :daylight { @is_sun_up and @is_outdoors }

  if @activity == :asleep or @wears_glasses { return :dark }
  if @is_outdoors and @is_sun_up { :daylight } else { :indoor }
}

// An entry for each minute of the plan's window, including the one at its very end.
pub fn by_minute(roster: Roster, plan: Plan) -> List<Minute> {
  start = plan.window.start
  var minutes = List.filled_by(plan.window.length() + 1, i => Minute {
    is_sun_up: is_sun_up(roster.local_time(start + i).minute),
  })

  for duty in plan.duties {
    paint(edit minutes, start, duty.span, it => it.activity = :on_duty)
    paint(edit minutes, start, duty.ride_there(), it => it.is_outdoors = true)
    paint(edit minutes, start, duty.ride_back(), it => it.is_outdoors = true)
  }

  for clip in plan.clips {
    paint(edit minutes, start, clip.span, it => it.follow(clip.kind))
  }

  minutes
}

pub fn Minute.follow(edit self, kind: plan.Kind) {
  match kind {
    :sleep | :nap => @activity = :asleep
    :daylight => @is_outdoors = true
    :glasses => @wears_glasses = true
  }
}

fn paint(edit minutes: List<Minute>, first: Instant, during: Span, change: fn(edit Minute)) {
  for at in during.start..during.end { change(edit minutes[at - first]) }
}
