// Proposes when to seek daylight and when to hide from it. Each piece of advice changes what the
// body clock does next, so this runs a clock of its own as it goes.
import ./body_clock { BodyClock }
import ./clock { MinuteOfDay, hour }
import ./plan { Clip, Kind, Plan }
import ./roster { Roster }
import ./span { Span }
import ./strategy { Strategy }
import ./surroundings { Minute }

const slot = 15          // The advice is thought over this often.
const close_enough = 30  // A clock that's this near its goal is left alone.
const shortest_advice = 30
const most_daylight = 4 * hour  // This is for each waking day.

// `sleep_plan` has the sleep that the light has to fit round.
pub fn lights(roster: Roster, strategy: Strategy, sleep_plan: Plan) -> List<Clip> {
  var body = BodyClock(sleep_plan.window.start, roster.home().offset)
  var clips = List<Clip>(), outdoors_today = 0
  for minutes in surroundings.by_minute(roster, sleep_plan).chunks(slot) {
    now = body.now()
    to_go = clock.shorter_way(strategy.offset_at(roster, now) - body.offset_at(now))
    if minutes[0].activity != :awake { outdoors_today = 0 }

    var advice = advise(minutes[0], body.time_at(now), to_go)
    if advice == :daylight { outdoors_today += slot }
    if advice == :daylight and outdoors_today > most_daylight { advice = none }
    if advice is some(kind) {
      extend(edit clips, kind, Span { start: now, end: now + slot })
    }

    for minute in minutes { body.spend_minute(light_with(minute, advice)) }
  }

  clips.filter(clip => (clip.span.overlap(sleep_plan.window)?.length() else 0) >= shortest_advice)
}

// `to_go` is how far the clock is from its goal, where earlier is positive.
fn advise(minute: Minute, body_time: MinuteOfDay, to_go: Int) -> Kind? {
  pull = body_clock.pull(:indoor, body_time)
  if minute.activity != :awake or not minute.is_sun_up or pull.abs() < 2 { return none }
  if to_go.abs() <= close_enough {
    return if minute.is_outdoors { :glasses } else { none }
  }

  if (pull > 0) == (to_go > 0) { :daylight } else { :glasses }
}

fn light_with(minute: Minute, advice: Kind?) -> body_clock.Light {
  var advised = minute
  if advice is some(kind) and minute.activity == :awake { advised.follow(kind) }
  advised.light()
}

fn extend(edit clips: List<Clip>, kind: Kind, time: Span) {
  if clips.last() is some(last) and last.kind == kind and last.span.end == time.start {
    clips[clips.size - 1].span.end = time.end
  } else {
    clips.push(Clip { kind, span: time })
  }
}
