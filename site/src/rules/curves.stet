// The shapes that are drawn from a forecast.
import ./clock { Instant }
import ./forecast { Effect, Forecast }
import ./span { Span }

const minutes_a_point = 10

// Tiredness as the points of an SVG line, in minutes from the start and points below `top`.
pub fn tiredness_line(forecast: Forecast, top: Int) -> Text {
  window = forecast.plan.window
  var points = List<Text>()
  for at in window.start..=window.end by minutes_a_point {
    points.push("{at - window.start},{top - forecast.tiredness_at(at)}")
  }

  points.join(" ")
}

// The worst moment of each duty, in order. Where two are too few minutes apart for both labels to
// fit, the lower is left out.
pub fn labeled_peaks(forecast: Forecast, has_room: fn(Int) -> Bool) -> List<Instant> {
  peaks = forecast.plan.duties.map(duty => forecast.worst_moment(duty.span))
  var labeled = List<Instant>()
  for at in peaks.sorted_by(at => -forecast.tiredness_at(at)) {
    if labeled.all(other => has_room((at - other).abs())) { labeled.push(at) }
  }

  labeled.sorted()
}

pub data Pull { effect: Effect, is_daylight: Bool, span: Span }

// The stretches in which light moves the clock, or would but for the daily limit. This looks at
// every fifth minute, since a clock that's at its limit can stop and start from minute to minute.
pub fn pulls(forecast: Forecast) -> List<Pull> {
  window = forecast.plan.window
  var found = List<Pull>()
  for at in window.start..window.end by 5 {
    effect = forecast.effect_at(at)
    if effect == :still { continue }
    is_daylight = forecast.light_at(at) == :daylight
    pull = Pull { effect, is_daylight, span: Span { start: at, end: at + 5 } }
    if found.last() is some(last) and last.runs_into(pull) {
      found[found.size - 1].span.end = pull.span.end
    } else {
      found.push(pull)
    }
  }

  found
}

fn Pull.runs_into(self, next: Pull) -> Bool {
  @span.end == next.span.start and @effect == next.effect and @is_daylight == next.is_daylight
}
