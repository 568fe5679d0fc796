// A plan's tiredness along the timeline, with the peak of each duty. The other plan's is dashed.
import ../rules/curves
import ../rules/strategy { Strategy }
import ../rules/tiredness { full_scale }
import ../state/trip
import ../state/zoom
import ./band { percent }

// Both plans are drawn to the same scale.
live top = max(full_scale, max(highest(:home), highest(:adapt)))
live home_line = curves.tiredness_line(trip.forecast(:home), @top)
live adapt_line = curves.tiredness_line(trip.forecast(:adapt), @top)

fn highest(strategy: Strategy) -> Int { trip.forecast(strategy).highest_tiredness() }

fn line(strategy: Strategy) -> Text {
  if strategy == :home { @home_line } else { @adapt_line }
}

pub view TirednessCurve(strategy: Strategy) {
  live forecast = trip.forecast(strategy)
  live width = trip.window.length()

  // The room that the widest label needs, with its padding.
  live label_pixels = F64(12 + 7 * "{highest(strategy)}".size)

  <svg viewBox="0 0 {@width} {@top}" preserveAspectRatio="none" aria-hidden="true">
    <polygon class="area" points="0,{@top} {line(strategy)} {@width},{@top}"/>
    <polyline class="other" points={line(strategy.other())}/>
    <polyline class="line" points={line(strategy)}/>
  </svg>
  for worst in curves.labeled_peaks(@forecast, minutes => zoom.pixels(minutes) >= @label_pixels) {
    peak = @forecast.tiredness_at(worst)
    <span class="peak" style.left="{percent(worst)}%" style.bottom="{100 * peak / @top}%">
      "{peak}"
    </span>
  }
}
