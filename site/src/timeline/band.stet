// Places things along the timeline.
import ../rules/clock { Instant }
import ../rules/span { Span }
import ../state/trip

// How far along the timeline a moment is, as a percentage.
pub fn percent(at: Instant) -> F64 {
  100.0 * F64(at - trip.window.start) / F64(trip.window.length())
}

// A box that's as wide as its span is long.
pub view Band(span: Span, children: view(), ...div) {
  <div
    style.position="absolute"
    style.left="{percent(span.start)}%"
    style.width="{percent(span.end) - percent(span.start)}%"
    ...
  >
    children()
  </div>
}

// One line of the timeline, with a label that stays in view.
pub view Row(label: Str, children: view(), ...div) {
  <div class="timeline-row">
    <div class="row-label">{label}</div>
    <div class="track" ...>children()</div>
  </div>
}
