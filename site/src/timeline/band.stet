// Places things along the timeline.
import page
import ../rules/clock { Instant }
import ../rules/span { Span }
import ../state/playhead
import ../state/trip

// How far along the timeline a moment is, as a percentage.
pub fn percent(at: Instant) -> F64 { percent_of(trip.window, at) }

fn percent_of(whole: Span, at: Instant) -> F64 {
  100.0 * F64(at - whole.start) / F64(whole.length())
}

// All the tracks line up, so any of them gives the scale.
pub fn moment_under(pointer: PointerEvent) -> Instant {
  track = page.rect("#timeline .track") else panic("the timeline isn't drawn")
  length = trip.window.length()
  minutes = (pointer.client_x - track.x) / track.width * F64(length)
  trip.window.start + minutes.round().to_int_clamped(0, length)
}

// A box that's as wide as its span is long. Its parent stands for `within`, or else the whole trip.
pub view Band(span: Span, within: Span? = none, children: view(), ...div) {
  live whole = within else trip.window

  <div
    style.position="absolute"
    style.left="{percent_of(@whole, span.start)}%"
    style.width="{percent_of(@whole, span.end) - percent_of(@whole, span.start)}%"
    ...
  >
    children()
  </div>
}

// One line of the timeline, with a label that stays in view. Pressing it moves the playhead. A
// finger may be about to scroll, so it only counts once it's lifted.
pub view Row(label: Str, children: view(), ...div) {
  var is_scrubbing = false

  fn scrub(event: PointerEvent) { playhead.go_to(clock.round_to(moment_under(event), 5)) }

  <div class="timeline-row">
    <div class="row-label">{label}</div>
    <div
      class="track"
      on.pointerdown={
        @is_scrubbing = event.button == 0
        if @is_scrubbing and not event.touch { scrub(event) }
      }
      on.pointermove={if @is_scrubbing and not event.touch { scrub(event) }}
      on.pointerup={if replace(edit @is_scrubbing, false) { scrub(event) }}
      on.pointercancel={@is_scrubbing = false}
      ...
    >
      children()
    </div>
  </div>
}
