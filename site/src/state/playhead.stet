// The moment that the dials show.
import ../rules/clock { Instant, hour }
import ./flight_changes
import ./trip

const minutes_a_second = 4.0 * F64(hour)

var chosen: Instant? = none
pub var is_playing = false

live duties = trip.roster.duties()

// Until it's moved, it rests at the start of the last duty, where the two plans have had their say.
pub live at =
  (@chosen else @duties[@duties.size - 1].span.start).clamp(trip.window.start, trip.window.end)

// The starts and ends of the duties, and of the trip.
live landmarks = [trip.window.start]
  + @duties.flat_map(duty => [duty.span.start, duty.span.end])
  + [trip.window.end]

pub fn go_to(moment: Instant) {
  @is_playing = false
  @chosen = moment
}

pub fn skip_back() {
  now = @at
  go_to(@landmarks.last_where(mark => mark < now) else now)
}

pub fn skip_forward() {
  now = @at
  go_to(@landmarks.first_where(mark => mark > now) else now)
}

pub fn toggle() {
  if not @is_playing and (@chosen is none or @at == trip.window.end) { @chosen = trip.window.start }
  @is_playing = not @is_playing
}

// Moving a break or a flight leaves the playhead where it is, so that the dials show what that
// changed.
task start_over_for_new_flights {
  restart on flight_changes.tickets

  if flight_changes.is_among_moves { return }
  (@chosen, @is_playing) = (none, false)
}

task play {
  run while @is_playing

  var last_frame = await Window.next_frame(), owed = 0.0
  while @at < trip.window.end {
    now = await Window.next_frame()

    // A hidden tab gets no frames, and shouldn't leap ahead when it's shown again.
    owed += min(now - last_frame, 250.0) / 1000.0 * minutes_a_second
    last_frame = now
    minutes = owed.floor().to_int_clamped(0, clock.day)
    owed -= F64(minutes)
    @chosen = @at + minutes
  }

  @is_playing = false
}
