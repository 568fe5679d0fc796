// How far the timeline is stretched, and how much room that leaves for its labels.
import page
import ../rules/clock { hour }
import ./trip

// At a factor of 1, the timeline fills its frame, or scrolls if an hour would be narrower than
// this.
const least_pixels_an_hour = 7
pub const most = 4

// This factor squeezes the whole trip into the frame, however narrow that makes an hour.
pub const whole_trip = 0

var chosen = 1
var frame_width = 0.0
var track_width = 0.0

live unzoomed_width = trip.window.length() / hour * least_pixels_an_hour
live least = if F64(@unzoomed_width) > @frame_width { whole_trip } else { 1 }

pub live factor = max(@chosen, @least)
pub live least_width = @unzoomed_width * @factor
pub live can_go_out = @factor > @least
pub live can_go_in = @factor < most

pub fn go_out() { @chosen = @factor / 2 }

pub fn go_in() { @chosen = max(1, @factor * 2) }

// How many pixels of the timeline so many minutes take.
pub fn pixels(minutes: Int) -> F64 { @track_width * F64(minutes) / F64(trip.window.length()) }

task measure_frame {
  await page.watch_rect("#timeline", box => @frame_width = box?.width else 0.0)
}

task measure_track {
  await page.watch_rect("#timeline .track", box => @track_width = box?.width else 0.0)
}
