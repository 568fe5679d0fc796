// The drawings of the dials. Each is centered on the origin, and its angles are in degrees
// clockwise from the top.
import math { tau }
import ../rules/body_clock { night_ends, night_starts }
import ../rules/clock { MinuteOfDay, day, hour }
import ../rules/surroundings { sunrise, sunset }
import ../rules/tiredness { Points, full_scale }

const rim = 52.0
const gauge_sweep = 240.0

// A clock dial goes round once a day, with noon at the top, as the sun does.
fn clock_angle(minute: Int) -> F64 { 360.0 * F64(minute - day / 2) / F64(day) }

// The needle stops at the end of the gauge, which then says that it's off its scale.
fn gauge_angle(points: Int) -> F64 {
  gauge_sweep * (F64(min(points, full_scale)) / F64(full_scale) - 0.5)
}

fn point(angle: F64, radius: F64) -> (F64, F64) {
  radians = angle / 360.0 * tau
  (radius * radians.sin(), -radius * radians.cos())
}

// The path of an arc, which turns anticlockwise if `to` is the smaller angle.
fn arc(from: F64, to: F64, radius: F64) -> Text {
  ((x1, y1), (x2, y2)) = (point(from, radius), point(to, radius))
  is_long = if (to - from).abs() > 180.0 { 1 } else { 0 }
  is_clockwise = if to > from { 1 } else { 0 }
  "M {x1.to_fixed(2)} {y1.to_fixed(2)} A {radius} {radius} 0 {is_long} {is_clockwise} {x2.to_fixed(2)} {y2.to_fixed(2)}"
}

pub view LocalFace(time: MinuteOfDay) {
  <svg viewBox="-60 -60 120 120" aria-hidden="true">
    <circle class="rim night" r={rim}/>
    <path class="rim sun" d={arc(clock_angle(sunrise), clock_angle(sunset), rim)}/>
    <Hours/>
    <Hand angle={clock_angle(time)} class="local-hand"/>
  </svg>
}

// The faint hand is local time, and the arc between the hands is the gap that the body feels.
pub view BodyFace(time: MinuteOfDay, local: MinuteOfDay) {
  live local_angle = clock_angle(time + clock.shorter_way(local - time))

  <svg viewBox="-60 -60 120 120" aria-hidden="true">
    <circle class="rim body-day" r={rim}/>
    <path class="rim night" d={arc(clock_angle(night_starts), clock_angle(night_ends + day), rim)}/>
    <path class="gap" d={arc(clock_angle(time), @local_angle, 13.0)}/>
    <Hours/>
    <Hand angle={clock_angle(local)} class="faint-hand"/>
    <Hand angle={clock_angle(time)} class="body-hand"/>
  </svg>
}

pub view TirednessFace(points: Points) {
  <svg viewBox="-60 -60 120 120" aria-hidden="true">
    <path class="rim empty-gauge" d={arc(gauge_angle(0), gauge_angle(full_scale), rim)}/>
    <path
      class="rim filled-gauge"
      stroke="hsl({max(0, 170 - points * 9 / 4)} 62% 64%)"
      d={arc(gauge_angle(0), gauge_angle(points), rim)}
    />
    for mark in 0..=full_scale by 10 { <Mark angle={gauge_angle(mark)}/> }
    for mark in [0, full_scale / 2, full_scale] {
      <Numeral angle={gauge_angle(mark)} text="{mark}"/>
    }
    if points > full_scale {
      <path
        class="overrun"
        d="M 6 {-rim - 7.0} l 11 7 l -11 7 z"
        transform="rotate({gauge_angle(full_scale)})"
      />
      <text class="feeling off-scale" y="52">"Off the scale"</text>
    } else {
      <text class="feeling" y="50">{tiredness.describe(points)}</text>
    }
    <Hand angle={gauge_angle(points)} class="gauge-hand"/>
  </svg>
}

view Hours() {
  for hours in 0..24 { <Mark angle={clock_angle(hours * hour)}/> }
  for hours in 0..24 by 6 {
    <Numeral angle={clock_angle(hours * hour)} text={hours.zero_pad(2)}/>
  }
}

view Mark(angle: F64) {
  <line class="mark" y1="-45" y2="-42" transform="rotate({angle})"/>
}

view Numeral(angle: F64, text: Str) {
  live place = point(angle, 33.0)

  <text x={@place.0} y={@place.1}>{text}</text>
}

view Hand(angle: F64, ...g) {
  <g transform="rotate({angle.to_fixed(2)})" ...>
    <line y2={-rim}/>
    <circle r="3"/>
    <circle class="tip" cy={-rim} r="4.5"/>
  </g>
}
