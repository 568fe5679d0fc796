// The timeline: the roster, both plans under it, and the playhead that runs through them all.
import icons { Icon }
import page
import ../icon_button { IconButton }
import ../rules/strategy { Strategy }
import ../rules/wording
import ../state/playhead
import ../state/trip
import ../state/zoom
import ./band { percent }
import ./flight_keys
import ./plan_rows { PlanRows }
import ./roster_rows { ClockChangeRow, LocalTimeRow, RosterRow, ZoneRow }

pub view Timeline() {
  task follow_playhead {
    restart on playhead.at, zoom.factor

    await next_draw()
    reveal_playhead()
  }

  <div
    id="timeline"
    class="scroller"
    tabindex="-1"
    on.keydown={if event.target_is_self { flight_keys.press(event) }}
  >
    <div
      class="canvas"
      style.width="{max(zoom.factor, 1) * 100}%"
      style.min-width="{zoom.least_width}px"
    >
      <ZoneRow/>
      <LocalTimeRow/>
      <ClockChangeRow/>
      <RosterRow/>
      for strategy in Strategy.all { <PlanRows strategy={strategy}/> }
      <div class="playhead-track">
        <div id="playhead" style.left="{percent(playhead.at)}%"></div>
      </div>
      <div class="scrub-bar">
        <input
          type="range"
          aria-label="Playhead"
          aria-valuetext={wording.local_moment(trip.roster, playhead.at)}
          min="0"
          max={trip.window.length()}
          step="15"
          value={playhead.at - trip.window.start}
          on.input={playhead.go_to(trip.window.start + value)}
        />
      </div>
    </div>
  </div>
}

fn reveal_playhead() {
  frame = page.rect("#timeline") else return
  canvas = page.rect("#timeline > div") else return
  labels = page.rect("#timeline .row-label") else return
  line = page.rect("#playhead") else return
  (left, right) = (frame.x + labels.width - line.width, frame.x + frame.width - line.width)
  overshoot = line.x - min(max(line.x, left), right)
  if overshoot == 0.0 { return }

  // A playhead that's being dragged is still under the pointer. If it were brought to the middle,
  // each move of that pointer would leap another half a frame.
  is_near = overshoot.abs() < labels.width and not playhead.is_playing
  distance = if is_near { overshoot } else { line.x - (left + right) / 2.0 }
  Window.scroll("timeline", (frame.x - canvas.x + distance).to_int_clamped(0, 100_000), 0)
}

pub view Transport() {
  <div class="controls">
    <button class="primary play" on.click={playhead.toggle()}>
      if playhead.is_playing {
        <Icon name={icons.pause}/>"Pause"
      } else {
        <Icon name={icons.play}/>"Play"
      }
    </button>
    <IconButton
      label="Previous start or end of a duty"
      icon={icons.skip_back}
      on.click={playhead.skip_back()}
    />
    <IconButton
      label="Next start or end of a duty"
      icon={icons.skip_forward}
      on.click={playhead.skip_forward()}
    />
    <IconButton
      label="Zoom out"
      icon={icons.zoom_out}
      disabled={not zoom.can_go_out}
      on.click={zoom.go_out()}
    />
    <IconButton
      label="Zoom in"
      icon={icons.zoom_in}
      disabled={not zoom.can_go_in}
      on.click={zoom.go_in()}
    />
  </div>
}
