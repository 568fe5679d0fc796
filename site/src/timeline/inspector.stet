// The selected clip's times, with buttons that trim it exactly.
import icons { Icon }
import ../icon_button { IconButton }
import ../rules/clock { Instant }
import ../rules/plan { Clip }
import ../rules/span
import ../rules/strategy { Strategy }
import ../rules/wording
import ../state/editing { ClipId, Grip }
import ../state/trip
import ./clip { icon_for }

pub view Inspector() {
  <div class="inspector" role="group" aria-label="Selected clip">
    if editing.selected is some(id) and trip.plan(id.strategy).clips.get(id.index) is some(clip) {
      <strong data-kind={clip.kind.name}>
        <span class="swatch"><Icon name={icon_for(clip.kind)}/></span>
        "{clip.kind.label}, {wording.length(clip.span.length())}"
      </strong>
      if caveat(id.strategy, clip) is some(words) { <span class="caveat">{words}</span> }
      <span class="steppers">
        <Stepper id={id} grip={:start} name="Start" at={clip.span.start}/>
        <Stepper id={id} grip={:end} name="End" at={clip.span.end}/>
        <IconButton label="Delete the clip" icon={icons.trash_2} on.click={editing.remove(id)}/>
      </span>
    } else {
      <span class="hint">
        "Drag along the timeline to scrub. Drag a clip to move it, or its ends to trim it."
      </span>
    }
  </div>
}

view Stepper(id: ClipId, grip: Grip, name: Str, at: Instant) {
  <span class="stepper">
    <IconButton
      label="{name} earlier"
      icon={icons.chevron_left}
      on.click={editing.nudge(id, grip, -editing.step)}
    />
    <span class="reading"><small>{name}</small> {wording.local_moment(trip.roster, at)}</span>
    <IconButton
      label="{name} later"
      icon={icons.chevron_right}
      on.click={editing.nudge(id, grip, editing.step)}
    />
  </span>
}

// Says if some of a daylight clip does nothing, since nothing else on the clip would show that.
fn caveat(strategy: Strategy, clip: Clip) -> Text? {
  if clip.kind != :daylight { return none }
  forecast = trip.forecast(strategy)
  lost = span.runs(clip.span, at => forecast.light_at(at) != :daylight).sum(run => run.length())
  if lost == 0 { none } else { "{wording.length(lost)} is after dark or asleep" }
}
