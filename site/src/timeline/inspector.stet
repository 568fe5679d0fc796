// The times of the selected clip or break, with buttons that trim it exactly, or those of the
// picked flight, with buttons that move it.
import icons { Icon }
import ../icon_button { IconButton }
import ../rules/adjustments { Grip, ItemId, step }
import ../rules/clock { Instant }
import ../rules/flight_moves { Nudge }
import ../rules/roster { Flight }
import ../rules/span
import ../rules/wording
import ../state/editing
import ../state/flight_changes
import ../state/selection
import ../state/trip
import ./flight_keys
import ./item { Face, break_face, clip_face }

pub view Inspector() {
  <div
    class="inspector"
    role="group"
    aria-label={if selection.picked_flight is none { "Selected clip" } else { "Picked flight" }}
  >
    if selection.picked_flight is some(number) {
      <Ticket number={number} flight={trip.roster.flights[number]}/>
    } else if selection.selected is some(id) and face_of(id) is some(face) {
      <strong data-kind={face.name}>
        <span class="swatch"><Icon name={face.icon()}/></span>
        "{face.label}, {wording.length(face.span.length())}"
      </strong>
      if caveat(id) is some(words) { <span class="caveat">{words}</span> }
      <span class="steppers">
        <Stepper id={id} grip={:start} name="Start" at={face.span.start}/>
        <Stepper id={id} grip={:end} name="End" at={face.span.end}/>
        if id.item is :clip(_) {
          <IconButton label="Delete the clip" icon={icons.trash_2} on.click={editing.remove(id)}/>
        }
      </span>
    } else {
      <span class="hint">
        "Drag along the timeline to scrub. Drag a clip to move it, or its ends to trim it. Pick a flight to move it earlier or later."
      </span>
    }
  </div>
}

view Ticket(number: Size, flight: Flight) {
  <strong class="flight-route">
    <Icon name={icons.plane}/><span>{wording.flight_route(flight)}</span>
  </strong>
  <span class="steppers">
    <Mover number={number} nudge={:hour_earlier} icon={icons.chevrons_left}/>
    <Mover number={number} nudge={:quarter_earlier} icon={icons.chevron_left}/>
    <span class="reading"><small>"Take-off"</small> {wording.day_and_time(flight.leaves())}</span>
    <span class="reading"><small>"Landing"</small> {wording.day_and_time(flight.lands())}</span>
    <Mover number={number} nudge={:quarter_later} icon={icons.chevron_right}/>
    <Mover number={number} nudge={:hour_later} icon={icons.chevrons_right}/>
  </span>
}

view Mover(number: Size, nudge: Nudge, icon: icons.Drawing) {
  <button
    class="ghost icon mover"
    aria-label={nudge.label}
    data-tip={nudge.label}
    on.click={flight_changes.move(number, nudge)}
    on.keydown={flight_keys.press(event)}
  >
    <Icon name={icon}/><small>{wording.length(nudge.minutes.abs())}</small>
  </button>
}

fn face_of(id: ItemId) -> Face? {
  match id.item {
    :clip(index) => trip.plan(id.strategy).clips.get(index).map(clip => clip_face(clip))
    :on_board(flight, index) => break_face(trip.shown_roster.flights[flight], index)
  }
}

view Stepper(id: ItemId, grip: Grip, name: Str, at: Instant) {
  <span class="stepper">
    <IconButton
      label="{name} earlier"
      icon={icons.chevron_left}
      on.click={editing.adjust(id, grip, -step)}
    />
    <span class="reading"><small>{name}</small> {wording.local_moment(trip.roster, at)}</span>
    <IconButton
      label="{name} later"
      icon={icons.chevron_right}
      on.click={editing.adjust(id, grip, step)}
    />
  </span>
}

// Says if some of a daylight clip does nothing, since nothing else on the clip would show that.
fn caveat(id: ItemId) -> Text? {
  :clip(index) = id.item else return none
  forecast = trip.forecast(id.strategy)
  clip = forecast.plan.clips[index]
  if clip.kind != :daylight { return none }
  lost = span.runs(clip.span, at => forecast.light_at(at) != :daylight).sum(run => run.length())
  if lost == 0 { none } else { "{wording.length(lost)} is after dark or asleep" }
}
