// A clip of sleep or light on the timeline, or a break. It's moved by its middle and trimmed by its
// ends.
import icons { Icon }
import ../rules/on_board { Berth }
import ../rules/plan { Clip, Kind }
import ../rules/roster { Flight }
import ../rules/span { Span }
import ../rules/wording
import ../state/editing { ClipId, Grip, Pointer }
import ../state/trip
import ./band { Band, moment_under }

pub fn icon_for(kind: Kind) -> icons.Drawing {
  match kind {
    :sleep => icons.bed
    :nap => icons.armchair
    :daylight => icons.sun
    :glasses => icons.glasses
  }
}

pub fn berth_icon(berth: Berth) -> icons.Drawing {
  match berth {
    :bunk => icons.bed
    :seat => icons.armchair
  }
}

// What's drawn of a clip or a break. The style sheet colors it by its `name`.
pub data Face { name: Text, label: Text, symbol: Symbol, span: Span }
pub type Symbol = clip(Kind) | on_board(Berth)

pub fn clip_face(clip: Clip) -> Face {
  Face { name: clip.kind.name, label: clip.kind.label, symbol: :clip(clip.kind), span: clip.span }
}

pub fn break_face(flight: Flight, index: Size) -> Face {
  (berth, span) = (flight.breaks[index].berth, flight.break_time(index))
  Face { name: berth.name, label: "{berth.label} break", symbol: :on_board(berth), span }
}

pub fn Face.icon(self) -> icons.Drawing {
  match @symbol {
    :clip(kind) => icon_for(kind)
    :on_board(berth) => berth_icon(berth)
  }
}

fn nudge_and_focus(id: ClipId, grip: Grip, minutes: Int) {
  editing.nudge(id, grip, minutes)
  editing.focus(id)
}

fn pointer_of(event: PointerEvent) -> Pointer {
  (x, y) = (event.client_x, event.client_y)
  Pointer { id: event.id, is_finger: event.touch, x, y, at: moment_under(event) }
}

pub view ClipBox(id: ClipId, face: Face) {
  fn grab(event: PointerEvent, grip: Grip) {
    // The track underneath would otherwise move the playhead.
    event.stop_propagation()
    if event.button == 0 { editing.begin_drag(id, grip, pointer_of(event)) }
  }

  // An Undo or another tab can leave the focus on a clip that isn't the selected one. If none is
  // selected, a key only selects this one.
  fn press(event: KeyEvent) {
    grip: Grip = if event.alt { :start } else if event.shift { :end } else { :whole }
    match (event.key, editing.selected) {
      ("ArrowLeft", some(selected)) => nudge_and_focus(selected, grip, -editing.step)
      ("ArrowRight", some(selected)) => nudge_and_focus(selected, grip, editing.step)
      ("Delete" | "Backspace", some(selected)) => editing.remove(selected)
      ("ArrowLeft" | "ArrowRight" | "Delete" | "Backspace" | "Enter" | " ", _) => editing.select(id)
      ("Escape", _) => {
        editing.cancel_drag()
        editing.deselect()
      }
      else => return
    }

    event.prevent_default()
    event.stop_propagation()
  }

  <Band
    id={id.element()}
    class="clip"
    span={face.span}
    data-kind={face.name}
    role="button"
    tabindex="0"
    aria-pressed={editing.selected == id}
    on.focus={editing.select(id)}
    on.keydown={press(event)}
    on.pointerdown={grab(event, :whole)}
    on.pointermove={editing.continue_drag(pointer_of(event))}
    on.pointerup={editing.end_drag(pointer_of(event))}
    on.pointercancel={editing.cancel_drag()}
  >
    <span class="sr-only">"{face.label}, {wording.local_span(trip.roster, face.span)}"</span>
    <span class="face" aria-hidden="true">
      <Icon name={face.icon()}/>
      <span class="length">{wording.length(face.span.length())}</span>
    </span>
    <span class="handle start" on.pointerdown={grab(event, :start)} on.pointermove={}></span>
    <span class="handle finish" on.pointerdown={grab(event, :end)} on.pointermove={}></span>
  </Band>
}
