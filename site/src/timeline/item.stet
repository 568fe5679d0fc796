// A clip of sleep or light on the timeline, or a break. It's moved by its middle and trimmed by its
// ends.
import icons { Icon }
import ../rules/adjustments { Grip, ItemId, step }
import ../rules/on_board { Berth }
import ../rules/plan { Clip, Kind }
import ../rules/roster { Flight }
import ../rules/span { Span }
import ../rules/wording
import ../state/dragging { Pointer }
import ../state/editing
import ../state/selection
import ../state/trip
import ./band { Band, moment_under }

pub fn icon_for(kind: Kind) -> icons.Drawing {
  match kind {
    :sleep => icons.bed
    :nap => icons.armchair
    :daylight => icons.sun
    :glasses => icons.glasses
  }
}

pub fn berth_icon(berth: Berth) -> icons.Drawing {
  match berth {
    :bunk => icons.bed
    :seat => icons.armchair
  }
}

// What's drawn of a clip or a break. The style sheet colors it by its `name`.
pub data Face { name: Text, label: Text, symbol: Symbol, span: Span }
pub type Symbol = clip(Kind) | on_board(Berth)

pub fn clip_face(clip: Clip) -> Face {
  Face { name: clip.kind.name, label: clip.kind.label, symbol: :clip(clip.kind), span: clip.span }
}

pub fn break_face(flight: Flight, index: Size) -> Face {
  (berth, span) = (flight.breaks[index].berth, flight.break_time(index))
  Face { name: berth.name, label: "{berth.label} break", symbol: :on_board(berth), span }
}

pub fn Face.icon(self) -> icons.Drawing {
  match @symbol {
    :clip(kind) => icon_for(kind)
    :on_board(berth) => berth_icon(berth)
  }
}

fn adjust_and_focus(id: ItemId, grip: Grip, minutes: Int) {
  editing.adjust(id, grip, minutes)
  selection.focus(id)
}

fn pointer_of(event: PointerEvent) -> Pointer {
  (x, y) = (event.client_x, event.client_y)
  Pointer { id: event.id, is_finger: event.touch, x, y, at: moment_under(event) }
}

pub view ItemBox(id: ItemId, face: Face) {
  fn grab(event: PointerEvent, grip: Grip) {
    // The track underneath would otherwise move the playhead.
    event.stop_propagation()
    if event.button == 0 { editing.grab(id, grip, pointer_of(event)) }
  }

  // An Undo or another tab can leave the focus on a clip that isn't the selected one. If none is
  // selected, a key only selects this one.
  fn press(event: KeyEvent) {
    grip: Grip = if event.alt { :start } else if event.shift { :end } else { :whole }
    match (event.key, selection.selected) {
      ("ArrowLeft", some(selected)) => adjust_and_focus(selected, grip, -step)
      ("ArrowRight", some(selected)) => adjust_and_focus(selected, grip, step)
      ("Delete" | "Backspace", some(selected)) => editing.remove(selected)
      ("ArrowLeft" | "ArrowRight" | "Delete" | "Backspace" | "Enter" | " ", _) =>
        selection.select(id)
      ("Escape", _) => {
        dragging.cancel()
        selection.deselect()
      }
      else => return
    }

    event.prevent_default()
    event.stop_propagation()
  }

  <Band
    id={selection.element_of(id)}
    class="clip"
    span={face.span}
    data-kind={face.name}
    role="button"
    tabindex="0"
    aria-pressed={selection.selected == id}
    on.focus={selection.select(id)}
    on.keydown={press(event)}
    on.pointerdown={grab(event, :whole)}
    on.pointermove={dragging.follow(pointer_of(event))}
    on.pointerup={editing.let_go(pointer_of(event))}
    on.pointercancel={dragging.cancel()}
  >
    <span class="sr-only">"{face.label}, {wording.local_span(trip.roster, face.span)}"</span>
    <span class="face" aria-hidden="true">
      <Icon name={face.icon()}/>
      <span class="length">{wording.length(face.span.length())}</span>
    </span>
    <span class="handle start" on.pointerdown={grab(event, :start)} on.pointermove={}></span>
    <span class="handle finish" on.pointerdown={grab(event, :end)} on.pointermove={}></span>
  </Band>
}
