// The keys that act on the picked flight. They work on a flight, on its buttons, and on the
// timeline itself, which has the focus after a scrub.
import widgets/toasts
import ../state/flight_changes
import ../state/selection

pub fn press(event: KeyEvent) {
  number = selection.picked_flight else return

  // With these, an arrow is the browser's Back or Forward.
  if event.alt or event.ctrl or event.meta { return }
  match (event.key, event.shift) {
    ("ArrowLeft", true) => flight_changes.move(number, :hour_earlier)
    ("ArrowLeft", false) => flight_changes.move(number, :quarter_earlier)
    ("ArrowRight", false) => flight_changes.move(number, :quarter_later)
    ("ArrowRight", true) => flight_changes.move(number, :hour_later)
    ("Delete" | "Backspace", _) => toasts.show("A flight is removed in Edit flights.")
    ("Escape", _) => selection.deselect()
    else => return
  }

  event.prevent_default()
}
