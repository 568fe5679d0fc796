// Changes the trip's flights, by a move or from the form, and says what that did to edited plans.
import widgets/toasts
import ../rules/flight_moves { Nudge }
import ../rules/timetable { Timetable }
import ./dragging
import ./playhead
import ./trip

pub fn move(number: Size, by: Nudge) {
  dragging.cancel()
  outcome = flight_moves.move(trip.document, number, by) catch obstacle {
    return toasts.show("The flight wasn't moved. {obstacle.explain()}")
  }

  playhead.stay_for(outcome.document.roster)
  match outcome.move_message() {
    some(news) => trip.open_with_promise(outcome.document, news, undo_brings: "them back")
    none => trip.open(outcome.document)
  }

  tell(outcome.sleep_message())
}

// Returns false if it had to ask first, and the answer was no.
pub fn save(draft: Timetable) -> Bool {
  if not await trip.may_overwrite_with(draft) { return false }
  outcome = draft.applied_to(trip.document)
  if outcome.document != trip.document {
    tell(outcome.sleep_message())
    tell(outcome.form_message())
  }

  trip.open(outcome.document)
  true
}

// These messages are long, so they stay longer than most.
fn tell(message: Text?) {
  if message is some(words) { toasts.show(words, duration: 8s) }
}
