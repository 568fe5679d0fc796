// Changes the trip's flights, by a move or from the form, and says what that did to edited plans.
import widgets/toasts
import ../rules/flight_moves { Nudge }
import ../rules/timetable { Timetable }
import ./dragging
import ./playhead
import ./trip

pub fn move(number: Size, by: Nudge) {
  dragging.cancel()
  outcome = flight_moves.move(trip.document, number, by) catch obstacle {
    return toasts.show("The flight wasn't moved. {obstacle.explain()}")
  }

  if outcome.move_message() is some(news) { toasts.show("{news} Undo brings them back.") }
  tell(outcome.sleep_message())
  playhead.stay_for(outcome.document.roster)
  trip.open(outcome.document, is_promised: outcome.cuts_clips)
}

pub fn save(draft: Timetable, is_promised: Bool) {
  outcome = draft.applied_to(trip.document)
  if outcome.document != trip.document {
    tell(outcome.sleep_message())
    tell(outcome.form_message())
  }

  trip.open(outcome.document, is_promised: is_promised)
}

// These messages are long, so they stay longer than most.
fn tell(message: Text?) {
  if message is some(words) { toasts.show(words, duration: 8s) }
}
