// Changes the trip's flights, by a move or from the form, and says what that did to edited plans.
import widgets/toasts
import ../rules/flight_moves { Nudge }
import ../rules/roster { Flight, Roster }
import ../rules/timetable { Timetable }
import ./dragging
import ./trip

// The flights without their breaks.
pub live tickets = tickets_of(trip.roster)

// The tickets before and after each move in this tab. Any other tickets make it forget them, even
// if that change is then undone.
var tickets_around_moves = Set<List<Flight>>()

// Whether the flights are ones that those moves went through, as after Undo or Redo of a move.
pub live is_among_moves = @tickets_around_moves.has(@tickets)

task forget_moves {
  restart on @tickets

  if not @is_among_moves { @tickets_around_moves.clear() }
}

fn tickets_of(roster: Roster) -> List<Flight> {
  roster.flights.map(flight => Flight { ..flight, breaks: [] })
}

pub fn move(number: Size, by: Nudge) {
  dragging.cancel()
  outcome = flight_moves.move(trip.document, number, by) catch obstacle {
    return toasts.show("The flight wasn't moved. {obstacle.explain()}")
  }

  for roster in [trip.roster, outcome.document.roster] {
    _ = @tickets_around_moves.add(tickets_of(roster))
  }

  match outcome.move_message() {
    some(news) => trip.open_with_promise(outcome.document, news, undo_brings: "them back")
    none => trip.open(outcome.document)
  }

  tell(outcome.sleep_message())
}

// Returns false if it had to ask first, and the answer was no.
pub fn save(draft: Timetable) -> Bool {
  if not await trip.may_overwrite_with(draft) { return false }
  outcome = draft.applied_to(trip.document)
  if outcome.document != trip.document {
    tell(outcome.sleep_message())
    tell(outcome.form_message())
  }

  trip.open(outcome.document)
  true
}

// These messages are long, so they stay longer than most.
fn tell(message: Text?) {
  if message is some(words) { toasts.show(words, duration: 8s) }
}
