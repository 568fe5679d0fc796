// The trip that's open, and what the model makes of it. It's saved in the browser at each change.
import storage
import widgets/dialog
import widgets/toasts
import ../rules/advice
import ../rules/document { Document }
import ../rules/edited_plans
import ../rules/examples { Example }
import ../rules/forecast { Forecast }
import ../rules/history { History }
import ../rules/plan { Clip, Plan }
import ../rules/roster { Roster }
import ../rules/strategy { Strategy }
import ../rules/timetable { Timetable }
import ../rules/wording

part trip_promises

// The trip as it stands in the middle of a drag. It's shown, but isn't saved until the drag ends.
var preview: Document? = none

live store = storage.slot(
  "trip",
  Document { roster: Example.equal_layovers.roster() },
  on.outside_change: note_outside_save(),
)

var history = History(@store.value)

pub live document = @store.value
pub live roster = @document.roster
pub live window = @roster.window()
pub live is_own_work = not Example.all.any(it => Document { roster: it.roster() } == @document)
pub live can_undo = @history.can_undo()
pub live can_redo = @history.can_redo()

live on_show = @preview else @document

// This only differs from `roster` while a break is being dragged.
pub live shown_roster = @on_show.roster

// Each plan has live values of its own, so that an edit to one doesn't run the other again.
live home_edits = @on_show.edits(:home)
live adapt_edits = @on_show.edits(:adapt)
live home_forecast = run_model(@shown_roster, :home, @home_edits)
live adapt_forecast = run_model(@shown_roster, :adapt, @adapt_edits)

// The message stays until it's dismissed, even if a link or an edit has saved another trip since.
task tell_if_unreadable {
  run while @store.is_unreadable

  toasts.show(
    "The saved trip couldn't be read, so an example has taken its place.",
    kind: :error,
    duration: 0s,
  )
}

fn run_model(flown: Roster, strategy: Strategy, edits: List<Clip>?) -> Forecast {
  Forecast(flown, advice.plan_for(flown, strategy, edits))
}

pub fn forecast(strategy: Strategy) -> Forecast {
  if strategy == :home { @home_forecast } else { @adapt_forecast }
}

pub fn plan(strategy: Strategy) -> Plan {
  if strategy == :home { @home_forecast.plan } else { @adapt_forecast.plan }
}

pub fn show_preview(dragged: Document) { @preview = dragged }

pub fn end_preview() { @preview = none }

// Replaces the document, as one step that can be undone until it's forgotten. To tell someone that
// Undo brings the old one back, use trip_promises.stet, which also keeps it.
pub fn open(next: Document) {
  end_preview()
  if next == @document { return }
  @history.record(next)
  @store.set(next)
}

pub fn save_plan(strategy: Strategy, edited: Plan) { set_edits(strategy, edited.clips) }

pub fn reset_plan(strategy: Strategy) { set_edits(strategy, none) }

fn set_edits(strategy: Strategy, take clips: List<Clip>?) {
  var next = copy @document
  next.set_edits(strategy, clips)
  open(next)
}

pub action undo() {
  skip if running

  end_preview()
  if @history.would_undo_outside_save() and not await may_undo_outside_save() { return }
  if not @history.can_undo() { return }
  @history.undo()
  @store.set(@history.present())
}

fn may_undo_outside_save() -> Bool {
  await dialog.confirm(
    "Undo what another tab has saved?",
    detail: "This goes back to an earlier trip, in every tab. Redo in this tab brings back the one you have now.",
    accept: "Undo it",
    decline: "Keep it",
    is_destructive: true,
  )
}

pub fn redo() {
  end_preview()
  if not @history.can_redo() { return }
  @history.redo()
  @store.set(@history.present())
}

fn note_outside_save() {
  end_preview()
  @history.record_outside_save(@store.value)
}
