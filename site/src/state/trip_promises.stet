// Each way in which the page says that Undo brings a trip back. Whichever function says so also has
// the history keep that trip, until this tab is closed or reloaded.
part of trip

// Replaces the document, and tells the news. `undo_brings` ends the promise, as in "it back".
pub fn open_with_promise(next: Document, news: Str, undo_brings: Str) {
  @history.promise()
  open(next)
  toasts.show("{news} Undo brings {undo_brings}.")
}

// Only one trip is saved, and Undo's history isn't, so a trip that's replaced is easily lost.
pub fn may_replace_with(next: Document) -> Bool {
  if not @is_own_work { return true }
  has_agreed = await dialog.confirm(
    "Replace your trip with {wording.route(next.roster)}?",
    detail: "Undo brings yours back, but only until this tab is closed or reloaded. To have it for good, keep it now and copy its link.",
    accept: "Replace my trip",
    decline: "Keep my trip",
    is_destructive: true,
  )

  if has_agreed { @history.promise() }
  has_agreed
}

// What saving a form would replace, and any warning about edited clips.
data Stakes { flights: Roster, warning: Text? }

// Asks before a form replaces flights that have changed since it was opened. Another tab may change
// them or their clips again while the question is open, so a yes only counts for the same stakes.
pub fn may_overwrite_with(draft: Timetable) -> Bool {
  if @roster == draft.opened_on { return true }
  var asked = stakes_of(draft)
  while await confirm_overwrite(asked) {
    now = stakes_of(draft)
    if now == asked {
      @history.promise()
      return true
    }

    asked = now
  }

  false
}

fn stakes_of(draft: Timetable) -> Stakes {
  Stakes { flights: @roster, warning: edited_plans.warning(@document, draft.change_from(@roster)) }
}

fn confirm_overwrite(stakes: Stakes) -> Bool {
  warning = stakes.warning.map(words => " {words}") else ""
  await dialog.confirm(
    "Replace {wording.route(stakes.flights)} with your flights?",
    detail: "Another tab or a link has changed the flights since you opened this form.{warning} Undo in this tab brings them back, but only until it's closed or reloaded.",
    accept: "Replace the trip",
    decline: "Keep editing",
    is_destructive: true,
  )
}
