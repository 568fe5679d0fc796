// What an edited plan gets when a change of flights starts the timeline earlier.
import test_tabs { BrowserTab, css, open_tab }
import ./helpers {
  edit_plan, enter_flight, flight, has_peaks, home_clips, move_flight, open_example, rests, says,
  ticket,
}

with test_tabs

const gained =
  "Edited plans got the suggested sleep for the time that was added at the start of the timeline."

// New York with a take-off at 05:00, which is the earliest that starts the timeline on Sunday.
fn open_at_five() -> BrowserTab {
  tab = open_example("A night in New York")
  move_flight(tab, 1, -360)
  expect ticket(tab)[1] == "Mon 05:00"
  tab
}

fn make_it_quarter_to(tab: BrowserTab, is_by_form: Bool) {
  if not is_by_form { return move_flight(tab, 1, -15) }
  tab.click("Edit flights")
  enter_flight(tab, 1, "04:45", "07:45")
  tab.click("Save flights")
}

test "an edited plan sleeps through the night that a move or the form adds, and says so" {
  set_time_limit(120s)  // Each move of a flight works out both plans again.
  tab = open_at_five()
  edit_plan(tab)
  before = home_clips(tab)
  expect before.size == 4 and before[0] == "Sleep, Sun 20:45 – Mon 02:15"

  make_it_quarter_to(tab, each(false, true))
  expect home_clips(tab) == before + ["Sleep, Sat 23:00 – Sun 07:00"] and has_peaks(tab, 44, 49)
  expect tab.is_visible(gained) and not says(tab, "Any added time stays empty")
  expect not says(tab, "clips were cut")
  expect tab.texts(css(".heading > .origin")) == ["Reset to the suggestion", "Suggested plan"]

  tab.click("Undo")
  expect home_clips(tab) == before and has_peaks(tab, 44, 47)
  tab.focus(flight(1))
  expect ticket(tab)[1] == "Mon 05:00"
}

test "there's no such message if neither plan is edited" {
  set_time_limit(120s)  // Each move of a flight works out both plans again.
  tab = open_at_five()
  make_it_quarter_to(tab, each(false, true))
  expect rests(tab)[0] == "Sleep, Sat 23:00 – Sun 07:00" and not tab.is_visible(gained)
}

test "a move that both adds a night and cuts a clip says both" {
  set_time_limit(120s)  // Each move of a flight works out both plans again.
  tab = open_at_five()
  tab.press_in(css("#clip-adapt-0"), "shift+right")
  tab.press("shift+right")
  make_it_quarter_to(tab, false)
  expect rests(tab, "adapt")[0] == "Sleep, Sun 21:00 – Mon 02:45"
  expect rests(tab, "adapt").last() == "Sleep, Sat 23:00 – Sun 07:00"
  expect tab.is_visible(gained) and says(tab, "clips were cut")
}

test "a form that both adds a night and drops a stop says both, and one Undo goes back" {
  tab = open_tab("/")
  edit_plan(tab)
  tab.click("Edit flights")
  enter_flight(tab, 1, "04:45", "07:45")
  tab.click("Remove flight 3")
  tab.click("Save flights")
  expect home_clips(tab).size == 9 and has_peaks(tab, 83, 94)
  expect rests(tab).has("Sleep, Sat 23:00 – Sun 07:00")
  expect rests(tab).has("Sleep, Sun 22:45 – Mon 02:45")
  expect tab.is_visible(gained)
  expect tab.is_visible(
    "Some edited clips were dropped. The rest stay with their stops, cut to fit. Time that's added later in the trip stays empty, with no sleep."
  )

  tab.click("Undo")
  expect home_clips(tab).size == 12 and has_peaks(tab, 75, 67)
}

test "moving back takes the added night away again, which counts as a cut" {
  set_time_limit(120s)  // Each move of a flight works out both plans again.
  tab = open_at_five()
  edit_plan(tab)
  before = home_clips(tab)
  move_flight(tab, 1, -15)
  expect rests(tab).has("Sleep, Sat 23:00 – Sun 07:00") and not says(tab, "clips were cut")
  move_flight(tab, 1, 15)
  expect before.size == 4 and home_clips(tab) == before and has_peaks(tab, 44, 47)
  expect says(tab, "Edited clips were cut")
}
