// Helpers for the page tests.
//
// A run of a test gets 30 seconds. One that takes over about a quarter of that asks for more, so
// that it still passes on a slow or busy machine, and says what makes it slow. No helper can do
// that for it, since `set_time_limit` has to be a line of the test itself.
import test_tabs { BrowserTab, css, open_tab }
import ./rules/document { Document }
import ./rules/link
import ./rules/plan { Clip }
import ./rules/roster { Roster }

// The labels of one plan's clips of a kind, such as "Nap, Tue 04:00 – Tue 06:00".
pub fn clips(tab: BrowserTab, strategy: Str, kind: Str) -> List<Text> {
  tab.texts(css(".plan[data-strategy={strategy}] .clip[data-kind={kind}] .sr-only"))
}

// The example's timeline starts at 18:00 UTC on Sunday 31 January, and is 117 hours long.
pub const example_hours = 117.0

pub fn scrub_to_hour(tab: BrowserTab, hours_in: Int) { tab.type("Playhead", "{hours_in * 60}") }

pub fn local_clock(tab: BrowserTab) -> Text {
  "{tab.texts(css(".local h3"))[0]} {tab.texts(css(".local b"))[0]}"
}

// The body time and the tiredness on a plan's dials.
pub fn dials(tab: BrowserTab, strategy: Str) -> List<Text> {
  tab.texts(css(".dials [data-strategy={strategy}] b"))
}

// Whether something covers just these hours of the example's timeline, to within a pixel.
pub fn is_drawn_over(tab: BrowserTab, target: Str, from: F64, to: F64) -> Bool {
  (track, box) = (tab.bounding_box(css(".roster")), tab.bounding_box(target))
  an_hour = track.width / example_hours
  (box.x - track.x - from * an_hour).abs() < 1.0 and (box.width - (to - from) * an_hour).abs() < 1.0
}

pub const singapore = "Singapore, with rest on board"

pub fn open_singapore() -> BrowserTab { open_example(singapore) }

pub fn are_both_suggested(tab: BrowserTab) -> Bool {
  tab.count(css(".origin", text: "Suggested plan")) == 2
}

pub fn has_peaks(tab: BrowserTab, home: Int, adapt: Int) -> Bool {
  tab.has_text(css(".verdict"), "peaks at {home} on home time and {adapt} when adapting")
}

// A flight in the roster row, counted from 1 as in the form.
pub fn flight(number: Int) -> Text { css("#flight-{number - 1}") }

// The picked flight's route, take-off and landing, as the bar above the timeline gives them.
pub fn ticket(tab: BrowserTab) -> List<Text> {
  tab.texts(css("[aria-label='Picked flight'] :is(strong, .reading)"))
    .map(it => it.replace("Take-off", "").replace("Landing", "").trim())
}

pub fn route(tab: BrowserTab) -> List<Text> { tab.texts(css(".route")) }

pub fn saved(tab: BrowserTab) -> Text? { tab.stored(:local, "trip") }

pub fn link_to(document: Document) -> Text { "/#{link.write(document)}" }

// Opens a trip by its link. A plan is the suggested one unless its clips are given.
pub fn open_trip(
  roster: Roster,
  home: List<Clip>? = none,
  adapt: List<Clip>? = none,
) -> BrowserTab {
  open_tab(link_to(Document { roster, home_clips: home, adapt_clips: adapt }))
}

// Presses Copy link, and returns the address to open.
pub fn copy_link(tab: BrowserTab) -> Text {
  tab.click("Copy link")
  (_, some(fragment)) = (tab.copied() else "").cut('#') else panic("the link has no fragment")
  "/#{fragment}"
}

pub fn pick_example(tab: BrowserTab, title: Str) {
  tab.click("Examples")
  tab.click(title)
}

pub fn open_example(title: Str) -> BrowserTab {
  tab = open_tab("/")
  pick_example(tab, title)
  tab
}

// The opening trip or another example, in a window that has room for all of it.
pub fn open_wide(example: Str? = none) -> BrowserTab {
  tab = if example is some(title) { open_example(title) } else { open_tab("/") }
  tab.resize(1366, 800)
  tab
}

// Presses at one hour of the timeline in a plan's sleep lane, and holds at another.
pub fn drag_hours(
  tab: BrowserTab,
  from: F64,
  to: F64,
  out_of: F64 = example_hours,
  strategy: Str = "home",
) {
  lane = css("[data-strategy={strategy}] .lane.rest")
  an_hour = tab.bounding_box(lane).width / out_of
  tab.point_at(lane, from * an_hour, 12.0)
  tab.pointer_down()
  tab.point_at(lane, to * an_hour, 12.0)
}

// The opening trip's route after `rename_first_stop`.
pub const seattle_route: List<Text> = ["London → Seattle → Tokyo → London"]

pub fn rename_first_stop(tab: BrowserTab) {
  tab.click("Edit flights")
  tab.type("Flight 1: To", "Seattle")
  tab.click("Save flights")
}

// A plan's sleep and naps, in the order that they were added.
pub fn rests(tab: BrowserTab, strategy: Str = "home") -> List<Text> {
  tab.texts(css(".plan[data-strategy={strategy}] .lane.rest .sr-only"))
}

pub fn home_clips(tab: BrowserTab) -> List<Text> { tab.texts(css("[id^=clip-home] .sr-only")) }

// Moves the home time plan's first sleep a quarter of an hour earlier, which makes it an edited
// plan.
pub fn edit_plan(tab: BrowserTab) { tab.press_in(css("#clip-home-0"), "left") }

// Moves a flight by the arrow keys. A negative number of minutes is earlier.
pub fn move_flight(tab: BrowserTab, number: Int, minutes: Int) {
  arrow = if minutes < 0 { "left" } else { "right" }
  tab.focus(flight(number))
  for _ in 0..minutes.abs() / 60 { tab.press("shift+{arrow}") }
  for _ in 0..minutes.abs() % 60 / 15 { tab.press(arrow) }
}

// Why the form was refused.
pub fn problem(tab: BrowserTab) -> List<Text> { tab.texts(css("dialog [role=alert]")) }

// Types a day of 2027 and a time in the form, as in "03-14 19:00". Either may be left out, and its
// field then stays as it is.
pub fn enter_time(tab: BrowserTab, field: Str, written: Str) {
  for word in written.words() {
    if word.has(':') {
      tab.type("{field}, time", word)
    } else {
      tab.type("{field}, date", "2027-{word}")
    }
  }
}

pub fn enter_flight(tab: BrowserTab, number: Int, leaves: Str, lands: Str) {
  enter_time(tab, "Flight {number}: Leaves", leaves)
  enter_time(tab, "Flight {number}: Reaches", lands)
}

pub fn says(tab: BrowserTab, words: Str) -> Bool { tab.has_text(css("body"), words) }
