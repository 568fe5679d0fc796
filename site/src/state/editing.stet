// Selecting and dragging clips and breaks, adding and removing clips, and moving a flight.
import widgets/toasts
import ../rules/break_edits
import ../rules/clock { Instant }
import ../rules/document { Document }
import ../rules/plan { Clip, Kind, Plan }
import ../rules/roster { Flight }
import ../rules/span { Span }
import ../rules/strategy { Strategy }
import ./playhead
import ./trip
import ./zoom

pub const step = 15      // Clips and breaks snap to this many minutes.
const tap_pixels = 10.0  // A finger may slip this far, and still be tapping.

// The part of a clip or a break that's held.
pub type Grip = whole | start | end

pub type Item = clip(index: Size) | on_board(flight: Size, index: Size)

// Where a clip or a break is drawn. A break is drawn in both plans.
pub data ClipId { strategy: Strategy, item: Item }

pub fn ClipId.element(self) -> HtmlName {
  match @item {
    :clip(index) => "clip-{@strategy.name}-{index}"
    :on_board(flight, index) => "break-{@strategy.name}-{flight}-{index}"
  }
}

// `x` and `y` are its place in the window, and `at` is the moment of the timeline that's under it.
pub data Pointer { id: Int, is_finger: Bool, x: F64, y: F64, at: Instant }

// `from`, `plan` and `document` are as they were when the drag began. `farthest` is how many pixels
// the pointer has been from there.
data Drag {
  id: ClipId,
  grip: Grip,
  from: Pointer,
  farthest: F64 = 0.0,
  plan: Plan,
  document: Document,
}

// This holds the clip, or the break's time, and not just its position, so that an Undo can't leave
// another one selected. A flight is known by what a move leaves alone.
type Choice =
  | clip(Strategy, Clip)
  | on_board(ClipId, Span)
  | flight(number: Size, from: Text, to: Text, length: Int)

var chosen: Choice? = none
var drag: Drag? = none

pub live selected = find_selected()
pub live picked_flight = find_picked_flight()

fn find_selected() -> ClipId? {
  if @drag is some(held) and held.document == trip.document { return held.id }
  match try @chosen {
    :clip(strategy, clip) => ClipId {
      strategy,
      item: :clip(try trip.plan(strategy).clips.find(clip)),
    }
    :on_board(id, _) => if choice_of(id) == @chosen { id } else { none }
    :flight(_, _, _, _) => none
  }
}

fn find_picked_flight() -> Size? {
  :flight(number, _, _, _) = try @chosen else return none
  if flight_choice(number) == @chosen { number } else { none }
}

fn flight_choice(number: Size) -> Choice? {
  flight = try trip.roster.flights.get(number)
  :flight(number, flight.from.name, flight.to.name, flight.air().length())
}

fn choice_of(id: ClipId) -> Choice? {
  match id.item {
    :clip(index) => :clip(id.strategy, try trip.plan(id.strategy).clips.get(index))
    :on_board(number, index) => {
      flight = try trip.roster.flights.get(number)
      if index < flight.breaks.size { :on_board(id, flight.break_time(index)) } else { none }
    }
  }
}

pub fn select(id: ClipId) { @chosen = choice_of(id) }

pub fn pick_flight(number: Size) { @chosen = flight_choice(number) }

pub fn focus(id: ClipId) { Window.focus(id.element()) }

pub fn deselect() { @chosen = none }

pub fn add(strategy: Strategy, kind: Kind) {
  cancel_drag()
  var plan = copy trip.plan(strategy)
  if not plan.add_near(kind, clock.round_to(playhead.at, step)) {
    return toasts.show("There's no free time left for that. Trim another clip first.")
  }

  trip.save_plan(strategy, plan)
  added = ClipId { strategy, item: :clip(plan.clips.size - 1) }
  select(added)
  focus(added)
}

pub fn remove(id: ClipId) {
  cancel_drag()
  :clip(index) =
    id.item else return toasts.show("A break belongs to its flight. Remove it in Edit flights.")
  var plan = copy trip.plan(id.strategy)
  plan.remove(index)
  trip.save_plan(id.strategy, plan)
  deselect()

  // Otherwise the focus would pass to the next clip, and a held Delete key would take them all.
  Window.focus("timeline")
}

pub fn nudge(id: ClipId, grip: Grip, minutes: Int) {
  cancel_drag()
  save(id, adjusted(trip.document, trip.plan(id.strategy), id, grip, minutes))
}

// A finger has to select a clip or a break before it can drag it.
pub fn begin_drag(id: ClipId, grip: Grip, from: Pointer) {
  cancel_drag()
  only_selects = from.is_finger and @selected != id
  select(id)
  if only_selects { return }
  @drag = Drag { id, grip, from, plan: trip.plan(id.strategy), document: trip.document }
}

pub fn continue_drag(to: Pointer) {
  held = drag_to(to) else return
  trip.show_preview(held.document_at(to.at))
}

pub fn end_drag(to: Pointer) {
  held = drag_to(to) else return
  cancel_drag()
  save(held.id, held.document_at(to.at))
}

pub fn cancel_drag() {
  @drag = none
  trip.end_preview()
}

// A drag lapses if the trip changes under it, as by Undo or from another tab.
fn drag_to(pointer: Pointer) -> Drag? {
  if @drag is some(held) and held.document != trip.document { cancel_drag() }
  if edit @drag is some(held) and held.from.id == pointer.id {
    held.farthest = max(held.farthest, (pointer.x - held.from.x).hypot(pointer.y - held.from.y))
    return held
  }

  none
}

// A press that barely moves is a click or a tap, and mustn't snap the clip to a new time. A step
// can be less than a pixel. A finger that has once gone too far for a tap can come back to any
// step.
fn Drag.document_at(self, to: Instant) -> Document {
  minutes = to - @from.at
  is_click = if @from.is_finger {
    @farthest <= tap_pixels
  } else {
    minutes.abs() < step or zoom.pixels(minutes.abs()) < 3.0
  }

  if is_click { @document } else { adjusted(@document, @plan, @id, @grip, minutes) }
}

// `plan` is the one that the document shows for the id's strategy.
fn adjusted(before: Document, plan: Plan, id: ClipId, grip: Grip, minutes: Int) -> Document {
  var document = copy before
  match id.item {
    :clip(index) => {
      clips = with_clip_adjusted(plan, index, grip, minutes).clips
      if clips != plan.clips { document.set_edits(id.strategy, clips) }
    }
    :on_board(number, index) => {
      flight = with_break_adjusted(before.roster.flights[number], index, grip, minutes)
      document.roster.set_breaks(number, flight.breaks)
    }
  }

  document
}

fn with_break_adjusted(flight: Flight, index: Size, grip: Grip, minutes: Int) -> Flight {
  time = flight.break_time(index)
  match grip {
    :whole => break_edits.move(flight, index, clock.round_to(time.start + minutes, step))
    :start => break_edits.trim(flight, index, :start, clock.round_to(time.start + minutes, step))
    :end => break_edits.trim(flight, index, :end, clock.round_to(time.end + minutes, step))
  }
}

fn with_clip_adjusted(before: Plan, index: Size, grip: Grip, minutes: Int) -> Plan {
  var plan = copy before
  time = before.clips[index].span
  match grip {
    :whole => plan.move(index, clock.round_to(time.start + minutes, step))
    :start => plan.trim(index, :start, clock.round_to(time.start + minutes, step))
    :end => plan.trim(index, :end, clock.round_to(time.end + minutes, step))
  }

  plan
}

fn save(id: ClipId, next: Document) {
  trip.open(next)
  select(id)
}
