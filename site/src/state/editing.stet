// Selecting, dragging, adding and removing clips.
import widgets/toasts
import ../rules/clock { Instant }
import ../rules/document { Document }
import ../rules/plan { Clip, Kind, Plan }
import ../rules/strategy { Strategy }
import ./playhead
import ./trip
import ./zoom

pub const step = 15  // Clips snap to this many minutes.

// The part of a clip that's held.
pub type Grip = whole | start | end

// Where a clip is among the two plans.
pub data ClipId { strategy: Strategy, index: Size }

// `plan` and `document` are as they were when the drag began.
data Drag { id: ClipId, grip: Grip, pointer: Int, from: Instant, plan: Plan, document: Document }

// This holds the clip and not its position, so that an Undo can't leave another one selected.
var chosen: (Strategy, Clip)? = none
var drag: Drag? = none

pub live selected = find_selected()

fn find_selected() -> ClipId? {
  if @drag is some(held) and held.document == trip.document { return held.id }
  (strategy, clip) = try @chosen
  ClipId { strategy, index: try trip.plan(strategy).clips.find(clip) }
}

pub fn select(id: ClipId) {
  @chosen = trip.plan(id.strategy).clips.get(id.index).map(clip => (id.strategy, clip))
}

pub fn focus(id: ClipId) { Window.focus("clip-{id.strategy.name}-{id.index}") }

pub fn deselect() { @chosen = none }

pub fn add(strategy: Strategy, kind: Kind) {
  cancel_drag()
  var plan = copy trip.plan(strategy)
  if not plan.add_near(kind, clock.round_to(playhead.at, step)) {
    return toasts.show("There's no free time left for that. Trim another clip first.")
  }

  trip.save_plan(strategy, plan)
  added = ClipId { strategy, index: plan.clips.size - 1 }
  select(added)
  focus(added)
}

pub fn remove(id: ClipId) {
  cancel_drag()
  var plan = copy trip.plan(id.strategy)
  plan.remove(id.index)
  trip.save_plan(id.strategy, plan)
  deselect()

  // Otherwise the focus would pass to the next clip, and a held Delete key would take them all.
  Window.focus("timeline")
}

pub fn nudge(id: ClipId, grip: Grip, minutes: Int) {
  cancel_drag()
  before = copy trip.plan(id.strategy)
  save(id, before, adjusted(before, id.index, grip, minutes))
}

pub fn begin_drag(id: ClipId, grip: Grip, pointer: Int, from: Instant) {
  cancel_drag()
  select(id)
  @drag = Drag { id, grip, pointer, from, plan: trip.plan(id.strategy), document: trip.document }
}

pub fn continue_drag(pointer: Int, to: Instant) {
  held = drag_by(pointer) else return
  trip.show_preview(held.id.strategy, held.plan_at(to).clips)
}

pub fn end_drag(pointer: Int, to: Instant) {
  held = drag_by(pointer) else return
  cancel_drag()
  save(held.id, held.plan, held.plan_at(to))
}

pub fn cancel_drag() {
  @drag = none
  trip.end_preview()
}

// A drag lapses if the trip changes under it, as by Undo or from another tab.
fn drag_by(pointer: Int) -> Drag? {
  held = try @drag
  if held.document != trip.document { cancel_drag() }
  if @drag is some(current) and current.pointer == pointer { current } else { none }
}

// A press that barely moves is a click, and mustn't snap the clip to a new time. A step can be
// less than a pixel.
fn Drag.plan_at(self, to: Instant) -> Plan {
  minutes = (to - @from).abs()
  is_click = minutes < step or zoom.pixels(minutes) < 3.0
  if is_click { @plan } else { adjusted(@plan, @id.index, @grip, to - @from) }
}

fn adjusted(before: Plan, index: Size, grip: Grip, minutes: Int) -> Plan {
  var plan = copy before
  time = before.clips[index].span
  match grip {
    :whole => plan.move(index, clock.round_to(time.start + minutes, step))
    :start => plan.trim(index, :start, clock.round_to(time.start + minutes, step))
    :end => plan.trim(index, :end, clock.round_to(time.end + minutes, step))
  }

  plan
}

fn save(id: ClipId, before: Plan, after: Plan) {
  if after.clips != before.clips { trip.save_plan(id.strategy, after) }
  select(id)
}
