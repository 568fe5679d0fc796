// Follows a mouse or a finger that drags a clip or a break, and shows where it would end up.
import ../rules/adjustments { Grip, ItemId, adjusted, step }
import ../rules/clock { Instant }
import ../rules/document { Document }
import ../rules/plan { Plan }
import ./trip
import ./zoom

const tap_pixels = 10.0  // A finger may slip this far, and still be tapping.

// `x` and `y` are its place in the window, and `at` is the moment of the timeline that's under it.
pub data Pointer { id: Int, is_finger: Bool, x: F64, y: F64, at: Instant }

// `from`, `plan` and `document` are as they were when the drag began. `farthest` is how many pixels
// the pointer has been from there.
data Drag {
  id: ItemId,
  grip: Grip,
  from: Pointer,
  farthest: F64 = 0.0,
  plan: Plan,
  document: Document,
}

var drag: Drag? = none

// A drag lapses if the trip changes under it, as by Undo or from another tab.
pub live held_item = if @drag is some(held) and held.document == trip.document {
  some(held.id)
} else {
  none
}

pub fn begin(id: ItemId, grip: Grip, from: Pointer) {
  @drag = Drag { id, grip, from, plan: trip.plan(id.strategy), document: trip.document }
}

pub fn follow(to: Pointer) {
  held = drag_to(to) else return
  trip.show_preview(held.document_at(to.at))
}

// Returns what this pointer was dragging, if anything, and the document as the drag leaves it.
pub fn end(to: Pointer) -> (ItemId, Document)? {
  held = try drag_to(to)
  cancel()
  (held.id, held.document_at(to.at))
}

pub fn cancel() {
  @drag = none
  trip.end_preview()
}

fn drag_to(pointer: Pointer) -> Drag? {
  if @drag is some(held) and held.document != trip.document { cancel() }
  if edit @drag is some(held) and held.from.id == pointer.id {
    held.farthest = max(held.farthest, (pointer.x - held.from.x).hypot(pointer.y - held.from.y))
    return held
  }

  none
}

// A press that barely moves is a click or a tap, and mustn't snap the clip to a new time. A step
// can be less than a pixel. A finger that has once gone too far for a tap can come back to any
// step.
fn Drag.document_at(self, to: Instant) -> Document {
  minutes = to - @from.at
  is_click = if @from.is_finger {
    @farthest <= tap_pixels
  } else {
    minutes.abs() < step or zoom.pixels(minutes.abs()) < 3.0
  }

  if is_click { @document } else { adjusted(@document, @plan, @id, @grip, minutes) }
}
