// Adding, removing and adjusting clips and breaks by a key, a button or a drag.
import widgets/toasts
import ../rules/adjustments { Grip, ItemId, adjusted, step }
import ../rules/clock
import ../rules/document { Document }
import ../rules/plan { Kind }
import ../rules/strategy { Strategy }
import ./dragging { Pointer }
import ./playhead
import ./selection
import ./trip

pub fn add(strategy: Strategy, kind: Kind) {
  dragging.cancel()
  var plan = copy trip.plan(strategy)
  if not plan.add_near(kind, clock.round_to(playhead.at, step)) {
    return toasts.show("There's no free time left for that. Trim another clip first.")
  }

  trip.save_plan(strategy, plan)
  added = ItemId { strategy, item: :clip(plan.clips.size - 1) }
  selection.select(added)
  selection.focus(added)
}

pub fn remove(id: ItemId) {
  dragging.cancel()
  :clip(index) =
    id.item else return toasts.show("A break belongs to its flight. Remove it in Edit flights.")
  var plan = copy trip.plan(id.strategy)
  plan.remove(index)
  trip.save_plan(id.strategy, plan)
  selection.deselect()

  // Otherwise the focus would pass to the next clip, and a held Delete key would take them all.
  Window.focus("timeline")
}

pub fn adjust(id: ItemId, grip: Grip, minutes: Int) {
  dragging.cancel()
  save(id, adjusted(trip.document, trip.plan(id.strategy), id, grip, minutes))
}

// A finger has to select a clip or a break before it can drag it.
pub fn grab(id: ItemId, grip: Grip, from: Pointer) {
  dragging.cancel()
  only_selects = from.is_finger and selection.selected != id
  selection.select(id)
  if not only_selects { dragging.begin(id, grip, from) }
}

pub fn let_go(at: Pointer) {
  if dragging.end(at) is some((id, next)) { save(id, next) }
}

fn save(id: ItemId, next: Document) {
  trip.open(next)
  selection.select(id)
}
