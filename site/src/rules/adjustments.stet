// Moving or trimming a clip or a break by some minutes, as a drag, a key or a button asks.
import ./break_edits
import ./clock
import ./document { Document }
import ./plan { Plan }
import ./roster { Flight }
import ./strategy { Strategy }

pub const step = 15  // Clips and breaks snap to this many minutes.

// The part of an item that's held.
pub type Grip = whole | start | end

// A clip or a break.
pub type Item = clip(index: Size) | on_board(flight: Size, index: Size)

// Where an item is drawn. A break is drawn in both plans.
pub data ItemId { strategy: Strategy, item: Item }

// `plan` is the one that the document shows for the id's strategy.
pub fn adjusted(before: Document, plan: Plan, id: ItemId, grip: Grip, minutes: Int) -> Document {
  var document = copy before
  match id.item {
    :clip(index) => {
      clips = with_clip_adjusted(plan, index, grip, minutes).clips
      if clips != plan.clips { document.set_edits(id.strategy, clips) }
    }
    :on_board(number, index) => {
      flight = with_break_adjusted(before.roster.flights[number], index, grip, minutes)
      document.roster.set_breaks(number, flight.breaks)
    }
  }

  document
}

fn with_break_adjusted(flight: Flight, index: Size, grip: Grip, minutes: Int) -> Flight {
  time = flight.break_time(index)
  match grip {
    :whole => break_edits.move(flight, index, clock.round_to(time.start + minutes, step))
    :start => break_edits.trim(flight, index, :start, clock.round_to(time.start + minutes, step))
    :end => break_edits.trim(flight, index, :end, clock.round_to(time.end + minutes, step))
  }
}

fn with_clip_adjusted(before: Plan, index: Size, grip: Grip, minutes: Int) -> Plan {
  var plan = copy before
  time = before.clips[index].span
  match grip {
    :whole => plan.move(index, clock.round_to(time.start + minutes, step))
    :start => plan.trim(index, :start, clock.round_to(time.start + minutes, step))
    :end => plan.trim(index, :end, clock.round_to(time.end + minutes, step))
  }

  plan
}
