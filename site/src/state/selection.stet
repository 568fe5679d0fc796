// The clip or the break that's selected, or else the flight that's picked.
import ../rules/adjustments { ItemId }
import ../rules/plan { Clip }
import ../rules/span { Span }
import ../rules/strategy { Strategy }
import ./dragging
import ./trip

// This holds the clip, or the break's time, and not just its position, so that an Undo can't leave
// another one selected. A flight is known by what a move leaves alone.
type Choice =
  | clip(Strategy, Clip)
  | on_board(ItemId, Span)
  | flight(number: Size, from: Text, to: Text, length: Int)

var chosen: Choice? = none

// While an item is dragged its times keep changing, so it's known by the drag.
pub live selected = if dragging.held_item is some(id) { some(id) } else { find_selected() }
pub live picked_flight = find_picked_flight()

fn find_selected() -> ItemId? {
  match try @chosen {
    :clip(strategy, clip) => ItemId {
      strategy,
      item: :clip(try trip.plan(strategy).clips.find(clip)),
    }
    :on_board(id, _) => if choice_of(id) == @chosen { id } else { none }
    :flight(_, _, _, _) => none
  }
}

fn find_picked_flight() -> Size? {
  :flight(number, _, _, _) = try @chosen else return none
  if flight_choice(number) == @chosen { number } else { none }
}

fn flight_choice(number: Size) -> Choice? {
  flight = try trip.roster.flights.get(number)
  :flight(number, flight.from.name, flight.to.name, flight.air().length())
}

fn choice_of(id: ItemId) -> Choice? {
  match id.item {
    :clip(index) => :clip(id.strategy, try trip.plan(id.strategy).clips.get(index))
    :on_board(number, index) => {
      flight = try trip.roster.flights.get(number)
      if index < flight.breaks.size { :on_board(id, flight.break_time(index)) } else { none }
    }
  }
}

pub fn select(id: ItemId) { @chosen = choice_of(id) }

pub fn pick_flight(number: Size) { @chosen = flight_choice(number) }

pub fn element_of(id: ItemId) -> HtmlName {
  match id.item {
    :clip(index) => "clip-{id.strategy.name}-{index}"
    :on_board(flight, index) => "break-{id.strategy.name}-{flight}-{index}"
  }
}

pub fn focus(id: ItemId) { Window.focus(element_of(id)) }

pub fn deselect() { @chosen = none }
