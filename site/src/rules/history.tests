import ./fixtures { between, new_york_and_back }
import ./plan { Clip }

// Each number gives a trip of its own.
fn trip(number: Int) -> Document {
  Document {
    roster: new_york_and_back(),
    home_clips: [Clip { kind: :nap, span: between(number, number) }],
  }
}

fn number_of(document: Document) -> Int {
  (document.home_clips else panic("it should be edited"))[0].span.start
}

// The trips that Undo goes through, from the latest.
fn behind(take history: History) -> List<Int> {
  var numbers = List<Int>()
  while history.can_undo() {
    history.undo()
    numbers.push(number_of(history.present()))
  }

  numbers
}

test "Undo goes back 200 steps, and then only to the promised trips" {
  var history = History(trip(0))
  for number in 1..=300 {
    if number is 11 | 21 { history.promise() }
    history.record(trip(number))
  }

  expect behind(history) == List.filled_by(200, i => 299 - i) + [20, 10]
}

test "a promised trip that's undone past comes after the other steps" {
  var history = History(trip(0))
  history.record(trip(1))
  history.promise()
  history.record(trip(2))
  for _ in 0..2 { history.undo() }
  history.record(trip(3))
  expect behind(history) == [0, 1] and not history.can_redo()
}

type Step = change | promise | hold_key | outside_save | undo | redo | undo_all

// `builds_on` has, for each trip, the last one that another tab saved on the way to it.
test "whatever is done, no promised trip is lost, and no other tab's save is dropped unasked" (
  steps: List<Step>,
) {
  var history = History(trip(0)), promised = List<Int>(), builds_on: List<Int> = [0]
  for step in steps[..min(steps.size, 20)] {
    now = number_of(history.present())
    match step {
      :change | :hold_key => for _ in 0..(if step == :change { 1 } else { 201 }) {
        history.record(trip(builds_on.size))
        builds_on.push(copy builds_on[now])
      }
      :promise => {
        history.promise()
        promised.push(now)
      }
      :outside_save => {
        history.record_outside_save(trip(builds_on.size))
        builds_on.push(builds_on.size)
      }
      :undo | :undo_all => while history.can_undo() {
        (from, asks) = (number_of(history.present()), history.would_undo_outside_save())
        history.undo()
        expect asks == (builds_on[number_of(history.present())] < builds_on[from])
        if asks { promised.push(from) }
        if step == :undo { break }
      }
      :redo => if history.can_redo() { history.redo() }
    }
  }

  history.record(trip(builds_on.size))
  reached = behind(history)
  expect promised.all(number => reached.has(number))
}
