// The dialog in which flights are entered. It works on a draft, so nothing changes until it's
// saved.
import icons { Icon }
import router
import widgets/dialog
import ./icon_button { IconButton }
import ./rules/on_board { Berth, max_breaks }
import ./rules/roster { Direction, max_flights, release_minutes, report_minutes }
import ./rules/timetable { BreakEntry, ChangeEntry, LengthEntry, LocalEntry, Stop, Timetable }
import ./rules/wording
import ./state/flight_changes
import ./state/trip

pub view FlightForm(on.close) {
  var draft = Timetable.of(trip.roster)
  var was_refused = false
  live problem = problem_with(@draft)
  live has_changes = @draft.has_changes()

  task ask_before_reload {
    run while @has_changes

    await router.ask_before_leaving("Leave without saving the flights?")
  }

  // Escape is easily pressed by mistake, and Undo can't bring a draft back.
  action escape() {
    skip if running

    if not @has_changes or await may_discard() { await on.close() }
  }

  // A stop's button and its fields take each other's place, so each hands the focus on.
  fn add_clock_change(index: Size) {
    @draft.add_clock_change(index)
    Window.focus("clocks-{index}")
  }

  fn remove_clock_change(index: Size) {
    @draft.legs[index].to.clock_change = none
    Window.focus("clocks-{index}")
  }

  fn add_break(index: Size) {
    @draft.add_break(index)
    Window.focus("break-{index}-{@draft.legs[index].breaks.size - 1}")
  }

  fn remove_break(index: Size, turn: Size) {
    _ = @draft.legs[index].breaks.remove(turn)
    Window.focus("add-break-{index}")
  }

  action save() {
    skip if running

    if @problem is not none {
      @was_refused = true
      return
    }

    if await flight_changes.save(@draft) { await on.close() }
  }

  <dialog.AlertDialog class="flight-form" aria-label="Flights" on.close={escape()}>
    <form on.submit={save()}>
      <h2>"Flights"</h2>
      <p class="muted">
        "Enter local times, as they are on the ticket. Duty starts {wording.length(report_minutes)} before take-off, and ends {wording.length(release_minutes)} after landing. The ride is between the airport and the hotel, or home."
      </p>
      <fieldset>
        <legend>"Home base"</legend>
        <div class="fields">
          <StopFields name_label="From" owner="Home" stop={edit @draft.home}/>
        </div>
      </fieldset>
      for index, leg in @draft.legs {
        owner = "Flight {index + 1}"
        <fieldset>
          <legend>{owner} <Reading draft={@draft} index={index}/></legend>
          <div class="fields">
            <StopFields name_label="To" owner={owner} stop={edit @draft.legs[index].to}/>
            <TimeFields
              heading="Leaves {@draft.origin(index).name}"
              name="{owner}: Leaves"
              entry={edit @draft.legs[index].leaves}
            />
            <TimeFields
              heading="Reaches {leg.to.name}"
              name="{owner}: Reaches"
              entry={edit @draft.legs[index].lands}
            />
            <IconButton
              label="Remove flight {index + 1}"
              class="remove"
              icon={icons.trash_2}
              disabled={@draft.legs.size == 1}
              on.click={@draft.remove_leg(index)}
            />
          </div>
          for turn in 0..@draft.legs[index].breaks.size {
            <BreakFields
              id="break-{index}-{turn}"
              owner="{owner}, break {turn + 1}"
              entry={edit @draft.legs[index].breaks[turn]}
              on.remove={remove_break(index, turn)}
            />
          }
          <div class="extras">
            <button
              type="button"
              id="add-break-{index}"
              class="link"
              aria-label="{owner}: Add a break"
              disabled={leg.breaks.size == max_breaks}
              on.click={add_break(index)}
            >
              "Add a break"
            </button>
            if leg.to.clock_change is none and index < @draft.legs.size - 1 {
              <button
                type="button"
                id="clocks-{index}"
                class="link add-change"
                aria-label="{owner}: Add a change of clocks"
                on.click={add_clock_change(index)}
              >
                "Add a change of clocks in {leg.to.name}"
              </button>
            }
          </div>
          if @draft.legs[index].to.clock_change is some(change) {
            <ChangeFields
              id="clocks-{index}"
              place={leg.to.name}
              owner={owner}
              change={edit change}
              on.remove={remove_clock_change(index)}
            />
          }
        </fieldset>
      }
      if @was_refused and @problem is some(message) {
        <p class="alert danger" role="alert">{message}</p>
      }
      <footer>
        <button
          type="button"
          class="add"
          disabled={@draft.legs.size == max_flights}
          on.click={@draft.add_leg()}
        >
          <Icon name={icons.plus}/>"Add a flight"
        </button>
        <button type="button" on.click={on.close()}>"Cancel"</button>
        <button class="primary">"Save flights"</button>
      </footer>
    </form>
  </dialog.AlertDialog>
}

fn may_discard() -> Bool {
  await dialog.confirm(
    "Discard your changes to the flights?",
    accept: "Discard",
    decline: "Keep editing",
    is_destructive: true,
  )
}

fn problem_with(draft: Timetable) -> Text? {
  _ = draft.roster() catch mistake { return mistake.message }
  none
}

// The flight's true length, which is the quickest way to spot a wrong date or zone.
view Reading(draft: Timetable, index: Size) {
  live reading = read_flight(draft, index)

  <span class="reading" class.danger={not @reading.1}>{@reading.0}</span>
}

fn read_flight(draft: Timetable, index: Size) -> (Text, Bool) {
  flight = draft.flight(index) catch mistake { return (mistake.message, false) }
  crossing = if flight.crosses_date_line() { ", across the date line" } else { "" }
  ("{wording.length(flight.air().length())} in the air{crossing}", true)
}

view StopFields(name_label: Str, owner: Str, edit stop: Stop) {
  <label class="place">
    {name_label}
    <input aria-label="{owner}: {name_label}" maxlength="30" value={edit @stop.name}/>
  </label>
  <label>
    "Time zone"
    <select aria-label="{owner}: Time zone" value={edit @stop.offset}>
      for offset in timetable.offset_choices(@stop.offset) {
        <option value="{offset}">{wording.offset(offset)}</option>
      }
    </select>
  </label>
  <label>
    "Ride, min"
    <input aria-label="{owner}: Ride, min" inputmode="numeric" value={edit @stop.ride}/>
  </label>
}

view BreakFields(id: HtmlName, owner: Str, edit entry: BreakEntry, on.remove) {
  <div class="break">
    <label>
      "Break in a"
      <select id={id} aria-label="{owner}: In a" value={edit @entry.berth}>
        for berth in Berth.all { <option value={berth.name}>{berth.label}</option> }
      </select>
    </label>
    <LengthFields heading="Starts after take-off" name="{owner}: Starts" entry={edit @entry.start}/>
    <LengthFields heading="Lasts" name="{owner}: Lasts" entry={edit @entry.length}/>
    <IconButton label="{owner}: Remove" icon={icons.x} on.click={on.remove()}/>
  </div>
}

view LengthFields(heading: Str, name: Str, edit entry: LengthEntry) {
  <div class="how-long">
    <span>{heading}</span>
    <input aria-label="{name}, hours" inputmode="numeric" value={edit @entry.hours}/>
    "h"
    <input aria-label="{name}, minutes" inputmode="numeric" value={edit @entry.minutes}/>
    "min"
  </div>
}

view ChangeFields(id: HtmlName, place: Str, owner: Str, edit change: ChangeEntry, on.remove) {
  <div class="clock-change">
    <label>
      <span>"Clocks in {place} go"</span>
      <select id={id} aria-label="{owner}: Clocks go" value={edit @change.direction}>
        <option value={Direction.forward.name}>"Forward 1 h"</option>
        <option value={Direction.back.name}>"Back 1 h"</option>
      </select>
    </label>
    <TimeFields
      heading="At, by the clocks before the change"
      name="{owner}: Clocks change"
      entry={edit @change.when}
    />
    <IconButton label="{owner}: Remove the change of clocks" icon={icons.x} on.click={on.remove()}/>
  </div>
}

view TimeFields(heading: Str, name: Str, edit entry: LocalEntry) {
  <div class="when">
    <span>{heading}</span>
    <input type="date" aria-label="{name}, date" value={edit @entry.date}/>
    <input type="time" aria-label="{name}, time" value={edit @entry.time}/>
  </div>
}
