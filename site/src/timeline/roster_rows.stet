// The top of the timeline, which both plans share: the local dates, the sky and the roster.
import icons { Icon }
import ../rules/clock { hour }
import ../rules/roster { Flight }
import ../rules/ruler
import ../rules/span { Span }
import ../rules/surroundings
import ../rules/wording
import ../state/selection
import ../state/trip
import ../state/zoom
import ./band { Band, Row, percent }
import ./flight_keys

const tick_pixels = 22.0  // The room that an hour's label needs.

// This is none if there isn't room for even one label a day.
live hours_apart = match zoom.factor {
  zoom.whole_trip => [3, 6, 12, 24].first_where(hours => zoom.pixels(hours * hour) >= tick_pixels)
  zoom.most => some(1)
  else => some(3)
}

live ticks = @hours_apart.map(hours => ruler.ticks(trip.roster, hours)) else []

// The dates below start again at each of these take-offs. A date may be too narrow for a label, so
// these have a row of their own, and each has the room up to the next.
pub view ZoneRow() {
  live flights = trip.roster.flights.filter(flight => flight.changes_zone())

  if not @flights.is_empty() {
    <Row label="Time zone" class="zones">
      for index, flight in @flights key index {
        (from, to) =
          (wording.offset(flight.from.leaving_offset()), wording.offset(flight.to.offset))
        end = @flights.get(index + 1)?.departs else trip.window.end
        <Band class="zone" span={Span { start: flight.departs, end }}>
          <span data-tip="Watches change from {from} to {to} at take-off for {wording.name(flight.to)}">
            <span class="from">"{from} → "</span><b>{to}</b>
          </span>
        </Band>
      }
    </Row>
  }
}

pub view LocalTimeRow() {
  <Row label="Local time" class="local-time">
    for local in ruler.local_days(trip.roster) key local.span.start {
      <Band class="date" span={local.span} data-weekday={wording.weekday(local.date)}>
        <span>{wording.date(local.date)}</span>
      </Band>
    }
    <div class="sky" aria-hidden="true">
      for daytime in surroundings.daytimes(trip.roster, trip.window) key daytime.start {
        <Band class="daytime" span={daytime}/>
      }
      for tick in @ticks key tick.at {
        <span
          class="tick"
          class.in-sun={surroundings.is_sun_up(tick.hour * 60)}
          style.left="{percent(tick.at)}%"
        >
          {tick.hour.zero_pad(2)}
        </span>
      }
    </div>
  </Row>
}

// Each label starts at its change of clocks, and has the room up to the next one.
pub view ClockChangeRow() {
  live stops = trip.roster.flights.map(it => it.to).filter(it => it.clock_change is not none)

  if not @stops.is_empty() {
    <Row label="Clocks" class="clock-changes">
      for index, stop in @stops key index {
        change = stop.clock_change else continue
        end = @stops.get(index + 1)?.clock_change?.at else trip.window.end
        <Band class="clock-change" span={Span { start: change.at, end }}>
          <span data-tip="The clocks in {wording.name(stop)} go {change.direction.name} 1 h: {wording.jump(stop, change)}">
            <b>"Go {change.direction.name} 1 h: "</b> {wording.jump(stop, change)}
          </span>
        </Band>
      }
    </Row>
  }
}

pub view RosterRow() {
  <Row label="Roster" class="roster">
    for duty in trip.roster.duties() key duty.span.start {
      <Band class="ride" span={duty.door_to_door()} data-tip="The ride to or from the airport"/>
      <Band
        class="duty"
        span={duty.span}
        data-tip="On duty for {wording.length(duty.span.length())}"
      />
    }
    for number, flight in trip.roster.flights key number {
      <FlightBox number={number} flight={flight}/>
    }
    for layover in trip.roster.layovers() key layover.span.start {
      <Band class="layover" span={layover.span}>
        <strong>"{wording.length(layover.span.length())} off"</strong>
        <small>"{wording.name(layover.place)}, {wording.offsets(layover.place)}"</small>
      </Band>
    }
  </Row>
}

// A press picks the flight, and goes on to the track underneath, which scrubs.
view FlightBox(number: Size, flight: Flight) {
  live route = wording.flight_route(flight)
  live length = wording.length(flight.air().length())
  live times = "{wording.day_and_time(flight.leaves())} – {wording.day_and_time(flight.lands())}"

  // Escape or another tab can leave the focus on a flight that isn't picked. A key then only picks
  // it.
  fn press(event: KeyEvent) {
    is_picked = selection.picked_flight == number
    match event.key {
      "Enter" | " " => selection.pick_flight(number)
      "ArrowLeft" | "ArrowRight" | "Delete" | "Backspace" if not is_picked =>
        selection.pick_flight(number)
      else => return flight_keys.press(event)
    }

    event.prevent_default()
  }

  <Band
    id="flight-{number}"
    class="flight"
    span={flight.air()}
    data-tip="{@route}, {@length}"
    role="button"
    tabindex="0"
    aria-label="Flight {number + 1}, {@route}, {@times}"
    aria-pressed={selection.picked_flight == number}
    on.focus={selection.pick_flight(number)}
    on.keydown={press(event)}
    on.pointerdown={if event.button == 0 { selection.pick_flight(number) }}
  >
    <strong><Icon name={icons.plane}/><span>{wording.name(flight.to)}</span></strong>
    <small>
      {@length} if flight.crosses_date_line() { " · date line" }
    </small>
  </Band>
}
