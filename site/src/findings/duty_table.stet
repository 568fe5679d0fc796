// The two plans side by side, duty by duty.
import fields
import icons { Icon }
import extra/data_table
import ../rules/clock { Instant }
import ../rules/comparison
import ../rules/roster { Duty }
import ../rules/strategy { Strategy }
import ../rules/tiredness { full_scale }
import ../rules/wording
import ../state/playhead
import ../state/trip
import ./chapter { Chapter }

pub data DutyRow {
  route: Text,
  starts: Instant,
  length: Int,
  rest: Int,
  home_night: Int,
  adapt_night: Int,
  home_peak: Int,
  adapt_peak: Int,
}

pub DutyRow is fields.Fields

fn row_for(duty: Duty) -> DutyRow {
  home = comparison.duty_report(trip.forecast(:home), duty)
  adapt = comparison.duty_report(trip.forecast(:adapt), duty)
  DutyRow {
    route: wording.duty_route(trip.roster, duty),
    starts: duty.span.start,
    length: duty.span.length(),
    rest: home.break_minutes,
    home_night: home.night_minutes,
    adapt_night: adapt.night_minutes,
    home_peak: home.peak,
    adapt_peak: adapt.peak,
  }
}

pub view DutyTable() {
  live has_breaks = trip.roster.flights.any(flight => not flight.breaks.is_empty())
  live columns = [
    data_table.column("route", "Duty"),
    data_table.column("starts", "Starts, local time"),
    data_table.column("length", "Length", numeric: true),
    data_table.column("rest", "Rest on board", numeric: true),
    data_table.column("home_night", "Body night, home time", numeric: true),
    data_table.column("adapt_night", "Body night, adapting", numeric: true),
    data_table.column("home_peak", "Peak, home time", numeric: true),
    data_table.column("adapt_peak", "Peak, adapting", numeric: true),
  ].filter(column => column.field != "rest" or @has_breaks)
  live rows = trip.roster.duties().map(duty => row_for(duty))
  live table = data_table.table(@rows, row => "{row.starts}", @columns)

  <Chapter
    title="Duty by duty"
    lead="How much of each duty falls in the body's night, and how high tiredness gets. Pick a peak to see it on the dials."
  >
    <div class="panel">
      <data_table.Table table={@table} label="Duties">
        view cell(row, field) {
          match field {
            "route" => <strong>{row.route}</strong>
            "starts" => "{wording.local_moment(trip.roster, row.starts)}"
            "length" => "{wording.length(row.length)}"
            "rest" => <Rest minutes={row.rest}/>
            "home_night" => <NightMinutes minutes={row.home_night}/>
            "adapt_night" => <NightMinutes minutes={row.adapt_night}/>
            "home_peak" => <Peak row={row} strategy={:home} points={row.home_peak}/>
            else => <Peak row={row} strategy={:adapt} points={row.adapt_peak}/>
          }
        }
      </data_table.Table>
      <p class="homecoming">
        "When the last duty ends, the body is {homecoming(:home)} on the home time plan, and {homecoming(:adapt)} after adapting."
      </p>
    </div>
  </Chapter>
}

view Rest(minutes: Int) {
  if minutes == 0 { <span class="muted">"None"</span> } else { "{wording.length(minutes)}" }
}

view NightMinutes(minutes: Int) {
  if minutes == 0 {
    <span class="muted">"None"</span>
  } else {
    <span class="badge danger"><Icon name={icons.moon}/>{wording.length(minutes)}</span>
  }
}

view Peak(row: DutyRow, strategy: Strategy, points: Int) {
  live is_off_scale = points > full_scale
  live remark = if @is_off_scale { ", off the scale" } else { "" }

  fn show() {
    duty = trip.roster.duties().first_where(duty => duty.span.start == row.starts) else return
    playhead.go_to(trip.forecast(strategy).worst_moment(duty.span))
    Window.scroll_to("stage")
  }

  <button
    class="plain peak"
    data-strategy={strategy.name}
    aria-label="{points}, the peak of {row.route}, {strategy.short_title}{@remark}"
    on.click={show()}
  >
    <span class="scale" class.off-scale={@is_off_scale}>
      <span class="meter">
        <span style.width="{100 * min(points, full_scale) / full_scale}%"></span>
      </span>
      if @is_off_scale { <small>"Off the scale"</small> }
    </span>
    <b>"{points}"</b>
  </button>
}

fn homecoming(strategy: Strategy) -> Text {
  last = trip.roster.last()
  body_offset = trip.forecast(strategy).body.offset_at(last.working_time().end)
  wording.gap(body_offset - last.to.offset, wording.name(last.to))
}
