// One plan's part of the timeline: its clips, what light does to the clock, and its tiredness.
import icons { Icon }
import ../rules/adjustments { ItemId }
import ../rules/curves
import ../rules/forecast { Forecast }
import ../rules/plan { Kind, Lane }
import ../rules/roster { Duty }
import ../rules/strategy { Strategy }
import ../rules/wording
import ../state/editing
import ../state/trip
import ./band { Band, Row }
import ./item { ItemBox, break_face, clip_face, icon_for }
import ./tiredness_curve { TirednessCurve }

pub view PlanRows(strategy: Strategy) {
  live forecast = trip.forecast(strategy)

  <div class="plan" role="group" aria-label={strategy.title} data-strategy={strategy.name}>
    <Heading strategy={strategy}/>
    <div class="lanes">
      <Backdrop forecast={@forecast}/>
      <Row label="Sleep" class="lane rest">
        <Clips strategy={strategy} lane={:rest}/><Breaks strategy={strategy}/>
      </Row>
      <Row label="Light" class="lane"><Clips strategy={strategy} lane={:light}/></Row>
      <Row label="Clock shift" class="pulls">
        for pull in curves.pulls(@forecast) key pull.span.start {
          <Band
            class="pull"
            class.strong={pull.is_daylight}
            span={pull.span}
            data-effect={pull.effect.name}
          />
        }
      </Row>
      <Row label="Tiredness" class="tiredness">
        <TirednessCurve strategy={strategy}/>
      </Row>
    </div>
  </div>
}

view Heading(strategy: Strategy) {
  <div class="heading">
    <h3>{strategy.title}</h3>
    if trip.document.edits(strategy) is none {
      <span class="origin">"Suggested plan"</span>
    } else {
      <button class="link origin" on.click={trip.reset_plan(strategy)}>
        "Reset to the suggestion"
      </button>
    }
    <div class="adders">
      <span class="origin">"Add" <span class="wide-only">" at the playhead"</span></span>
      for kind in Kind.all {
        <button
          class="ghost small"
          data-kind={kind.name}
          aria-label="{strategy.short_title}: add {kind.label.lower_ascii()}"
          on.click={editing.add(strategy, kind)}
        >
          <span class="swatch"><Icon name={icon_for(kind)}/></span>
          <span class="kind">{kind.label}</span>
        </button>
      }
    </div>
  </div>
}

view Backdrop(forecast: Forecast) {
  <div class="backdrop">
    for night in forecast.body_nights(trip.window) key night.start {
      <Band class="body-night" span={night}/>
    }
    for duty in forecast.plan.duties key duty.span.start {
      <DutyMark forecast={forecast} duty={duty}/>
    }
  </div>
}

view DutyMark(forecast: Forecast, duty: Duty) {
  live night_minutes = forecast.night_minutes(duty.span)
  live has_break =
    trip.roster.flights.any(it => duty.span.has(it.departs) and not it.breaks.is_empty())

  <Band class="ride" span={duty.door_to_door()}/>
  <Band class="on-duty" span={duty.span}/>
  for night in forecast.nights_off_break(duty.span) key night.start {
    <Band class="night-duty" span={night}/>
  }
  <Band class="duty-note" class.under-break={@has_break} span={duty.span}>
    if @night_minutes > 0 {
      <strong><Icon name={icons.moon}/>{wording.length(@night_minutes)}</strong>
      <small>"in body night"</small>
    } else {
      <small>"On duty"</small>
    }
  </Band>
}

view Clips(strategy: Strategy, lane: Lane) {
  for index, clip in trip.plan(strategy).clips key index {
    if clip.kind.lane == lane {
      <ItemBox id={ItemId { strategy, item: :clip(index) }} face={clip_face(clip)}/>
    }
  }
}

view Breaks(strategy: Strategy) {
  for number, flight in trip.shown_roster.flights key number {
    for index in 0..flight.breaks.size {
      <ItemBox
        id={ItemId { strategy, item: :on_board(number, index) }}
        face={break_face(flight, index)}
      />
    }
  }
}
