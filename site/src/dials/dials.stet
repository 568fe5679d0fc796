// The panel under the playhead. It has local time, and a pair of dials for each plan.
import icons { Icon }
import ../rules/body_clock
import ../rules/situation
import ../rules/strategy { Strategy }
import ../rules/wording
import ../state/playhead
import ../state/trip
import ../timeline/item { berth_icon }
import ./faces { BodyFace, LocalFace, TirednessFace }

live place = trip.roster.place_at(playhead.at)
live local = trip.roster.local_time(playhead.at)

pub view Dials() {
  <div class="dials dark">
    <PlanDials strategy={:home}/>
    <div class="local" role="group" aria-label="Local time">
      <h3>"{wording.name(@place)}, {wording.date(@local.date)}"</h3>
      <figure class="local-clock">
        <LocalFace time={@local.minute}/>
        <figcaption>
          <span>"Local time"</span> <b>{wording.clock_time(@local.minute)}</b>
        </figcaption>
      </figure>
      <p>{situation.on_roster(trip.roster, playhead.at)}</p>
    </div>
    <PlanDials strategy={:adapt}/>
  </div>
}

view PlanDials(strategy: Strategy) {
  live forecast = trip.forecast(strategy)
  live body_time = @forecast.body.time_at(playhead.at)
  live points = @forecast.tiredness_at(playhead.at)
  live is_night_duty =
    body_clock.is_night(@body_time) and @forecast.activity_at(playhead.at) == :on_duty

  <div role="group" aria-label="Dials: {strategy.title}" data-strategy={strategy.name}>
    <h3>
      {strategy.title}
      if @is_night_duty {
        <span class="warning-lamp"><Icon name={icons.moon}/>"Duty in body night"</span>
      } else if @forecast.activity_at(playhead.at) is :on_break(berth) {
        <span class="break-lamp" data-kind={berth.name}>
          <Icon name={berth_icon(berth)}/>"{berth.label} break"
        </span>
      }
    </h3>
    <div class="pair">
      <figure class="body-clock">
        <BodyFace time={@body_time} local={@local.minute}/>
        <figcaption><span>"Body time"</span> <b>{wording.clock_time(@body_time)}</b></figcaption>
      </figure>
      <figure class="gauge">
        <TirednessFace points={@points}/>
        <figcaption><span>"Tiredness"</span> <b>"{@points}"</b></figcaption>
      </figure>
    </div>
    <p>
      "Body "
      <span class="gap">{wording.gap(@body_time - @local.minute, wording.name(@place))}</span>
      ". "
      <span class="light-note">{situation.in_light(@forecast, playhead.at)}</span>
      "."
    </p>
  </div>
}
