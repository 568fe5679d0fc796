// Each layover as the local clocks see it, and as the body does under each plan.
import ../rules/comparison
import ../rules/roster { Layover }
import ../rules/strategy { Strategy }
import ../rules/surroundings
import ../rules/wording
import ../state/trip
import ../timeline/band { Band }
import ./chapter { Chapter }

pub view Layovers() {
  <Chapter
    title="Why equal hours off feel different"
    lead="Sleep in the body's night does twice as much good as sleep in its day. So it matters where the hours off fall on the body's clock, which is shaded here where it's night."
  >
    <div class="cards">
      for layover in trip.roster.layovers() key layover.span.start {
        <LayoverCard layover={layover}/>
      }
    </div>
  </Chapter>
}

view LayoverCard(layover: Layover) {
  <article class="panel">
    <h3>"{wording.length(layover.span.length())} off in {wording.name(layover.place)}"</h3>
    <div class="line">
      <strong>"Local time"</strong>
      <span class="times">{wording.local_span(trip.roster, layover.span)}</span>
      <div class="strip sky">
        for daytime in surroundings.daytimes(trip.roster, layover.span) key daytime.start {
          <Band class="daytime" span={daytime} within={layover.span}/>
        }
      </div>
      if layover.place.clock_change is some(change) {
        <p class="clock-change">
          "The clocks go {change.direction.name} 1 h: {wording.jump(layover.place, change)}."
        </p>
      }
    </div>
    for strategy in Strategy.all { <BodyLine layover={layover} strategy={strategy}/> }
  </article>
}

view BodyLine(layover: Layover, strategy: Strategy) {
  live forecast = trip.forecast(strategy)
  live report = comparison.layover_report(@forecast, layover)

  <div class="line" data-strategy={strategy.name}>
    <strong>{strategy.title}</strong>
    <span class="times">
      "Feels like {wording.clock_time(@report.body_starts)} – {wording.clock_time(@report.body_ends)}"
    </span>
    <div class="strip">
      for night in @forecast.body_nights(layover.span) key night.start {
        <Band class="night" span={night} within={layover.span}/>
      }
      for index, clip in @forecast.plan.clips key index {
        if clip.kind.lane == :rest and layover.span.covers(clip.span) {
          <Band class="slept" data-kind={clip.kind.name} span={clip.span} within={layover.span}/>
        }
      }
    </div>
    <dl>
      <div><dt>"Sleep"</dt><dd>{wording.length(@report.slept)}</dd></div>
      <div><dt>"Of that, in body night"</dt><dd>{wording.length(@report.slept_at_night)}</dd></div>
      <div><dt>"Tiredness at the end"</dt><dd>"{@report.tiredness_after}"</dd></div>
    </dl>
  </div>
}
