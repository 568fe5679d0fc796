import icons { Icon }
import widgets/tooltips
import ./dials/dials { Dials }
import ./rules/wording
import ./state/trip
import ./timeline/timeline { Timeline, Transport }

view Page() {
  <div class="page">
    <header class="masthead">
      <h1><Icon name={icons.sun_moon}/>"Body Clock Across a Trip"</h1>
    </header>
    <main>
      <h2 class="route">{wording.route(trip.roster)}</h2>
      <section class="stage" aria-label="Timeline">
        <div class="toolbar"><Transport/></div>
        <Timeline/>
        <Dials/>
      </section>
    </main>
    <tooltips.Tooltips/>
  </div>
}
