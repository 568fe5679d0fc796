import widgets/toasts
import widgets/tooltips
import ./dials/dials { Dials }
import ./masthead { Masthead }
import ./rules/wording
import ./state/trip
import ./timeline/inspector { Inspector }
import ./timeline/timeline { Timeline, Transport }

view Page() {
  <div class="page">
    <Masthead/>
    <main>
      <h2 class="route">{wording.route(trip.roster)}</h2>
      <section class="stage" aria-label="Timeline">
        <div class="toolbar"><Transport/><Inspector/></div>
        <Timeline/>
        <Dials/>
      </section>
    </main>
    <toasts.ToastList/>
    <tooltips.Tooltips/>
  </div>
}
