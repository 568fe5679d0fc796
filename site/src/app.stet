import widgets/dialog
import widgets/toasts
import widgets/tooltips
import ./dials/dials { Dials }
import ./findings/duty_table { DutyTable }
import ./findings/layovers { Layovers }
import ./findings/model { Model }
import ./findings/take_offs { TakeOffs }
import ./keys
import ./masthead { Masthead }
import ./rules/comparison
import ./rules/wording
import ./state/trip
import ./timeline/inspector { Inspector }
import ./timeline/key { Key }
import ./timeline/timeline { Timeline, Transport }

view Page() {
  <div class="page" on.keydown={keys.press(event)}>
    <Masthead/>
    <main>
      <h2 class="route">{wording.route(trip.roster)}</h2>
      <p class="verdict">{comparison.verdict(trip.forecast(:home), trip.forecast(:adapt))}</p>
      <section id="stage" class="stage" aria-label="Timeline">
        <div class="toolbar"><Transport/><Inspector/></div>
        <Timeline/>
        <Dials/>
      </section>
      <Key/>
      if not trip.roster.layovers().is_empty() { <Layovers/><TakeOffs/> }
      <DutyTable/>
      <Model/>
    </main>
    <dialog.ConfirmDialog/>
    <toasts.ToastList/>
    <tooltips.Tooltips/>
  </div>
}
