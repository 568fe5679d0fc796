import icons { Icon }
import widgets/toasts
import widgets/tooltips
import ./dials/dials { Dials }
import ./icon_button { IconButton }
import ./rules/wording
import ./state/trip
import ./timeline/inspector { Inspector }
import ./timeline/timeline { Timeline, Transport }

view Page() {
  <div class="page">
    <header class="masthead">
      <h1><Icon name={icons.sun_moon}/>"Body Clock Across a Trip"</h1>
      <div class="row actions">
        <IconButton
          label="Undo"
          icon={icons.undo_2}
          disabled={not trip.can_undo}
          on.click={trip.undo()}
        />
        <IconButton
          label="Redo"
          icon={icons.redo_2}
          disabled={not trip.can_redo}
          on.click={trip.redo()}
        />
      </div>
    </header>
    <main>
      <h2 class="route">{wording.route(trip.roster)}</h2>
      <section class="stage" aria-label="Timeline">
        <div class="toolbar"><Transport/><Inspector/></div>
        <Timeline/>
        <Dials/>
      </section>
    </main>
    <toasts.ToastList/>
    <tooltips.Tooltips/>
  </div>
}
