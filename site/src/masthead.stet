// The page's title, and the buttons that act on the whole trip.
import icons { Icon }
import widgets/menus
import ./flight_form { FlightForm }
import ./icon_button { IconButton }
import ./rules/document { Document }
import ./rules/examples { Example }
import ./state/sharing
import ./state/trip

pub view Masthead() {
  var is_editing_flights = false

  <header class="masthead">
    <h1><Icon name={icons.sun_moon}/>"Body Clock Across a Trip"</h1>
    <div class="row actions">
      <IconButton
        label="Undo"
        icon={icons.undo_2}
        disabled={not trip.can_undo}
        on.click={trip.undo()}
      />
      <IconButton
        label="Redo"
        icon={icons.redo_2}
        disabled={not trip.can_redo}
        on.click={trip.redo()}
      />
      <IconButton label="Copy link" icon={icons.link} on.click={sharing.copy_link()}/>
      <menus.Menu>
        view label() { "Examples" <Icon name={icons.chevron_down}/> }
        for example in Example.all {
          <menus.MenuItem on.click={open_example(example)}>{example.title}</menus.MenuItem>
        }
      </menus.Menu>
      <button on.click={@is_editing_flights = true}>
        <Icon name={icons.plane}/>"Edit flights"
      </button>
    </div>
  </header>
  if @is_editing_flights { <FlightForm on.close={@is_editing_flights = false}/> }
}

action open_example(example: Example) {
  skip if running

  next = Document { roster: example.roster() }
  if not trip.is_own_work { return trip.open(next) }
  if await trip.may_replace_with(next) {
    trip.open_with_promise(next, "The example has replaced your trip.", undo_brings: "it back")
  }
}
