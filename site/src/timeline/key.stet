// What the timeline's colors mean.
import icons { Icon }
import ../rules/on_board { Berth }
import ./item { berth_icon }

pub view Key() {
  <ul class="key" aria-label="Key to the timeline">
    <li><i class="night"></i>"The body's night"</li>
    <li><i class="alarm"></i>"Duty in the body's night"</li>
    for berth in Berth.all {
      <li data-kind={berth.name}>
        <span class="swatch"><Icon name={berth_icon(berth)}/></span>"Break in a {berth.name}"
      </li>
    }
    <li><i class="transfer"></i>"Ride to or from the airport"</li>
    <li><i data-effect="earlier"></i>"Light pulls the clock earlier"</li>
    <li><i data-effect="later"></i>"Light pulls it later"</li>
    <li><i data-effect="held"></i>"At its daily limit"</li>
    <li><i class="other"></i>"The other plan's tiredness"</li>
  </ul>
}
