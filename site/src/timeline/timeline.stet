// The timeline: the roster, with both plans under it.
import ./roster_rows { LocalTimeRow, RosterRow }

pub view Timeline() {
  <div id="timeline" class="scroller">
    <div class="canvas">
      <LocalTimeRow hours_apart={3}/>
      <RosterRow/>
    </div>
  </div>
}
