// The timeline: the roster, with both plans under it.
import ../rules/strategy { Strategy }
import ./plan_rows { PlanRows }
import ./roster_rows { LocalTimeRow, RosterRow }

pub view Timeline() {
  <div id="timeline" class="scroller">
    <div class="canvas">
      <LocalTimeRow hours_apart={3}/>
      <RosterRow/>
      for strategy in Strategy.all { <PlanRows strategy={strategy}/> }
    </div>
  </div>
}
