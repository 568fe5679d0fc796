// A chart of how the same trip would go if it began at another time of day.
import ../rules/document { Document }
import ../rules/retiming
import ../rules/roster { Roster }
import ../rules/strategy { Strategy }
import ../rules/tiredness { full_scale }
import ../rules/wording
import ../state/trip
import ./chapter { Chapter }

data Peaks { home: Int, adapt: Int }

pub view TakeOffs() {
  live choices = retiming.choices(trip.roster)
  var peaks = List<Peaks>()
  live top = max(full_scale, @peaks.map(it => max(it.home, it.adapt)).max() else 0)

  // That's two dozen runs of the model, so the page gets a frame between them.
  task work_out_peaks {
    restart on @choices

    @peaks.clear()
    for roster in copy @choices {
      _ = await Window.next_frame()
      home = retiming.peak(roster, :home) else return
      adapt = retiming.peak(roster, :adapt) else return
      @peaks.push(Peaks { home, adapt })
    }
  }

  <Chapter
    title="Same hours off, another start"
    lead="Every flight is moved together, so no duty or layover gets longer or shorter. The bars are the peak of tiredness on duty after a layover, with the suggested plans. Pick a take-off time to try it."
  >
    <div class="panel">
      <div class="legend">
        for strategy in Strategy.all {
          <span data-strategy={strategy.name}>{strategy.title}</span>
        }
      </div>
      <div class="chart">
        for index, roster in @choices key index {
          <Choice roster={roster} peaks={@peaks.get(index)} top={@top}/>
        }
      </div>
      <p>"First take-off, {wording.name(trip.roster.home())} time"</p>
    </div>
  </Chapter>
}

view Choice(roster: Roster, peaks: Peaks?, top: Int) {
  live take_off = wording.clock_time(roster.first().leaves().minute)
  live figures = peaks.map(it => ": {it.home} on home time, {it.adapt} adapting") else ""

  <button
    class="plain choice"
    aria-label="Take off at {@take_off}{@figures}"
    aria-pressed={roster == trip.roster}
    on.click={try_out(roster)}
  >
    <span class="bars">
      <Bar strategy={:home} points={peaks?.home} top={top}/>
      <Bar strategy={:adapt} points={peaks?.adapt} top={top}/>
    </span>
    <span class="take-off">{@take_off}</span>
  </button>
}

view Bar(strategy: Strategy, points: Int?, top: Int) {
  <span class="bar" data-strategy={strategy.name} style.height="{100 * (points else 0) / top}%">
    if points is some(peak) { <small>"{peak}"</small> }
  </span>
}

fn try_out(roster: Roster) {
  if roster == trip.roster { return }
  next = Document { roster }
  if not trip.document.has_edits() { return trip.open(next) }
  trip.open_with_promise(next, "Both plans were suggested afresh.", undo_brings: "back your edits")
}
