// The model, in words and one chart. Every number comes from the rules, so the two can't drift
// apart.
import ../keys { KeyList }
import ../rules/body_clock { Light, low_point, most_earlier, most_later, night_ends, night_starts }
import ../rules/clock { hour }
import ../rules/on_board { Berth }
import ../rules/surroundings { sunrise, sunset }
import ../rules/tiredness
import ../rules/wording { clock_time, length }
import ./chapter { Chapter }

pub view Model() {
  <Chapter
    title="How the model works"
    lead="It's a simple model for teaching, and its numbers are round ones. It isn't medical advice or a fatigue risk tool, and it says nothing about whether a roster is safe or legal."
  >
    <div class="notes">
      <div class="panel">
        <h3>"Light moves the clock"</h3>
        <PullChart/>
        <p>
          "Light before the body's low point at {clock_time(low_point)} moves the clock later, and light after it moves the clock earlier. In any 24 hours it moves at most {length(most_later / 60)} later or {length(most_earlier / 60)} earlier."
        </p>
        <p>
          "Daylight needs a clip or a ride while the sun is up, from {clock_time(sunrise)} to {clock_time(sunset)}. Any other waking hour is indoor light, which is {Light.daylight.brightness} times weaker. Sleep, a break on board and dark glasses shut out both."
        </p>
      </div>
      <div class="panel">
        <h3>"Tiredness builds up"</h3>
        <dl class="rates">
          <Rate points="+{tiredness.awake_rate}">"for an hour awake"</Rate>
          <Rate points="+{tiredness.duty_rate}">"for an hour on duty, outside a break"</Rate>
          <Rate points="−{tiredness.night_sleep_rate}">
            "for an hour of sleep or nap in the body's night, from {clock_time(night_starts)} to {clock_time(night_ends)}"
          </Rate>
          <Rate points="−{tiredness.day_sleep_rate}">"for one in the body's day"</Rate>
          for berth in Berth.all {
            <Rate points="−{tiredness.break_rate(berth, true)}">
              "for an hour's break in a {berth.name} in the body's night, and −{tiredness.break_rate(berth, false)} in its day"
            </Rate>
          }
        </dl>
        <p>
          "A break doesn't shorten its duty, but it doesn't count as duty in the body's night, or for the duty's peak."
        </p>
        <p>
          "On top of that, the body has a daily low, which adds up to {tiredness.deepest_dip} points at {clock_time(low_point)} by its own clock. An ordinary day at home ends at about 40."
        </p>
        <p>
          "Local time is what the crew's watches say, and they change them at take-off, or when the clocks change at a stop."
        </p>
      </div>
      <div class="panel keys">
        <h3>"Keys"</h3>
        <KeyList/>
        <p>
          "Click a clip or tab to it, and "
          <kbd>"←"</kbd>
          " and "
          <kbd>"→"</kbd>
          " move it. Hold "
          <kbd>"Shift"</kbd>
          " to trim its end, or "
          <kbd>"Alt"</kbd>
          " to trim its start. "
          <kbd>"Delete"</kbd>
          " removes it. A break is moved and trimmed in the same way, and removed in Edit flights."
        </p>
        <p>
          "Click a flight or tab to it, and "
          <kbd>"←"</kbd>
          " and "
          <kbd>"→"</kbd>
          " move it by a quarter of an hour, or with "
          <kbd>"Shift"</kbd>
          " by an hour. It's removed in Edit flights."
        </p>
      </div>
    </div>
  </Chapter>
}

view Rate(points: Str, children: view()) {
  <dt>{points}</dt>
  <dd>children()</dd>
}

// Each bar is the minutes by which an hour of daylight moves the clock, at that body time.
view PullChart() {
  <svg
    viewBox="0 -44 288 100"
    role="img"
    aria-label="The pull of daylight at each hour of the body's day"
  >
    for column in 0..24 {
      body_hour = (column + 16) % 24
      pull = body_clock.pull(:daylight, body_hour * hour)
      if body_clock.is_night(body_hour * hour) {
        <rect
          class="night"
          x={column * 12}
          y="-40"
          width="12"
          height="80"
          shape-rendering="crispEdges"
        />
      }
      <rect
        class="pull"
        data-effect={if pull > 0 { "earlier" } else { "later" }}
        x={column * 12 + 1}
        y={min(0, -pull)}
        width="10"
        height={pull.abs()}
      />
      if body_hour % 4 == 0 and column > 0 {
        <text x={column * 12} y="52">{clock_time(body_hour * hour)}</text>
      }
    }
    <line x2="288"/>
    <text data-effect="earlier" x="226" y="-24">"Earlier"</text>
    <text data-effect="later" x="44" y="28">"Later"</text>
  </svg>
}
