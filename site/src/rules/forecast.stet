// Runs the model over a whole trip, and answers questions about any minute of it.
import ./body_clock { BodyClock }
import ./clock { Instant }
import ./plan { Plan }
import ./roster { Roster }
import ./span { Span }
import ./surroundings
import ./tiredness { Activity, Points }

pub type Forecast {
  pub readonly plan: Plan,
  pub readonly body: BodyClock,
  activities: List<Activity>,
  debts: List<Int>,
}
  claim @body.start == @plan.window.start
  claim @body.lights.size == @plan.window.end - @plan.window.start + 1
  claim @activities.size == @body.lights.size and @debts.size == @body.lights.size

pub fn Forecast.new(roster: Roster, plan: Plan) -> Forecast {
  proved require plan.duties == roster.duties() and plan.window == roster.window()
  claim result.plan == plan

  // The body starts on home time, and spends each minute in that minute's light. BodyClock's own
  // claims say how that moves it.
  claim result.body.offset_at(plan.window.start) == roster.flights[0].from.offset
  claim every at in plan.window.start..=plan.window.end {
    result.light_at(at) == surroundings.light_at(roster, plan, at)
  }

  claim every at in plan.window.start..=plan.window.end {
    result.activity_at(at) == surroundings.activity_at(roster, plan.duties, plan.clips, at)
  }

  // The debt starts at 22 points, and each minute changes it by that minute's activity and body
  // time.
  claim result.debts[0] == 22 * 60
  claim every i in 1..result.debts.size {
    result.debts[i] == debt_after(result.body, result.activities, result.debts, i - 1)
  }

  var body = BodyClock(plan.window.start, roster.home().offset)
  var activities = List<Activity>(), debts = List<Int>(), debt = tiredness.evening_debt
  minutes = surroundings.by_minute(roster, plan)
  for done, minute in minutes {
    // The clock stays the one that began on home time.
    invariant body.start == plan.window.start and body.home == roster.flights[0].from.offset
    invariant body.lights.size == done and activities.size == done and debts.size == done
    invariant every i in 0..done {
      body.lights[i] == surroundings.light_at(roster, plan, plan.window.start + i)
    }

    invariant every i in 0..done { activities[i] == minutes[i].activity }
    invariant if done == 0 {
      debt == 22 * 60
    } else {
      debts[0] == 22 * 60 and debt == debt_after(body, activities, debts, done - 1)
    }

    // `debt` is the next entry, and each one so far followed from the one before it.
    invariant every i in 1..done { debts[i] == debt_after(body, activities, debts, i - 1) }

    activities.push(minute.activity)
    debts.push(debt)
    debt = tiredness.debt_after_minute(debt, minute.activity, body.time_at(body.now()))
    body.spend_minute(minute.light())
  }

  Forecast { plan, body, activities, debts }
}

spec fn debt_after(body: BodyClock, activities: [Activity], debts: [Int], minute: Int) -> Int {
  tiredness.debt_after_minute(debts[minute], activities[minute], body.time_at(body.start + minute))
}

pub fn Forecast.activity_at(self, at: Instant) -> Activity { @activities[at - @body.start] }

pub fn Forecast.tiredness_at(self, at: Instant) -> Points {
  claim result == tiredness.points(@debts[at - @plan.window.start], @body.time_at(at))

  tiredness.points(@debts[at - @body.start], @body.time_at(at))
}

pub fn Forecast.is_on_break(self, at: Instant) -> Bool {
  claim result == (@activity_at(at) == :on_break(:bunk) or @activity_at(at) == :on_break(:seat))

  @activity_at(at) is :on_break(_)
}

// The first minute of a duty at which tiredness is at its highest, leaving out its breaks. No duty
// starts with a break.
pub fn Forecast.worst_moment(self, during: Span) -> Instant {
  require not @is_on_break(during.start)
  claim during.start <= result < max(during.end, during.start + 1) and not @is_on_break(result)
  claim every at in during.start..result {
    @is_on_break(at) or @tiredness_at(at) < @tiredness_at(result)
  }

  claim every at in result..during.end {
    @is_on_break(at) or @tiredness_at(at) <= @tiredness_at(result)
  }

  var worst = during.start
  for at in during.start..during.end {
    if not @is_on_break(at) and @tiredness_at(at) > @tiredness_at(worst) { worst = at }
  }

  worst
}

pub fn Forecast.peak_tiredness(self, during: Span) -> Points {
  claim if during.start < during.end { @is_peak(result, during) }

  @tiredness_at(@worst_moment(during))
}

// Outside its breaks, tiredness reaches `points` at some minute of the span, and is never higher.
pub spec fn Forecast.is_peak(self, points: Int, during: Span) -> Bool {
  (every at in during.start..during.end { @is_on_break(at) or @tiredness_at(at) <= points })
    and any at in during.start..during.end { not @is_on_break(at) and @tiredness_at(at) == points }
}

// The highest tiredness anywhere on the timeline, even during a break.
pub fn Forecast.highest_tiredness(self) -> Points {
  claim every at in @plan.window.start..@plan.window.end { @tiredness_at(at) <= result }

  var highest = 0
  for at in @plan.window.start..@plan.window.end { highest = max(highest, @tiredness_at(at)) }
  highest
}

pub spec fn Forecast.is_body_night(self, at: Instant) -> Bool {
  not (7 * 60 <= @body.time_at(at) < 23 * 60)
}

// The parts of the span that fall in the body's night.
pub fn Forecast.body_nights(self, during: Span) -> List<Span> {
  claim every night in result { during.covers(night) }
  claim every at in during.start..during.end {
    @is_body_night(at) == any night in result { night.start <= at < night.end }
  }

  span.runs(during, at => body_clock.is_night(@body.time_at(at)))
}

// The same, less any breaks. Of a duty, these are the parts that are marked.
pub fn Forecast.nights_off_break(self, during: Span) -> List<Span> {
  claim every night in result { during.covers(night) }
  claim every at in during.start..during.end {
    (@is_body_night(at) and not @is_on_break(at))
      == any night in result { night.start <= at < night.end }
  }

  span.runs(during, at => body_clock.is_night(@body.time_at(at)) and not @is_on_break(at))
}

pub fn Forecast.night_minutes(self, during: Span) -> Int {
  claim result
    == range_list(during.start, during.end).count(at => @is_body_night(at) and not @is_on_break(at))

  @nights_off_break(during).sum(night => night.length())
}

// What light does to the clock in one minute. It's `held` if the daily limit stops it.
pub type Effect = still | earlier | later | held

pub fn Forecast.effect_at(self, at: Instant) -> Effect {
  moved = @body.shift_at(at + 1) - @body.shift_at(at)
  if moved > 0 { return :earlier }
  if moved < 0 { return :later }
  if body_clock.pull(@light_at(at), @body.time_at(at)) == 0 { :still } else { :held }
}

pub fn Forecast.light_at(self, at: Instant) -> body_clock.Light { @body.lights[at - @body.start] }
