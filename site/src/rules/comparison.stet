// The figures by which two plans are compared.
import ./advice
import ./clock { Instant, MinuteOfDay, hour }
import ./forecast { Forecast }
import ./roster { Duty, Flight, Layover, Roster }
import ./span
import ./strategy { Strategy }
import ./tiredness { Points }

// A smaller lead than this is within what a teaching model can tell apart.
pub const clear_lead = 3

pub data DutyReport { break_minutes: Int, night_minutes: Int, peak: Points, worst_moment: Instant }

pub fn duty_report(forecast: Forecast, duty: Duty) -> DutyReport {
  claim result.break_minutes
    == range_list(duty.span.start, duty.span.end).count(at => forecast.is_on_break(at))
  claim result.night_minutes == forecast.night_minutes(duty.span)
  claim result.peak == forecast.peak_tiredness(duty.span)
  claim result.worst_moment == forecast.worst_moment(duty.span)

  worst_moment = forecast.worst_moment(duty.span)
  peak = forecast.tiredness_at(worst_moment)
  break_minutes = span.runs(duty.span, at => forecast.is_on_break(at)).sum(run => run.length())
  DutyReport { break_minutes, night_minutes: forecast.night_minutes(duty.span), peak, worst_moment }
}

pub data LayoverReport {
  body_starts: MinuteOfDay,
  body_ends: MinuteOfDay,
  slept: Int,
  slept_at_night: Int,
  tiredness_after: Points,
}

pub fn layover_report(forecast: Forecast, layover: Layover) -> LayoverReport {
  sleeps = forecast.plan.sleeps().filter_map(sleep => sleep.overlap(layover.span))
  LayoverReport {
    body_starts: forecast.body.time_at(layover.span.start),
    body_ends: forecast.body.time_at(layover.span.end),
    slept: sleeps.sum(sleep => sleep.length()),
    slept_at_night: sleeps.sum(sleep => forecast.night_minutes(sleep)),
    tiredness_after: forecast.tiredness_at(layover.span.end),
  }
}

// The highest tiredness on any duty that follows a layover, or none if there's no layover. The
// first duty is left out, since how a layover is handled can't change it.
pub fn peak_after_layovers(forecast: Forecast) -> Points? {
  spec duties = forecast.plan.duties
  claim (result is none) == (duties.size == 1)
  claim if result is some(peak) {
    (every i in 1..duties.size { forecast.peak_tiredness(duties[i].span) <= peak })
      and any i in 1..duties.size { forecast.peak_tiredness(duties[i].span) == peak }
  }

  forecast.plan.duties[1..].map(duty => forecast.peak_tiredness(duty.span)).max()
}

pub fn fresher(home_peak: Points, adapt_peak: Points) -> Strategy? {
  claim if result == :home { home_peak < adapt_peak }
  claim if result == :adapt { adapt_peak < home_peak }
  claim (result is none) == ((home_peak - adapt_peak).abs() < 3)

  if (home_peak - adapt_peak).abs() < clear_lead { return none }
  if home_peak < adapt_peak { :home } else { :adapt }
}

pub fn verdict(home: Forecast, adapt: Forecast) -> Text {
  (some(home_peak), some(adapt_peak)) = (peak_after_layovers(home), peak_after_layovers(adapt))
    else return "This trip has no layover to compare. Add a later flight, with time at a hotel before it."

  winner = match fresher(home_peak, adapt_peak) {
    some(:home) => "Staying on home time leaves the crew fresher."
    some(:adapt) => "Adapting leaves the crew fresher."
    none => "There's little between the two plans."
  }

  "{winner} On duty after a layover, tiredness peaks at {home_peak} on home time and {adapt_peak} when adapting."
}
