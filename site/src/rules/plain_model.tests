// The teaching model over again, a minute at a time, from README.md and the page's own account of
// it. It calls none of the rules, so that a slip in one of them can't be in both.
import ./on_board { Berth }
import ./plan { Clip, Kind }
import ./roster { Flight, Place }

// Seconds earlier for a minute of indoor light, in each hour from the body's midnight.
const pulls = [-5, -5, -4, -2, 2, 4, 5, 4, 3, 2, 1, 0, 0, 0, 0, 0, 0, 0, 0, -1, -2, -3, -4, -5]

pub data PlainDuty { start: Int, end: Int, places: List<Place> }

// `local` is minutes since 1970 on the crew's watches, and `body` is minutes since its midnight.
// `pull` and `moved` are the seconds by which light would move the clock, and by which it did.
// During a break, `berth` says where it's taken, and the crew isn't on duty.
pub data Reading {
  place: Place,
  local: Int,
  body: Int,
  tiredness: Int,
  is_on_duty: Bool,
  is_asleep: Bool,
  berth: Berth?,
  brightness: Int,
  pull: Int,
  moved: Int,
}

pub fn Reading.is_night(self) -> Bool { @body / 60 is 23 | 0..=6 }

pub data PlainTrip { start: Int, duties: List<PlainDuty>, readings: List<Reading> }

pub fn PlainTrip.at(self, moment: Int) -> Reading { @readings[moment - @start] }

pub fn PlainTrip.count(self, from: Int, to: Int, holds: fn(Reading) -> Bool) -> Int {
  @readings[from - @start..to - @start].count(holds)
}

pub fn PlainTrip.night_minutes(self, duty: PlainDuty) -> Int {
  @count(duty.start, duty.end, reading => reading.is_on_duty and reading.is_night())
}

pub fn PlainTrip.break_minutes(self, duty: PlainDuty) -> Int {
  @count(duty.start, duty.end, reading => reading.berth is not none)
}

pub fn PlainTrip.peak(self, duty: PlainDuty) -> Int {
  worked = @readings[duty.start - @start..duty.end - @start].filter(it => it.is_on_duty)
  worked.map(it => it.tiredness).max() else 0
}

fn duties_of(flights: [Flight]) -> List<PlainDuty> {
  var duties = List<PlainDuty>()
  for i, flight in flights {
    (start, end) = (flight.departs - 60, flight.arrives + 30)
    if i > 0 and start - (flights[i - 1].arrives + 30) - 2 * flight.from.ride < 120 {
      duties[duties.size - 1].end = end
      duties[duties.size - 1].places.push(flight.to)
    } else {
      duties.push(PlainDuty { start, end, places: [flight.from, flight.to] })
    }
  }

  duties
}

fn is_riding(duty: PlainDuty, at: Int) -> Bool {
  duty.start - duty.places[0].ride <= at < duty.start
    or duty.end <= at < duty.end + duty.places[duty.places.size - 1].ride
}

fn is_in(clips: [Clip], kind: Kind, at: Int) -> Bool {
  clips.any(clip => clip.kind == kind and clip.span.start <= at < clip.span.end)
}

fn berth_of(flights: [Flight], at: Int) -> Berth? {
  for flight in flights {
    for taken in flight.breaks {
      begins = flight.departs + taken.start
      if begins <= at and at < begins + taken.length { return taken.berth }
    }
  }

  none
}

// The crew is on home time at `start`, and has been up for eleven hours.
pub fn run(flights: [Flight], clips: [Clip], start: Int, end: Int) -> PlainTrip {
  duties = duties_of(flights)
  var readings = List<Reading>(), shift = 0, debt = 22 * 60
  var earlier_today = 0, later_today = 0
  for at in start..=end {
    place = flights.last_where(flight => flight.departs <= at)?.to else flights[0].from
    var local = at + place.offset
    if place.clock_change is some(change) and at >= change.at {
      local += if change.direction == :forward { 60 } else { -60 }
    }

    body = (at * 60 + flights[0].from.offset * 60 + shift) / 60 % 1440
    berth = berth_of(flights, at)
    is_on_duty = berth is none and duties.any(duty => duty.start <= at < duty.end)
    is_asleep = is_in(clips, :sleep, at) or is_in(clips, :nap, at)
    is_outside = is_in(clips, :daylight, at) or duties.any(duty => is_riding(duty, at))
    var brightness = if is_outside and local % 1440 / 60 is 7..=18 { 6 } else { 1 }
    if is_asleep or berth is not none or is_in(clips, :glasses, at) { brightness = 0 }

    if readings.size >= 1440 {
      earlier_today -= max(readings[readings.size - 1440].moved, 0)
      later_today -= max(-readings[readings.size - 1440].moved, 0)
    }

    pull = pulls[body / 60] * brightness
    moved = pull.clamp(later_today - 5400, 3600 - earlier_today)
    earlier_today += max(moved, 0)
    later_today += max(-moved, 0)
    shift += moved

    from_low_point = min((body - 240).abs(), 1680 - body)
    tiredness = (debt + max(0, 1440 - 3 * from_low_point)) / 60
    reading = Reading {
      place,
      local,
      body,
      tiredness,
      is_on_duty,
      is_asleep,
      berth,
      brightness,
      pull,
      moved,
    }

    rate = if is_on_duty {
      3
    } else if berth == :bunk {
      if reading.is_night() { -4 } else { -2 }
    } else if berth == :seat {
      if reading.is_night() { -2 } else { -1 }
    } else if not is_asleep {
      2
    } else if reading.is_night() {
      -6
    } else {
      -3
    }

    debt = max(0, debt + rate)
    readings.push(reading)
  }

  PlainTrip { start, duties, readings }
}
