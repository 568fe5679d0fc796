// A plan is the clips of sleep and light that are laid over a roster. Suggestions, saved plans and
// edits by hand all go through the methods here, so none of them can put sleep on a duty or a ride.
import json { Json }
import ./clock { Instant, hour }
import ./roster { Duty, Roster }
import ./span { Span }

pub const shortest_clip = 15

pub type Lane = rest | light

pub table Kind | label: Str     | lane: Lane | usual_length: Int {
  sleep        | "Sleep"        | :rest      | 8 * hour
  nap          | "Nap"          | :rest      | 90
  daylight     | "Daylight"     | :light     | 2 * hour
  glasses      | "Dark glasses" | :light     | 2 * hour
}

pub data Clip { kind: Kind, span: Span }
pub Clip is Json

pub type Edge = start | end

pub type Plan {
  pub readonly window: Span,
  pub readonly duties: List<Duty>,
  pub readonly clips: List<Clip>,
}
  claim every clip in @clips {
    @window.covers(clip.span) and clip.span.length() >= shortest_clip
  }
  claim every clip in @clips {
    every duty in @duties { stays_off(clip.span, clip.kind.lane, duty) }
  }
  claim every i, clip in @clips {
    every j, other in @clips {
      i == j or clip.kind.lane != other.kind.lane or clip.span.is_clear_of(other.span)
    }
  }

// No clip overlaps a duty, and sleep doesn't overlap the ride before or after it either.
spec fn stays_off(time: Span, lane: Lane, duty: Duty) -> Bool {
  (before, after) = if lane == :rest { (duty.from.ride, duty.to.ride) } else { (0, 0) }
  time.end <= duty.span.start - before or time.start >= duty.span.end + after
}

// Whether a clip would fit, if there were no others.
pub spec fn Plan.has_time_for(self, clip: Clip) -> Bool {
  clip.span.end - clip.span.start >= shortest_clip
    and @window.covers(clip.span)
    and every duty in @duties { stays_off(clip.span, clip.kind.lane, duty) }
}

pub spec fn Plan.has_room_for(self, clip: Clip) -> Bool {
  @has_time_for(clip) and every other in @clips { are_apart(clip, other) }
}

// The same, if the clip at `moving` is left out.
spec fn Plan.has_room_without(self, moving: Int, clip: Clip) -> Bool {
  @has_time_for(clip) and every i, other in @clips { i == moving or are_apart(clip, other) }
}

pub spec fn are_apart(clip: Clip, other: Clip) -> Bool {
  clip.kind.lane != other.kind.lane or clip.span.is_clear_of(other.span)
}

// Nobody sleeps on the ride, but it's a good time for dark glasses.
fn closed_by(duty: Duty, lane: Lane) -> Span {
  match lane {
    :rest => duty.door_to_door()
    :light => duty.span
  }
}

// Takes as much of each clip as fits. An earlier one wins where two overlap.
pub fn Plan.new(roster: Roster, wanted: [Clip]) -> Plan {
  claim result.duties == roster.duties() and result.window == roster.window()
  claim every clip in result.clips {
    any wish in wanted { clip.kind == wish.kind and wish.span.covers(clip.span) }
  }

  // A clip that fits, and that no earlier one overlaps, is kept whole.
  claim every i, wish in wanted {
    if result.has_time_for(wish) and is_unopposed(wanted, i) { result.clips.has(wish) }
  }

  // If that's so of them all, nothing changes, not even their order.
  claim if every i, wish in wanted { result.has_time_for(wish) and is_unopposed(wanted, i) } {
    result.clips == wanted
  }

  var plan = Plan { window: roster.window(), duties: roster.duties(), clips: [] }
  for done, clip in wanted {
    invariant every part in plan.clips {
      any k in 0..done {
        part.kind == wanted[k].kind and wanted[k].span.covers(part.span)
      }
    }

    invariant every i in 0..done {
      if plan.has_time_for(wanted[i]) and is_unopposed(wanted, i) { plan.clips.has(wanted[i]) }
    }

    invariant if every i in 0..done { plan.has_time_for(wanted[i]) and is_unopposed(wanted, i) } {
      plan.clips == wanted[..done]
    }

    _ = plan.add(clip)
  }

  plan
}

pub spec fn is_unopposed(wanted: [Clip], index: Int) -> Bool {
  every earlier in 0..index { are_apart(wanted[index], wanted[earlier]) }
}

// Only a plan's clips are saved, and they make the same plan again.
pub proof fn reopens_unchanged(roster: Roster, plan: Plan) {
  require plan.duties == roster.duties() and plan.window == roster.window()
  claim Plan(roster, plan.clips) == plan
}

// So they do with more clips after them, if there's room for those.
pub proof fn reopens_with(roster: Roster, plan: Plan, more: [Clip], both: [Clip]) {
  require plan.duties == roster.duties() and plan.window == roster.window()
  require every i, clip in more { plan.has_room_for(clip) and is_unopposed(more, i) }
  require both == plan.clips + more
  claim if Plan(roster, both) returns shown { shown.clips == both }

  prove every clip in both { plan.has_time_for(clip) }
}

// A lane's free time during the span, if the clip at `moving` is left out.
fn Plan.room(self, lane: Lane, during: Span, moving: Int = -1) -> List<Span> {
  claim span.are_in_order(result)
  claim every gap in result { during.covers(gap) }
  claim every gap in result {
    every duty in @duties { stays_off(gap, lane, duty) }
  }

  claim every gap in result {
    every i, clip in @clips {
      i == moving or clip.kind.lane != lane or gap.is_clear_of(clip.span)
    }
  }

  // No room is overlooked.
  claim every clip: Clip {
    if clip.kind.lane == lane and during.covers(clip.span) and @has_room_without(moving, clip) {
      any gap in result { gap.covers(clip.span) }
    }
  }

  var obstacles = @duties.map(duty => closed_by(duty, lane))
  for i, clip in @clips {
    invariant every j in 0..i {
      j == moving or @clips[j].kind.lane != lane or obstacles.has(@clips[j].span)
    }

    invariant every obstacle in obstacles {
      (any duty in @duties { obstacle == closed_by(duty, lane) })
        or (any j, other in @clips {
          j != moving and other.kind.lane == lane and obstacle == other.span
        })
    }

    if i != moving and clip.kind.lane == lane { obstacles.push(clip.span) }
  }

  span.gaps(during, obstacles)
}

// Adds the longest part of the clip that's free. Returns false if that's too short to be a clip.
pub fn Plan.add(edit self, clip: Clip) -> Bool {
  claim @duties == old @duties and @window == old @window
  claim @clips.size == old @clips.size + (if result { 1 } else { 0 })
  claim every i, kept in old @clips { @clips[i] == kept }
  claim if result {
    @clips[@clips.size - 1].kind == clip.kind and clip.span.covers(@clips[@clips.size - 1].span)
  }

  // A clip that's in nobody's way is added whole.
  claim if (old self).has_room_for(clip) { @clips == old @clips + [clip] }

  // Otherwise, no part of it that would fit is longer than the one that's added.
  claim every part: Clip {
    if part.kind == clip.kind and clip.span.covers(part.span) and (old self).has_room_for(part) {
      result
        and @clips[@clips.size - 1].span.end - @clips[@clips.size - 1].span.start
          >= part.span.end - part.span.start
    }
  }

  on_timeline = clip.span.overlap(@window) else return false
  free = @room(clip.kind.lane, on_timeline).max_by(gap => gap.length()) else return false
  if free.length() < shortest_clip { return false }
  @clips.push(Clip { kind: clip.kind, span: free })
  true
}

// Adds a clip of the usual length that starts at `at`, or else as near to there as there's room.
pub fn Plan.add_near(edit self, kind: Kind, at: Instant) -> Bool {
  claim @duties == old @duties and @window == old @window
  claim every i, kept in old @clips { @clips[i] == kept }
  claim @clips.size == old @clips.size + (if result { 1 } else { 0 })
  claim if result { @clips[@clips.size - 1].kind == kind }

  // It's only refused if there's no room anywhere.
  claim result or every clip: Clip { clip.kind != kind or not @has_room_for(clip) }

  usable = @room(kind.lane, @window).filter(gap => gap.length() >= shortest_clip)
  gap = usable.min_by(gap => (gap.nearest_to(at) - at).abs()) else return false
  length = min(kind.usual_length, gap.length())
  @add(Clip { kind, span: gap.fit(at, length) })
}

// Moves a clip to the nearest place where the whole of it fits, which may be beyond a duty.
pub fn Plan.move(edit self, index: Size, start: Instant) {
  require index < @clips.size
  claim @duties == old @duties and @window == old @window
  claim @clips.size == old @clips.size
  claim @clips[index].span.length() == old @clips[index].span.length()
  claim every i, kept in old @clips { i == index or @clips[i] == kept }
  claim @clips[index].kind == old @clips[index].kind

  // There's no nearer place that it would fit.
  claim every other: Clip {
    if other.kind == @clips[index].kind
        and other.span.end - other.span.start == @clips[index].span.end - @clips[index].span.start
        and (old self).has_room_without(index, other) {
      (@clips[index].span.start - start).abs() <= (other.span.start - start).abs()
    }
  }

  length = @clips[index].span.length()
  usable =
    @room(@clips[index].kind.lane, @window, moving: index).filter(gap => gap.length() >= length)
  gap = usable.min_by(gap => (gap.fit(start, length).start - start).abs()) else return
  @clips[index].span = gap.fit(start, length)
}

// Brings one edge of a clip toward `to`, until it meets something or the clip is at its shortest.
pub fn Plan.trim(edit self, index: Size, edge: Edge, to: Instant) {
  require index < @clips.size
  claim @duties == old @duties and @window == old @window
  claim @clips.size == old @clips.size
  claim if edge == :start { @clips[index].span.end == old @clips[index].span.end }
  claim if edge == :end { @clips[index].span.start == old @clips[index].span.start }
  claim every i, kept in old @clips { i == index or @clips[i] == kept }
  claim @clips[index].kind == old @clips[index].kind

  // There's no nearer place for that edge.
  claim every other: Clip {
    if other.kind == @clips[index].kind and (old self).has_room_without(index, other) {
      match edge {
        :start => other.span.end != @clips[index].span.end
          or (@clips[index].span.start - to).abs() <= (other.span.start - to).abs()
        :end => other.span.start != @clips[index].span.start
          or (@clips[index].span.end - to).abs() <= (other.span.end - to).abs()
      }
    }
  }

  now = copy @clips[index].span
  room = @room(@clips[index].kind.lane, @window, moving: index)
  gap = room.first_where(gap => gap.covers(now)) else panic("a clip is in no gap of its own")
  @clips[index].span = match edge {
    :start => Span { start: to.clamp(gap.start, now.end - shortest_clip), end: now.end }
    :end => Span { start: now.start, end: to.clamp(now.start + shortest_clip, gap.end) }
  }
}

pub fn Plan.remove(edit self, index: Size) {
  require index < @clips.size
  claim @duties == old @duties and @window == old @window
  claim @clips == (old @clips)[..index] + (old @clips)[index + 1..]

  _ = @clips.remove(index)
}

// The times of sleep and naps, in order.
pub fn Plan.sleeps(self) -> List<Span> {
  @clips.filter(clip => clip.kind.lane == :rest).map(clip => clip.span).sorted_by(it => it.start)
}

// The sleep and naps in this time, cut to fit it.
pub fn Plan.sleep_during(self, time: Span) -> List<Clip> {
  claim every i, part in result { @has_time_for(part) and is_unopposed(result, i) }
  claim every part in result {
    any clip in @clips { is_sleep_in(part, clip, time) }
  }

  claim every clip in @clips { has_sleep_in(result, clip, time) }

  var parts = List<Clip>()
  for clip in @clips {
    span = clip.span.overlap(time) else continue
    if clip.kind.lane == :rest and span.length() >= shortest_clip {
      parts.push(Clip { kind: clip.kind, span })
    }
  }

  parts
}

// `part` is just what there is of a sleep or a nap in this time, and is long enough to be a clip.
spec fn is_sleep_in(part: Clip, clip: Clip, time: Span) -> Bool {
  clip.kind.lane == :rest
    and part.kind == clip.kind
    and part.span.start == max(clip.span.start, time.start)
    and part.span.end == min(clip.span.end, time.end)
    and part.span.end - part.span.start >= 15
}

spec fn has_sleep_in(parts: [Clip], clip: Clip, time: Span) -> Bool {
  clip.kind.lane != :rest
    or min(clip.span.end, time.end) - max(clip.span.start, time.start) < 15
    or any part in parts { is_sleep_in(part, clip, time) }
}

// The harm, put in the crew's terms: nobody is asleep while they should be reporting for a flight,
// flying it or finishing up after it, or while they're on the way to or from the airport.
pub proof fn nobody_sleeps_at_work(roster: Roster, plan: Plan, clip: Clip, at: Instant) {
  require plan.duties == roster.duties() and plan.clips.has(clip) and clip.span.has(at)
  require clip.kind == :sleep or clip.kind == :nap
  claim every flight in roster.flights { not (flight.departs - 60 <= at < flight.arrives + 30) }
  claim every duty in plan.duties {
    not duty.ride_there().has(at) and not duty.ride_back().has(at)
  }

  // Without this step the search loses its way among the claims of `duties`.
  prove every duty in plan.duties { stays_off(clip.span, :rest, duty) }
}
