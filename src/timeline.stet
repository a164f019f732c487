// Converts between the station's wall clock and positions in the recording.
import zone { Zone }
import ./pcm { Rate }
import ./spans { Span }

pub table BadTime | problem: Str {
  malformed       | "isn't a date and time such as 2027-01-07 22:00"
  fractional      | "isn't a whole second"
  ambiguous       | "comes twice, as the clocks go back: add its UTC offset, as in 01:30-04:00"
  skipped         | "never comes, as the clocks go forward"
}

// Whether the zone library reads `text` as just one moment, which is in this second since 1970.
pub spec fn names_second(text: Str, local: Zone, second: Int) -> Bool {
  zone.parse_iso8601(text) is some(parsed)
    and parsed.moment_in(local) is :unique(moment)
    and moment.seconds() == second
}

// Reads a local time, or one with a UTC offset, as seconds since 1970. Times are whole seconds so
// that each falls exactly on a sample.
fn parse_seconds(text: Str, local: Zone) -> Int {
  claim if succeeds { names_second(text, local, result) }

  parsed = zone.parse_iso8601(text) else fail BadTime.malformed
  if parsed.local_time().time.ms != 0 or parsed.extra_nanos != 0 { fail BadTime.fractional }
  match parsed.moment_in(local) {
    :unique(moment) => moment.seconds()
    :ambiguous(_, _) => fail BadTime.ambiguous
    :skipped(_, _) => fail BadTime.skipped
  }
}

pub type Timeline { pub readonly rate: Rate, local: Zone, start_seconds: Int }

// `start` is the time of the recording's first sample.
pub fn Timeline.new(start: Str, take local: Zone, rate: Rate) -> Timeline {
  claim if succeeds {
    result.rate == rate and identical(result.local, local) and result.is_at(start, 0)
  }

  start_seconds = parse_seconds(start, local)
  Timeline { rate, local, start_seconds }
}

// Whether `time` falls on the sample at `position`.
pub spec fn Timeline.is_at(self, time: Str, position: Int) -> Bool {
  position % @rate == 0 and names_second(time, @local, @start_seconds + position / @rate)
}

// This is negative for a time before the recording.
pub fn Timeline.position_of(self, time: Str) -> Int {
  claim if succeeds { @is_at(time, result) }

  (parse_seconds(time, @local) - @start_seconds) * @rate
}

// The local time at a position, rounded down to the second, in a form that `position_of` reads.
pub fn Timeline.time_at(self, position: Int) -> Text {
  moment = Moment.from_seconds(@start_seconds + position.floor_div(@rate))
  comes_twice = @local.to_moment(@local.to_local(moment)) is :ambiguous(_, _)
  @local.format(if comes_twice { "%F %T%:z" } else { "%F %T" }, moment)
}

// What a local clock shows, as seconds since it showed the start of 1970. Unlike a position, it
// jumps when the clocks change.
pub type WallTime = Int

// No zone is further than this from UTC.
const max_offset = 611_999

// What the zone's clocks show in this second since 1970. The bounds are those of a Moment.
spec fn Timeline.wall_time_in(self, second: Int) -> Int {
  moment = Moment.from_seconds(max(-576_460_752_304, min(second, 576_460_752_303)))
  second + @local.offset_at(moment).seconds
}

pub spec fn Timeline.wall_time(self, position: Int) -> Int {
  @wall_time_in(@start_seconds + position.floor_div(@rate))
}

// Whether `position` is the first at which the clock shows `time` or later.
pub spec fn Timeline.first_reaches(self, time: Int, position: Int) -> Bool {
  @wall_time(position) >= time and every earlier: Int {
    if earlier < position { @wall_time(earlier) < time }
  }
}

// Whether `position` starts a second in which the clock shows `time`.
pub spec fn Timeline.comes_to(self, time: Int, position: Int) -> Bool {
  position % @rate == 0 and @wall_time(position) == time
}

// The offset from UTC at some second since 1970, and the first later one that may have another.
data Era { offset: zone.OffsetSeconds, end: Int }

fn Timeline.era_at(self, second: Int) -> Era {
  claim second < result.end
  claim every later in second..result.end { @wall_time_in(later) == later + result.offset }

  moment = Moment.from_seconds(second)
  change = @local.next_change(moment).map(next => next.micros().ceil_div(1_000_000))
  Era { offset: @local.offset_at(moment).seconds, end: change else Int.max_value() }
}

// The first position at which the clock shows `time` or later. That's the first coming of a time
// that comes twice, and the moment of the jump for one that's skipped.
pub fn Timeline.first_reaching(self, time: WallTime) -> Int {
  claim @first_reaches(time, result)

  var second = time - max_offset
  loop {
    invariant every earlier: Int {
      if earlier < second { @wall_time_in(earlier) < time }
    }

    era = @era_at(second)
    reached = max(second, time - era.offset)
    if reached < era.end { return (reached - @start_seconds) * @rate }
    second = era.end
  }
}

// Each position at which the clock comes to `time`.
pub fn Timeline.comings_of(self, time: WallTime) -> List<Int> {
  claim every position: Int { result.has(position) == @comes_to(time, position) }

  var second = time - max_offset, comings = List<Int>()
  while second <= time + max_offset {
    invariant every position: Int {
      comings.has(position)
        == (@comes_to(time, position) and @start_seconds + position.floor_div(@rate) < second)
    }

    era = @era_at(second)
    coming = time - era.offset
    if second <= coming < era.end { comings.push((coming - @start_seconds) * @rate) }
    second = era.end
  }

  comings
}

// Bounds on the wall times during `span`, however the clocks change. They're about a week loose.
pub fn Timeline.times_around(self, span: Span) -> Span {
  claim every position: Int {
    if position >= span.start { @wall_time(position) >= result.start }
  }

  claim every position: Int {
    if position >= span.start - 86_400 * @rate { @wall_time(position) >= result.start - 86_400 }
  }

  claim every position: Int {
    if position <= span.end { @wall_time(position) < result.end }
  }

  Span {
    start: @start_seconds + span.start.floor_div(@rate) - max_offset,
    end: @start_seconds + span.end.floor_div(@rate) + max_offset + 1,
  }
}
