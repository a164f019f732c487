// Tells a lost input from a quiet passage. Both are quiet, but a performance keeps changing, while
// a lost input leaves nothing, or a hiss or a hum that holds steady, or keeps dropping out.
import ./meter
import ./notes
import ./passages
import ./pcm { Frame, Rate }
import ./spans { Span, are_separate, includes, is_covered, lies_within }
import ./symptoms
import ./texture { Texture }

const faint = meter.power_at(-50.0)
const soft = meter.power_at(-40.0)
const moderate = meter.power_at(-25.0)

// All sounds below this count as the same, since none of them can be heard.
const inaudible = meter.power_at(-70.0)

// A steady sound keeps its texture. Its whole level may wander by 10 dB, as rumble's does.
const wander_ratio = 10.0

// Some windows may stray, so that a tick or a record's run-out groove can't hide a lost input.
const stray_percent = 8

// The loudest part may step to another note and back in 5 s, as for a beep. Any more is a tune.
const step_percent = 4

// One window. If it's too loud to be part of a lost input, only its power is measured.
type Sound {
  power: F64,
  texture: Texture,
  is_step: Bool = false,  // whether its loudest part has just moved to a new note
}
  claim not (@is_step and @power < inaudible)

fn Sound.is_as_loud_as(self, other: Sound) -> Bool {
  max(@power, other.power) <= wander_ratio * min(@power, other.power) or @is_inaudible_with(other)
}

fn Sound.is_inaudible_with(self, other: Sound) -> Bool { max(@power, other.power) < inaudible }

fn Sound.is_like(self, other: Sound) -> Bool {
  @is_inaudible_with(other) or (@is_as_loud_as(other) and @texture.is_like(other.texture))
}

// Sound is dead air if it stays steady for `seconds`, from a start below `ceiling`.
type Rule { ceiling: F64, seconds: Int }

// A louder sound is likelier to be a held note, so it has to last longer.
const rules: List<Rule> = [
  Rule { ceiling: faint, seconds: symptoms.min_dead_air_seconds },
  Rule { ceiling: soft, seconds: 30 },
]

// A station's processing can lift a lost input to an ordinary level. That's a drone: sound that
// goes on meeting this rule for minutes.
const drone_rule = Rule { ceiling: moderate, seconds: 30 }
const drone_seconds = 120

// A hole is inaudible throughout. Holes that are close together make a run of dropouts.
const hole_windows = 2 * pcm.windows_per_second
const max_gap_windows = 2 * pcm.windows_per_second
const dropout_run_windows = 30 * pcm.windows_per_second

const edge_windows = symptoms.min_dead_air_seconds * pcm.windows_per_second

// Each end has to be steady by itself, or a long stretch's strays could all be the talk beside it.
fn Rule.is_met_by(self, sounds: [Sound]) -> Bool {
  first = sounds[0]
  first.power < @ceiling
    and first.lasts_through(sounds[..edge_windows])
    and first.lasts_through(sounds[sounds.size - edge_windows..])
    and first.lasts_through(sounds)
}

// The ends are checked so that the strays can't be part of the sound before or after.
fn Sound.lasts_through(self, sounds: [Sound]) -> Bool {
  sounds[0].is_as_loud_as(self)
    and sounds[sounds.size - 1].is_as_loud_as(self)
    and 100 * sounds.count(sound => not sound.is_like(self)) <= stray_percent * sounds.size
    and 100 * sounds.count(sound => sound.is_step) <= step_percent * sounds.size
}

// The sound of each window so far.
pub type Levels {
  rate: Rate,
  window: pcm.WindowSize,
  length: Size = 0,
  sounds: List<Sound> = [],
  tracker: notes.Tracker = notes.Tracker(),
}
  claim (@sounds.size - 1) * @window < @length <= @sounds.size * @window

pub fn Levels.new(rate: Rate) -> Levels { Levels { rate, window: pcm.window_size(rate) } }

pub fn Levels.add(edit self, frames: [Frame], reading: meter.Reading) {
  // Only the last window may be short.
  require 1 <= frames.size <= @window and @length == @sounds.size * @window

  power = reading.loudness()
  may_be_dead = power < moderate * wander_ratio
  tone = if may_be_dead and power >= inaudible {
    notes.clear_tone(frames, reading.left + reading.right)
  } else {
    none
  }

  @sounds.push(Sound {
    power,
    texture: if may_be_dead { texture.of(frames, @window) } else { texture.blank() },
    is_step: @tracker.add(tone),
  })

  @length += frames.size
}

pub data Stretches { dead_air: List<Span>, quiet_passages: List<Span> }

// Whether the `count` windows from `start` begin below `ceiling`, and stay like the first: as a
// whole, in their first 5 s and in their last.
spec fn is_steady(sounds: [Sound], start: Int, count: Int, ceiling: F64) -> Bool {
  0 <= start
    and count >= 50
    and start + count <= sounds.size
    and sounds[start].power < ceiling
    and stay_like(sounds[start], sounds[start..start + count])
    and stay_like(sounds[start], sounds[start..start + 50])
    and stay_like(sounds[start], sounds[start + count - 50..start + count])
}

// Whether the windows begin and end as loud as `first`, are all like it but for 8 in 100, and have
// no more than 4 steps between notes in 100.
spec fn stay_like(first: Sound, sounds: [Sound]) -> Bool {
  sounds.size >= 1
    and sounds[0].is_as_loud_as(first)
    and sounds[sounds.size - 1].is_as_loud_as(first)
    and 100 * sounds.count(sound => not sound.is_like(first)) <= 8 * sounds.size
    and 100 * sounds.count(sound => sound.is_step) <= 4 * sounds.size
}

// Whether the window is in a steady 5 s that starts below -50 dBFS, or 30 s that starts below -40,
// or in a drone, or in a run of dropouts.
spec fn Levels.is_dead(self, at: Int) -> Bool {
  is_in_steady(@sounds, at, 50, faint)
    or is_in_steady(@sounds, at, 300, soft)
    or @is_in_drone(at)
    or @is_in_dropouts(at)
}

// How many samples the windows have.
spec fn Levels.length_of(self, windows: Span) -> Int {
  min(windows.end * @window, @length) - windows.start * @window
}

spec fn Levels.is_in_drone(self, at: Int) -> Bool {
  any windows: Span { includes(windows, at) and @is_drone(windows) }
}

// Whether the windows last 2 minutes, and each is in a steady 30 s that starts below -25 dBFS.
spec fn Levels.is_drone(self, windows: Span) -> Bool {
  @length_of(windows) >= 120 * @rate
    and every at in windows.start..windows.end { is_in_steady(@sounds, at, 300, moderate) }
}

// Whether the window is in 30 s that are all holes, or gaps of up to 2 s between holes.
spec fn Levels.is_in_dropouts(self, at: Int) -> Bool {
  any windows: Span {
    includes(windows, at)
      and @length_of(windows) >= 300 * @window
      and every other in windows.start..windows.end { @is_amid_holes(other) }
  }
}

spec fn Levels.is_amid_holes(self, at: Int) -> Bool {
  any before in at - 20..at + 1 {
    any after in at..before + 22 { @is_in_hole(before) and @is_in_hole(after) }
  }
}

// Whether the window is in 2 s that are all below -70 dBFS.
spec fn Levels.is_in_hole(self, at: Int) -> Bool {
  any windows: Span {
    includes(windows, at)
      and @length_of(windows) >= 20 * @window
      and every other in windows.start..windows.end {
        0 <= other < @sounds.size and @sounds[other].power < inaudible
      }
  }
}

spec fn is_in_steady(sounds: [Sound], at: Int, count: Int, ceiling: F64) -> Bool {
  any start in at + 1 - count..at + 1 { is_steady(sounds, start, count, ceiling) }
}

spec fn Levels.may_be_passage(self, at: Int) -> Bool {
  0 <= at < @sounds.size and @sounds[at].power < soft and not @is_dead(at)
}

spec fn Levels.is_passage(self, span: Span) -> Bool {
  0 <= span.start
    and span.end <= @length
    and span.end - span.start >= 100 * @window
    and every position in span.start..span.end { @may_be_passage(position / @window) }
}

// Whether the sound was below `ceiling` at some time in the half minute up to `position`.
spec fn Levels.has_dipped_below(self, ceiling: F64, position: Int) -> Bool {
  any at in max(position / @window - 299, 0)..min(position / @window + 1, @sounds.size) {
    @sounds[at].power < ceiling
  }
}

pub fn Levels.stretches(self) -> Stretches {
  // Dead air is just the samples of the steady stretches and the dropouts, each of them once.
  claim every position: Int {
    is_covered(position, result.dead_air)
      == (0 <= position < @length and @is_dead(position / @window))
  }

  claim are_separate(result.dead_air)

  // A quiet passage is 10 s or more below -40 dBFS with no dead air in it, and none is left out.
  claim every passage in result.quiet_passages { @is_passage(passage) }
  claim every span: Span {
    if @is_passage(span) {
      any passage in result.quiet_passages { lies_within(span, passage) }
    }
  }

  // Nothing is called both.
  claim every position: Int {
    not (is_covered(position, result.dead_air) and is_covered(position, result.quiet_passages))
  }

  // Five seconds that nobody can hear are dead air, whatever is in them or around them.
  claim every start in 0..@sounds.size - 49 {
    if every sound in @sounds[start..start + 50] { sound.power < inaudible } {
      every position in start * @window..min((start + 50) * @window, @length) {
        is_covered(position, result.dead_air)
      }
    }
  }

  // Sound that has stayed above -25 dBFS for half a minute is never dead air.
  claim every position in 0..@length {
    if is_covered(position, result.dead_air) { @has_dipped_below(moderate, position) }
  }

  // Nor is sound that has stayed above -40 dBFS, unless the dead air lasts 2 minutes.
  claim every span in result.dead_air {
    span.end - span.start >= 120 * @rate
      or every position in span.start..span.end { @has_dipped_below(soft, position) }
  }

  // Inaudible windows are all alike, and have no steps.
  prove every start in 0..@sounds.size - 49 {
    if every sound in @sounds[start..start + 50] { sound.power < inaudible } {
      is_steady(@sounds, start, 50, faint)
    }
  }

  // However loud the sound among dropouts is, it comes soon after a hole.
  prove every at: Int {
    if @is_in_dropouts(at) {
      any hole in max(at - 20, 0)..min(at + 1, @sounds.size) { @sounds[hole].power < inaudible }
    }
  }

  is_dead = @dead_windows()
  is_soft = List.filled_by(@sounds.size, at => not is_dead[at] and @sounds[at].power < soft)
  min_length = passages.min_seconds * pcm.windows_per_second * @window
  candidates = @spans_of(is_soft)
  prove every span: Span {
    if @is_passage(span) {
      any passage in candidates { lies_within(span, passage) }
    }
  } by {
    spans.lies_in_one(span, candidates)
  }

  dead_air = @spans_of(is_dead)
  prove every windows: Span {
    if @is_drone(windows) {
      any span in dead_air {
        span.start <= windows.start * @window and min(windows.end * @window, @length) <= span.end
      }
    }
  } by {
    spans.lies_in_one(@samples_in(windows), dead_air)
  }

  prove every position in 0..@length {
    if @is_dead(position / @window) and not @is_in_drone(position / @window) {
      @has_dipped_below(soft, position)
    }
  }

  prove every position in 0..@length {
    if @is_in_drone(position / @window) { @has_dipped_below(moderate, position) }
  } by {
    prove is_in_steady(@sounds, position / @window, 300, moderate)
  }

  Stretches { dead_air, quiet_passages: candidates.filter(span => span.length() >= min_length) }
}

// The samples of the windows whose flags are set.
fn Levels.spans_of(self, flags: [Bool]) -> List<Span> {
  require flags.size == @sounds.size
  claim every position: Int {
    is_covered(position, result) == (0 <= position < @length and flags[position / @window])
  }

  claim every span in result { 0 <= span.start and span.end <= @length }
  claim are_separate(result)

  spans.runs(flags).map(run => @samples_in(run))
}

fn Levels.samples_in(self, windows: Span) -> Span {
  Span { start: windows.start * @window, end: min(windows.end * @window, @length) }
}

// For each window, whether it's part of some stretch that meets a rule, a drone or dropouts.
fn Levels.dead_windows(self) -> List<Bool> {
  claim result.size == @sounds.size
  claim every at in 0..@sounds.size { result[at] == @is_dead(at) }

  is_drone = @drone_windows()
  is_dropout = @dropout_windows()
  var is_dead = List.filled_by(@sounds.size, at => is_drone[at] or is_dropout[at])
  for rule in rules { rule.mark(@sounds, edit is_dead) }
  is_dead
}

fn Levels.drone_windows(self) -> List<Bool> {
  claim result.size == @sounds.size
  claim every at in 0..@sounds.size { result[at] == @is_in_drone(at) }

  var is_held = List.filled(@sounds.size, false)
  drone_rule.mark(@sounds, edit is_held)
  @long_runs(is_held, drone_seconds * @rate)
}

fn Levels.dropout_windows(self) -> List<Bool> {
  claim result.size == @sounds.size
  claim every at in 0..@sounds.size { result[at] == @is_in_dropouts(at) }

  is_hole = @long_runs(@sounds.map(sound => sound.power < inaudible), hole_windows * @window)
  prove every at: Int { @is_in_hole(at) == (0 <= at < @sounds.size and is_hole[at]) }
  is_in_run = spans.bridged(is_hole, max_gap_windows)
  prove every at: Int {
    @is_amid_holes(at) == (0 <= at < @sounds.size and is_in_run[at])
  }

  @long_runs(is_in_run, dropout_run_windows * @window)
}

// Keeps just the runs of flags whose windows have `min_length` samples or more.
fn Levels.long_runs(self, flags: [Bool], min_length: Int) -> List<Bool> {
  require flags.size == @sounds.size
  claim result.size == flags.size
  claim every at in 0..flags.size {
    result[at] == any windows: Span {
      includes(windows, at) and @is_long_run(windows, flags, min_length)
    }
  }

  all_runs = spans.runs(flags)
  long = all_runs.filter(run => @samples_in(run).length() >= min_length)
  prove every windows: Span {
    if @is_long_run(windows, flags, min_length) {
      any run in long { lies_within(windows, run) }
    }
  } by {
    spans.lies_in_one(windows, all_runs)
  }

  var kept = List.filled(flags.size, false)
  for done, run in long {
    invariant every at in 0..flags.size { kept[at] == is_covered(at, long[..done]) }

    kept[run.start..run.end].fill(true)
  }

  kept
}

spec fn Levels.is_long_run(self, windows: Span, flags: [Bool], min_length: Int) -> Bool {
  @length_of(windows) >= min_length
    and every at in windows.start..windows.end { 0 <= at < flags.size and flags[at] }
}

fn Rule.mark(self, sounds: [Sound], edit is_dead: [Bool]) {
  require is_dead.size == sounds.size and @seconds >= symptoms.min_dead_air_seconds
  claim every at in 0..sounds.size {
    is_dead[at] == ((old is_dead)[at] or is_in_steady(sounds, at, 10 * @seconds, @ceiling))
  }

  count = @seconds * pcm.windows_per_second
  for start in 0..sounds.size + 1 - count {
    invariant every at in 0..sounds.size {
      is_dead[at]
        == ((old is_dead)[at] or any first in at + 1 - count..min(at + 1, start) {
          is_steady(sounds, first, count, @ceiling)
        })
    }

    prove @is_met_by(sounds[start..start + count]) == is_steady(sounds, start, count, @ceiling)
    if @is_met_by(sounds[start..start + count]) { is_dead[start..start + count].fill(true) }
  }
}
