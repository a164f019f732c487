// Tells a lost input from a quiet passage. Both are quiet, but a performance keeps changing, while
// a lost input leaves nothing, or a hiss or a hum that holds steady, or keeps dropping out.
import ./dead_air/drones
import ./dead_air/dropouts
import ./dead_air/steady
import ./meter
import ./notes
import ./passages
import ./pcm { Frame, Rate }
import ./spans { Span, are_separate, includes, is_covered, lies_within }
import ./texture { Texture }

pub const faint = meter.power_at(-50.0)
pub const soft = meter.power_at(-40.0)
pub const moderate = meter.power_at(-25.0)

// All sounds below this count as the same, since none of them can be heard.
pub const inaudible = meter.power_at(-70.0)

// A steady sound keeps its texture. Its whole level may wander by 10 dB, as rumble's does.
const wander_ratio = 10.0

// One window. If it's too loud to be part of a lost input, only its power is measured.
pub type Sound {
  pub readonly power: F64,
  texture: Texture,
  pub readonly is_step: Bool = false,  // whether its loudest part has just moved to a new note
}
  claim not (@is_step and @power < inaudible)

pub fn Sound.is_as_loud_as(self, other: Sound) -> Bool {
  max(@power, other.power) <= wander_ratio * min(@power, other.power) or @is_inaudible_with(other)
}

fn Sound.is_inaudible_with(self, other: Sound) -> Bool { max(@power, other.power) < inaudible }

pub fn Sound.is_like(self, other: Sound) -> Bool {
  @is_inaudible_with(other) or (@is_as_loud_as(other) and @texture.is_like(other.texture))
}

// The sound of each window so far.
pub type Levels {
  pub readonly rate: Rate,
  pub readonly window: pcm.WindowSize,  // in samples
  pub readonly length: Size = 0,        // in samples
  pub readonly sounds: List<Sound> = [],
  tracker: notes.Tracker = notes.Tracker(),
}
  claim (@sounds.size - 1) * @window < @length <= @sounds.size * @window

pub fn Levels.new(rate: Rate) -> Levels { Levels { rate, window: pcm.window_size(rate) } }

pub fn Levels.add(edit self, frames: [Frame], reading: meter.Reading) {
  // Only the last window may be short.
  require 1 <= frames.size <= @window and @length == @sounds.size * @window

  power = reading.loudness()
  may_be_dead = power < moderate * wander_ratio
  tone = if may_be_dead and power >= inaudible {
    notes.clear_tone(frames, reading.left + reading.right)
  } else {
    none
  }

  @sounds.push(Sound {
    power,
    texture: if may_be_dead { texture.of(frames, @window) } else { texture.blank() },
    is_step: @tracker.add(tone),
  })

  @length += frames.size
}

pub data Stretches { dead_air: List<Span>, quiet_passages: List<Span> }

spec fn Levels.is_dead(self, at: Int) -> Bool {
  steady.has_window(self, at) or drones.has_window(self, at) or dropouts.has_window(self, at)
}

// How many samples the windows have.
pub spec fn Levels.length_of(self, windows: Span) -> Int {
  min(windows.end * @window, @length) - windows.start * @window
}

spec fn Levels.may_be_passage(self, at: Int) -> Bool {
  0 <= at < @sounds.size and @sounds[at].power < soft and not @is_dead(at)
}

spec fn Levels.is_passage(self, span: Span) -> Bool {
  0 <= span.start
    and span.end <= @length
    and span.end - span.start >= 100 * @window
    and every position in span.start..span.end { @may_be_passage(position / @window) }
}

// Whether the sound was below `ceiling` at some time in the half minute up to `position`.
spec fn Levels.has_dipped_below(self, ceiling: F64, position: Int) -> Bool {
  any at in max(position / @window - 299, 0)..min(position / @window + 1, @sounds.size) {
    @sounds[at].power < ceiling
  }
}

pub fn Levels.stretches(self) -> Stretches {
  // Dead air is just the samples of the steady stretches and the dropouts, each of them once.
  claim every position: Int {
    is_covered(position, result.dead_air)
      == (0 <= position < @length and @is_dead(position / @window))
  }

  claim are_separate(result.dead_air)

  // A quiet passage is 10 s or more below -40 dBFS with no dead air in it, and none is left out.
  claim every passage in result.quiet_passages { @is_passage(passage) }
  claim every span: Span {
    if @is_passage(span) {
      any passage in result.quiet_passages { lies_within(span, passage) }
    }
  }

  // Nothing is called both.
  claim every position: Int {
    not (is_covered(position, result.dead_air) and is_covered(position, result.quiet_passages))
  }

  // Five seconds that nobody can hear are dead air, whatever is in them or around them.
  claim every start in 0..@sounds.size - 49 {
    if every sound in @sounds[start..start + 50] { sound.power < inaudible } {
      every position in start * @window..min((start + 50) * @window, @length) {
        is_covered(position, result.dead_air)
      }
    }
  }

  // Sound that has stayed above -25 dBFS for half a minute is never dead air.
  claim every position in 0..@length {
    if is_covered(position, result.dead_air) { @has_dipped_below(moderate, position) }
  }

  // Nor is sound that has stayed above -40 dBFS, unless the dead air lasts 2 minutes.
  claim every span in result.dead_air {
    span.end - span.start >= 120 * @rate
      or every position in span.start..span.end { @has_dipped_below(soft, position) }
  }

  // Inaudible windows are all alike, and have no steps.
  prove every start in 0..@sounds.size - 49 {
    if every sound in @sounds[start..start + 50] { sound.power < inaudible } {
      steady.is_stretch(@sounds, start, 50, faint)
    }
  }

  // However loud the sound among dropouts is, it comes soon after a hole.
  prove every at: Int {
    if dropouts.has_window(self, at) {
      any hole in max(at - 20, 0)..min(at + 1, @sounds.size) { @sounds[hole].power < inaudible }
    }
  }

  is_dead = @dead_windows()
  is_soft = List.filled_by(@sounds.size, at => not is_dead[at] and @sounds[at].power < soft)
  min_length = @whole_windows(passages.min_seconds)
  candidates = @spans_of(is_soft)
  prove every span: Span {
    if @is_passage(span) {
      any passage in candidates { lies_within(span, passage) }
    }
  } by {
    spans.lies_in_one(span, candidates)
  }

  dead_air = @spans_of(is_dead)
  prove every windows: Span {
    if drones.is_drone(self, windows) {
      any span in dead_air {
        span.start <= windows.start * @window and min(windows.end * @window, @length) <= span.end
      }
    }
  } by {
    spans.lies_in_one(@samples_in(windows), dead_air)
  }

  prove every position in 0..@length {
    if @is_dead(position / @window) and not drones.has_window(self, position / @window) {
      @has_dipped_below(soft, position)
    }
  }

  prove every position in 0..@length {
    if drones.has_window(self, position / @window) { @has_dipped_below(moderate, position) }
  } by {
    prove steady.is_in_stretch(@sounds, position / @window, 300, moderate)
  }

  Stretches { dead_air, quiet_passages: candidates.filter(span => span.length() >= min_length) }
}

// The samples of the windows whose flags are set.
fn Levels.spans_of(self, flags: [Bool]) -> List<Span> {
  require flags.size == @sounds.size
  claim every position: Int {
    is_covered(position, result) == (0 <= position < @length and flags[position / @window])
  }

  claim every span in result { 0 <= span.start and span.end <= @length }
  claim are_separate(result)

  spans.runs(flags).map(run => @samples_in(run))
}

fn Levels.samples_in(self, windows: Span) -> Span {
  Span { start: windows.start * @window, end: min(windows.end * @window, @length) }
}

// For each window, whether it's part of some stretch that meets a rule, a drone or dropouts.
fn Levels.dead_windows(self) -> List<Bool> {
  claim result.size == @sounds.size
  claim every at in 0..@sounds.size { result[at] == @is_dead(at) }

  is_drone = drones.windows(self)
  is_dropout = dropouts.windows(self)
  is_steady = steady.windows(self)
  List.filled_by(@sounds.size, at => is_steady[at] or is_drone[at] or is_dropout[at])
}

// How many samples are in this many seconds' worth of windows. A run of windows is measured in
// samples, so that the recording's last window doesn't count as whole if it's cut short.
pub fn Levels.whole_windows(self, seconds: Size) -> Int { pcm.windows_in(seconds) * @window }

// Keeps just the runs of flags whose windows have `min_length` samples or more.
pub fn Levels.long_runs(self, flags: [Bool], min_length: Int) -> List<Bool> {
  require flags.size == @sounds.size
  claim result.size == flags.size
  claim every at in 0..flags.size {
    result[at] == any windows: Span {
      includes(windows, at) and @is_long_run(windows, flags, min_length)
    }
  }

  all_runs = spans.runs(flags)
  long = all_runs.filter(run => @samples_in(run).length() >= min_length)
  prove every windows: Span {
    if @is_long_run(windows, flags, min_length) {
      any run in long { lies_within(windows, run) }
    }
  } by {
    spans.lies_in_one(windows, all_runs)
  }

  var kept = List.filled(flags.size, false)
  for done, run in long {
    invariant every at in 0..flags.size { kept[at] == is_covered(at, long[..done]) }

    kept[run.start..run.end].fill(true)
  }

  kept
}

pub spec fn Levels.is_long_run(self, windows: Span, flags: [Bool], min_length: Int) -> Bool {
  @length_of(windows) >= min_length
    and every at in windows.start..windows.end { 0 <= at < flags.size and flags[at] }
}
