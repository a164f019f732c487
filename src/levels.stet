// How each window of a tenth of a second sounds. Dead air and quiet passages are found from this
// alone, as flags for the windows, which then become spans of samples.
import ./meter
import ./notes
import ./pcm { Frame, Rate }
import ./spans { Span, are_separate, includes, is_covered, lies_within }
import ./texture { Texture }

pub const faint = meter.power_at(-50.0)
pub const soft = meter.power_at(-40.0)
pub const moderate = meter.power_at(-25.0)

// All sounds below this count as the same, since none of them can be heard.
pub const inaudible = meter.power_at(-70.0)

// A steady sound keeps its texture. Its whole level may wander by 10 dB, as rumble's does.
const wander_ratio = 10.0

// One window. If it's too loud to be part of steady dead air, only its power is measured.
pub type Sound {
  pub readonly power: F64,
  texture: Texture,
  pub readonly is_step: Bool = false,  // whether its loudest part has just moved to a new note
}
  claim not (@is_step and @power < inaudible)

pub fn Sound.is_as_loud_as(self, other: Sound) -> Bool {
  max(@power, other.power) <= wander_ratio * min(@power, other.power) or @is_inaudible_with(other)
}

fn Sound.is_inaudible_with(self, other: Sound) -> Bool { max(@power, other.power) < inaudible }

pub fn Sound.is_like(self, other: Sound) -> Bool {
  @is_inaudible_with(other) or (@is_as_loud_as(other) and @texture.is_like(other.texture))
}

// The sound of each window so far.
pub type Levels {
  pub readonly rate: Rate,
  pub readonly window: pcm.WindowSize,  // in samples
  pub readonly length: Size = 0,        // in samples
  pub readonly sounds: List<Sound> = [],
  tracker: notes.Tracker = notes.Tracker(),
}
  claim (@sounds.size - 1) * @window < @length <= @sounds.size * @window

pub fn Levels.new(rate: Rate) -> Levels { Levels { rate, window: pcm.window_size(rate) } }

pub fn Levels.add(edit self, frames: [Frame], reading: meter.Reading) {
  // Only the last window may be short.
  require 1 <= frames.size <= @window and @length == @sounds.size * @window

  power = reading.loudness()
  may_be_dead = power < moderate * wander_ratio
  tone = if may_be_dead and power >= inaudible {
    notes.clear_tone(frames, reading.left + reading.right)
  } else {
    none
  }

  @sounds.push(Sound {
    power,
    texture: if may_be_dead { texture.of(frames, @window) } else { texture.blank() },
    is_step: @tracker.add(tone),
  })

  @length += frames.size
}

// The samples of the windows whose flags are set.
pub fn Levels.spans_of(self, flags: [Bool]) -> List<Span> {
  require flags.size == @sounds.size
  claim every position: Int {
    is_covered(position, result) == (0 <= position < @length and flags[position / @window])
  }

  claim every span in result { 0 <= span.start and span.end <= @length }
  claim are_separate(result)

  spans.runs(flags).map(run => @samples_in(run))
}

pub fn Levels.samples_in(self, windows: Span) -> Span {
  Span { start: windows.start * @window, end: min(windows.end * @window, @length) }
}

// How many samples are in this many seconds' worth of windows. A run of windows is measured in
// samples, so that the recording's last window doesn't count as whole if it's cut short.
pub fn Levels.whole_windows(self, seconds: Size) -> Int { pcm.windows_in(seconds) * @window }

// Keeps just the runs of flags whose windows have `min_length` samples or more.
pub fn Levels.long_runs(self, flags: [Bool], min_length: Int) -> List<Bool> {
  require flags.size == @sounds.size
  claim result.size == flags.size
  claim every at in 0..flags.size {
    result[at] == any windows: Span {
      includes(windows, at) and @is_long_run(windows, flags, min_length)
    }
  }

  all_runs = spans.runs(flags)
  long = all_runs.filter(run => @samples_in(run).length() >= min_length)
  prove every windows: Span {
    if @is_long_run(windows, flags, min_length) {
      any run in long { lies_within(windows, run) }
    }
  } by {
    spans.lies_in_one(windows, all_runs)
  }

  var kept = List.filled(flags.size, false)
  for done, run in long {
    invariant every at in 0..flags.size { kept[at] == is_covered(at, long[..done]) }

    kept[run.start..run.end].fill(true)
  }

  kept
}

pub spec fn Levels.is_long_run(self, windows: Span, flags: [Bool], min_length: Int) -> Bool {
  @length_of(windows) >= min_length
    and every at in windows.start..windows.end { 0 <= at < flags.size and flags[at] }
}

// How many samples the windows have.
pub spec fn Levels.length_of(self, windows: Span) -> Int {
  min(windows.end * @window, @length) - windows.start * @window
}
