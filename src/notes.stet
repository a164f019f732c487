// Hears when the loudest part of the sound steps from one clear note to another. A texture can miss
// that, since it's of the midrange, where a held chord outweighs a much louder bass.
import math
import ./pcm { Frame }
import ./spectrum

// A smaller window has too few samples to tell a note from noise.
const min_window_frames = 100

// The first bins have any constant offset. The next have sound that's too deep to be a note.
const offset_bins = 2
const lowest_bin = 4

// A clear tone has this much of all the power, and this many times as much as any other.
const clear_share = 0.4
const clear_ratio = 2.0

// A note keeps its pitch from each window to the next. Rumble can pass for a tone, but it wanders.
const note_windows = 3
const held_ratio = 1.015

// A step is by about a semitone or more, and comes too soon to be hum that drifts.
const step_ratio = 1.045
const max_windows_between = 4

// Tones this far apart have their own bins. One has stopped if its bin is this many times weaker.
const apart_hertz = 18.0
const stopped_ratio = 3.0

// The loudest part of a window. Its strongest bin is `peak`.
pub type Tone { hertz: F64, peak: Size, bins: List<F64> }

// Returns the window's loudest part, if that's one clear tone. `power` is of both channels.
pub fn clear_tone(window: [Frame], power: F64) -> Tone? {
  if window.size < min_window_frames { return none }

  bins = spectrum.of(window)
  peak = lowest_bin + try bins[lowest_bin..bins.size - 2].find_max_by(bin => bin)
  if math.sum(bins[peak - 1..peak + 2]) < clear_share * power { return none }
  for at in offset_bins..bins.size {
    if (at - peak).abs() > 1 and clear_ratio * bins[at] >= bins[peak] { return none }
  }

  Tone { hertz: spectrum.pitch_at(bins, peak), peak, bins }
}

fn Tone.ratio_to(self, other: Tone) -> F64 { max(@hertz, other.hertz) / min(@hertz, other.hertz) }

fn Tone.goes_on_under(self, other: Tone) -> Bool {
  (@hertz - other.hertz).abs() > apart_hertz and stopped_ratio * other.bins[@peak] > @bins[@peak]
}

// The parts of a hum can take turns at being the loudest, but they go on sounding together.
fn Tone.steps_to(self, next: Tone) -> Bool {
  @ratio_to(next) > step_ratio and not @goes_on_under(next) and not next.goes_on_under(self)
}

pub type Tracker {
  latest: Tone? = none,  // of the last window
  held: Size = 0,        // the windows in a row that have kept its pitch
  note: Tone? = none,    // the last tone that was held for long enough
  age: Size = 0,         // the windows since then
}

pub fn Tracker.new() -> Tracker { Tracker {} }

// Takes the next window's clear tone, and returns whether that completes a step to a new note.
pub fn Tracker.add(edit self, take tone: Tone?) -> Bool {
  is_held = @latest is some(before) and tone is some(now) and before.ratio_to(now) <= held_ratio
  @held = if is_held { @held + 1 } else { 1 }
  @age += 1

  // The window before this one is the cleanest, since a note's first and last may have another's.
  middle = replace(edit @latest, tone)
  if @held < note_windows { return false }

  is_step = @age <= note_windows + max_windows_between
    and (@note, middle) is (some(last), some(next))
    and last.steps_to(next)
  @note = middle
  @age = 0
  is_step
}
