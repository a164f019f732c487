// Describes what a window sounds like, well enough to tell whether the sound has changed. Hiss, hum
// and rumble keep one texture, while music changes it with each note, even at an even level.
import math
import ./pcm { Frame }

// In steps of half a millisecond. It takes many to tell one chord from another, and long ones if
// the notes are low and close together.
const lags = [2, 5, 8, 11, 14, 17, 20, 23, 26, 29, 32, 35]
const steps_per_window = 200

// Noise moves by less than these from one window to the next.
const power_ratio = 2.0
const correlation_margin = 0.17  // as a root mean square over the lags
const rumble_margin = 0.3        // more, for the deepest sound

// This is of the midrange alone, since rumble wanders in level, and hiss would mask soft notes.
pub type Texture {
  power: F64 = 0.0,
  correlations: [F64; 12] = [0.0; 12],  // with itself at each lag, from -1 to 1
}

pub fn blank() -> Texture { Texture {} }

// `full_size` is the size of a whole window, which sets the scale of time.
pub fn of(window: [Frame], full_size: pcm.WindowSize) -> Texture {
  step = full_size.ceil_div(steps_per_window)
  sound = midrange(window.map(frame => frame.left), step)
    + midrange(window.map(frame => frame.right), step)
  energy = math.dot(sound, sound)
  if energy == 0.0 { return blank() }

  var texture = Texture { power: energy / F64(sound.size) }
  for at, lag in lags {
    shift = lag * step

    // At a very low rate, the long lags would only add chance differences.
    if shift < min(full_size / 5, sound.size) {
      texture.correlations[at] = math.dot(sound[shift..], sound[..sound.size - shift]) / energy
    }
  }

  texture
}

// A band-pass filter around 750 Hz: the sum of one step's samples, less that of the step before.
fn midrange(samples: [i16], step: Size) -> List<F64> {
  var totals = List.filled(samples.size + 1, 0)
  for at, sample in samples { totals[at + 1] = totals[at] + sample }

  List.filled_by(max(totals.size - 2 * step, 0), at => {
    F64(totals[at + 2 * step] - 2 * totals[at + step] + totals[at])
  })
}

pub fn Texture.is_like(self, other: Texture) -> Bool {
  // Only a deep sound is still much the same after the shortest lag.
  depth = max(min(@correlations[0], other.correlations[0]), 0.0)
  margin = correlation_margin + rumble_margin * depth * depth

  var squares = 0.0
  for at in 0..lags.size {
    squares += (@correlations[at] - other.correlations[at]).powi(2)
  }

  squares <= F64(lags.size) * margin * margin
    and max(@power, other.power) <= power_ratio * min(@power, other.power)
}
