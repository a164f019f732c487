// Made-up sound for the tests, at a low rate so that minutes of it are cheap.
import math { tau }
import random
import ./pcm { Frame }

pub const rate = 1000

// Unrelated noise in each channel. `level` gives its dBFS at each position.
pub fn shaped_noise(length: Size, seed: u64, level: fn(Int) -> F64) -> List<Frame> {
  var rng = random.new(seed)
  List.filled_by(length, at => {
    peak = 32768.0 * F64(3).sqrt() * F64(10).pow(level(at) / 20.0)
    Frame {
      left: sample(peak * (2.0 * rng.float() - 1.0)),
      right: sample(peak * (2.0 * rng.float() - 1.0)),
    }
  })
}

// Clips, as a converter does.
fn sample(value: F64) -> i16 { i16(value.round().to_int_clamped(-32768, 32767)) }

pub fn hiss(length: Size, level: F64, seed: u64 = 1) -> List<Frame> {
  shaped_noise(length, seed, _ => level)
}

pub fn sine(hertz: F64, time: F64) -> F64 { (tau * hertz * time).sin() }

// Samples the wave that `voice` gives for each time in seconds. `gains` are the channels' own.
pub fn sampled(
  length: Size,
  sample_rate: Int,
  voice: fn(F64) -> F64,
  gains: (F64, F64) = (1.0, 1.0),
) -> List<Frame> {
  List.filled_by(length, at => {
    wave = voice(F64(at) / F64(sample_rate))
    Frame { left: sample(gains.0 * wave), right: sample(gains.1 * wave) }
  })
}

pub const left_only = (1.0, 0.0)

pub fn mixed(first: [Frame], second: [Frame]) -> List<Frame> {
  List.filled_by(first.size, at => Frame {
    left: first[at].left + second[at].left,
    right: first[at].right + second[at].right,
  })
}

// Mains hum, a little off 50 Hz. It's over faint hiss, so it never repeats exactly.
pub fn hum(length: Size, level: F64) -> List<Frame> {
  peak = 32768.0 * F64(2).sqrt() * F64(10).pow(level / 20.0)
  mixed(hiss(length, level - 40.0), sampled(length, rate, time => peak * sine(50.03, time)))
}

// Swells and fades by 6 dB either way, every two seconds.
pub fn music(length: Size, level: F64 = -20.0, seed: u64 = 2) -> List<Frame> {
  shaped_noise(length, seed, at => level + 6.0 * (3.14 * F64(at) / F64(rate)).sin())
}

// The wave of notes that sound together, each with ever weaker harmonics.
pub fn chord(pitches: [F64], harmonics: Int, time: F64) -> F64 {
  var wave = 0.0
  for pitch in pitches {
    for harmonic in 1..=harmonics {
      wave += (tau * pitch * F64(harmonic) * time).sin() / F64(harmonic)
    }
  }

  wave
}

pub fn silence(length: Size) -> List<Frame> { List.filled(length, Frame { left: 0, right: 0 }) }

// Plays `block` over and over.
pub fn looped(block: [Frame], length: Size) -> List<Frame> {
  List.filled_by(length, at => block[at % block.size])
}

// The left channel, with its opposite on the right.
pub fn inverted(sound: [Frame]) -> List<Frame> {
  sound.map(frame => Frame { left: frame.left, right: ~frame.left })
}

pub fn encode(sound: [Frame]) -> List<u8> {
  var bytes = List<u8>()
  for frame in sound {
    bytes.put_le16(u16.wrap(frame.left))
    bytes.put_le16(u16.wrap(frame.right))
  }

  bytes
}
