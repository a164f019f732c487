// Tests of telling music from dead air, and the helpers that the tests in dead_air/ share.
import random
import ./meter
import ./pcm { Frame, Rate }
import ./sounds { hiss, looped, mixed, music, sampled, silence, sine }

pub fn stretches_in(sound: [Frame], rate: Rate = sounds.rate) -> Stretches {
  var levels = Levels(rate)
  for window in sound.chunks(pcm.window_size(rate)) { levels.add(window, meter.measure(window)) }
  find(levels)
}

// The stretches of a sound that has a second of music on each side.
pub fn amid_music(sound: [Frame], level: F64 = -20.0) -> Stretches {
  stretches_in(music(1000, level) + sound + music(1000, level))
}

pub fn only_dead_air(start: Int, end: Int) -> Stretches {
  Stretches { dead_air: [Span { start, end }], quiet_passages: [] }
}

pub fn only_passage(start: Int, end: Int) -> Stretches {
  Stretches { dead_air: [], quiet_passages: [Span { start, end }] }
}

pub fn square_wave(length: Size, peak: i16) -> List<Frame> {
  looped([Frame { left: peak, right: 0 }, Frame { left: -peak, right: 0 }], length)
}

pub const nothing = Stretches { dead_air: [], quiet_passages: [] }

// Pitch needs a higher rate than that of the other made-up sound.
pub const real_rate = 16_000

// The wave that `voice` gives for each time, over a little hiss.
pub fn stretches_of(
  voice: fn(F64) -> F64,
  seconds: Size = 12,
  rate: Rate = real_rate,
) -> Stretches {
  stretches_in(mixed(hiss(seconds * rate, -72.0), sampled(seconds * rate, rate, voice)), rate)
}

test "hiss is dead air, and music at the same level is a quiet passage" (seed: u64) {
  level = each(-62.0, -57.0, -53.0)
  expect amid_music(music(12_000, level, seed)) == only_passage(1000, 13_000)

  // With about one seed in 1,000, a window at the edge is unlike the rest of the hiss.
  found = amid_music(hiss(12_000, level, seed))
  expect found.quiet_passages == [] and found.dead_air.size == 1
  expect found.dead_air[0].start is 1000 | 1100 and found.dead_air[0].end is 12_900 | 13_000
}

test "the levels that divide the kinds are -40, -50 and -70 dBFS" {
  // A square wave has exactly the same level in each window.
  expect amid_music(square_wave(30_000, 328)) == nothing
  expect amid_music(square_wave(30_000, 327)) == only_dead_air(1000, 31_000)
  expect amid_music(square_wave(10_000, 104)) == only_passage(1000, 11_000)
  expect amid_music(square_wave(9900, 104)) == nothing
  expect amid_music(square_wave(10_000, 103)) == only_dead_air(1000, 11_000)
  expect amid_music(looped(silence(100) + square_wave(100, 11), 10_000))
    == only_passage(1000, 11_000)
  expect amid_music(looped(silence(100) + square_wave(100, 10), 10_000))
    == only_dead_air(1000, 11_000)
}

test "dead air that follows a quiet passage is told apart from it" {
  expect amid_music(music(12_000, -50.0) + silence(6000)) == Stretches {
    dead_air: [Span { start: 13_000, end: 19_000 }],
    quiet_passages: [Span { start: 1000, end: 13_000 }],
  }
}

test "soft notes at an even level are a quiet passage" {
  pitches = [262.0, 392.0, 330.0, 523.0, 440.0, 349.0, 294.0]
  expect stretches_of(time => {
    note = (time * 3.0).to_int() else panic("that's a small number")
    80.0 * sine(pitches[note % pitches.size], time)
  }) == only_passage(0, 12 * real_rate)
}

test "an organ's soft chords at an even level are a quiet passage" {
  chords = [[131.0, 165.0, 196.0], [175.0, 220.0, 262.0], [147.0, 175.0, 220.0]]
  expect stretches_of(time => {
    second = time.to_int() else panic("that's a small number")
    40.0 * sounds.chord(chords[second % chords.size], 8, time)
  }) == only_passage(0, 12 * real_rate)
}

// The loudest part steps through eight notes, which are up to an octave above `lowest`.
type LowestNote = Int where 40 <= it <= 110    // in hertz
type NoteLength = Int where 400 <= it <= 1200  // in ms
type Backing = chord | low_chord | hiss
type TuneRate = Int where 2000 <= it <= 4000

test "no tune is dead air, whatever its key and pace, and whatever is held behind it" (
  lowest: LowestNote,
  ms: NoteLength,
  backing: Backing,
  rate: TuneRate,
  seed: u64,
) {
  var rng = random.new(seed), semitones = [0, 2, 4, 5, 7, 9, 11, 1]
  rng.shuffle(edit semitones)
  pitches = semitones.map(up => F64(lowest) * F64(2).pow(F64(up) / 12.0))
  lead = rng.float()

  // Hiss that's only 5 dB down blurs the deepest notes, as README.md says.
  hiss_level = if lowest < 70 { 0.4 } else { 1.2 }
  found = stretches_of(time => {
    note = ((time + lead) * 1000.0 / F64(ms)).to_int() else panic("that's a small number")
    behind = match backing {
      :chord => sounds.chord([440.0, 554.4, 659.3], 1, time)
      :low_chord => sounds.chord([261.6, 311.1, 392.0], 1, time)
      :hiss => hiss_level * rng.normal()
    }

    30.0 * (3.0 * sine(pitches[note % 8], time) + behind)
  }, rate: rate)

  expect found == only_passage(0, 12 * rate)
}

test "a tune that's far above the midrange isn't dead air" {
  pitches = [3729.3, 3951.1, 4186.0, 3951.1]
  expect stretches_of(time => {
    note = (time * 2.0).to_int() else panic("that's a small number")
    30.0 * (3.0 * sine(pitches[note % 4], time) + sounds.chord([440.0, 554.4, 659.3], 1, time))
  }) == only_passage(0, 12 * real_rate)
}
