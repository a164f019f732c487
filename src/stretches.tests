import math { tau }
import random
import ./meter
import ./pcm { Frame, Rate }
import ./sounds { hiss, looped, mixed, music, sampled, shaped_noise, silence, sine }

fn stretches_in(sound: [Frame], rate: Rate = sounds.rate) -> Stretches {
  var levels = Levels(rate)
  for window in sound.chunks(pcm.window_size(rate)) { levels.add(window, meter.measure(window)) }
  find(levels)
}

// The stretches of a sound that has a second of music on each side.
fn amid_music(sound: [Frame], level: F64 = -20.0) -> Stretches {
  stretches_in(music(1000, level) + sound + music(1000, level))
}

fn only_dead_air(start: Int, end: Int) -> Stretches {
  Stretches { dead_air: [Span { start, end }], quiet_passages: [] }
}

fn only_passage(start: Int, end: Int) -> Stretches {
  Stretches { dead_air: [], quiet_passages: [Span { start, end }] }
}

fn square_wave(length: Size, peak: i16) -> List<Frame> {
  looped([Frame { left: peak, right: 0 }, Frame { left: -peak, right: 0 }], length)
}

const nothing = Stretches { dead_air: [], quiet_passages: [] }

test "five seconds of silence are dead air, and less is a pause" {
  expect amid_music(silence(5000)) == only_dead_air(1000, 6000)
  expect amid_music(silence(4900)) == nothing
}

test "a constant offset is silence" {
  expect amid_music(List.filled(5000, Frame { left: 9000, right: -20 }))
    == only_dead_air(1000, 6000)
}

test "hiss is dead air, and music at the same level is a quiet passage" (seed: u64) {
  level = each(-62.0, -57.0, -53.0)
  expect amid_music(music(12_000, level, seed)) == only_passage(1000, 13_000)

  // With about one seed in 1,000, a window at the edge is unlike the rest of the hiss.
  found = amid_music(hiss(12_000, level, seed))
  expect found.quiet_passages == [] and found.dead_air.size == 1
  expect found.dead_air[0].start is 1000 | 1100 and found.dead_air[0].end is 12_900 | 13_000
}

test "louder hiss has to last half a minute" {
  expect amid_music(hiss(29_900, -45.0)) == only_passage(1000, 30_900)
  expect amid_music(hiss(30_000, -45.0)) == only_dead_air(1000, 31_000)
}

test "the levels that divide the kinds are -40, -50 and -70 dBFS" {
  // A square wave has exactly the same level in each window.
  expect amid_music(square_wave(30_000, 328)) == nothing
  expect amid_music(square_wave(30_000, 327)) == only_dead_air(1000, 31_000)
  expect amid_music(square_wave(10_000, 104)) == only_passage(1000, 11_000)
  expect amid_music(square_wave(9900, 104)) == nothing
  expect amid_music(square_wave(10_000, 103)) == only_dead_air(1000, 11_000)
  expect amid_music(looped(silence(100) + square_wave(100, 11), 10_000))
    == only_passage(1000, 11_000)
  expect amid_music(looped(silence(100) + square_wave(100, 10), 10_000))
    == only_dead_air(1000, 11_000)
}

test "steady sound at an ordinary level is neither dead air nor a quiet passage" {
  expect amid_music(hiss(40_000, -35.0)) == nothing
}

// This music is over 10 dB above any drone, so it can't pass for strays at the drone's ends.
fn amid_loud_music(sound: [Frame]) -> Stretches { amid_music(sound, -12.0) }

test "louder sound has to hold steady for two minutes, from below -25 dBFS" {
  expect amid_loud_music(square_wave(120_000, 1842)) == only_dead_air(1000, 121_000)
  expect amid_loud_music(square_wave(119_900, 1842)) == nothing
  expect amid_loud_music(square_wave(130_000, 1843)) == nothing
}

test "a drone may change its sound, if each part holds for half a minute and none is missing" {
  (low, high) = (square_wave(60_000, 400), square_wave(60_000, 1600))
  expect amid_loud_music(low + high) == only_dead_air(1000, 121_000)
  expect amid_loud_music(low + silence(30_000) + high[..30_000]) == only_dead_air(1000, 121_000)
  expect amid_loud_music(low + silence(29_900) + high) == only_dead_air(61_000, 90_900)
  expect amid_loud_music(low + square_wave(100, 20_000) + high) == nothing
}

test "a drone may waver above -25 dBFS" {
  drone = looped(square_wave(200, 1800) + square_wave(200, 2000), 120_000)
  expect amid_loud_music(drone) == only_dead_air(1000, 121_000)
}

test "a drone takes in no more than 0.4 s of music that's about as loud" {
  found = amid_music(square_wave(120_000, 1600), each(-30.0, -26.0, -20.0))
  expect found.quiet_passages == [] and found.dead_air.size == 1
  expect found.dead_air[0].start is 600..=1000 and found.dead_air[0].end is 121_000..=121_400
}

test "two minutes are two minutes at any rate, though the last window is short" {
  rate = each(100, 105, 1000, 11_025)
  (length, count) = each((120 * rate, 1), (120 * rate - 1, 0))
  expect stretches_in(square_wave(length, 1000), rate).dead_air.size == count
}

test "minutes of music at a drone's level are neither dead air nor a quiet passage" {
  expect amid_music(music(130_000, each(-33.0, -28.0, -23.0))) == nothing
}

test "music too faint to hear is dead air" {
  expect amid_music(music(6000, -80.0)) == only_dead_air(1000, 7000)
}

test "a run-out groove's ticks don't hide dead air" {
  groove = shaped_noise(18_000, 1, at => if at % 1800 == 950 { -10.0 } else { -60.0 })
  expect amid_music(groove) == only_dead_air(1000, 19_000)
}

test "slow speech with silent pauses is neither dead air nor a quiet passage" {
  speech = shaped_noise(21_000, 1, at => if at % 4000 < 1000 { -20.0 } else { -120.0 })
  expect amid_music(speech) == nothing
}

// In tenths of a second. A phrase is longer than any tick, and a pause is too short for dead air.
type PhraseTenths = Int where 5 <= it <= 30
type PauseTenths = Int where 1 <= it <= 49
data Phrase { tenths: PhraseTenths, pause: PauseTenths }
type Phrases = List<Phrase> where it.size <= 3

fn talk(phrases: [Phrase], floor: i16) -> List<Frame> {
  phrases.flat_map(one => square_wave(100 * one.pause, floor) + music(100 * one.tenths))
}

// The length of the last phrases that are just gaps between holes, with their pauses. A pause
// that's too short for a hole is part of a gap.
fn length_of_dropouts(phrases: [Phrase], floor: i16) -> Int {
  if floor > 0 { return 0 }

  var tenths = 0, gap = 0
  for one in reverse phrases {
    gap += one.tenths
    if gap > 20 { break }
    gap += one.pause
    if one.pause >= 20 { tenths += replace(edit gap, 0) }
  }

  100 * tenths
}

test "dead air takes in none of the talk before or after it, but for dropouts" (
  before: Phrases,
  after: Phrases,
) {
  floor: i16 = each(0, 30, 200)
  lead = talk(before, floor)
  expect amid_music(lead + square_wave(30_000, floor) + talk(after, floor).reversed())
    == only_dead_air(
      1000 + lead.size - length_of_dropouts(before, floor),
      31_000 + lead.size + length_of_dropouts(after, floor),
    )
}

test "talk between holes joins a long silence, and talk between pauses over faint hum doesn't" {
  (floor, start) = each((0, 1000), (30, 4100))
  lead = talk([Phrase { tenths: 5, pause: 20 }, Phrase { tenths: 5, pause: 1 }], i16(floor))
  expect amid_music(lead + square_wave(30_000, i16(floor))) == only_dead_air(start, 34_100)
}

// The dead air among holes like these, in tenths: each long run, and any other hole of 5 s.
fn plain_dead_air(holes: [Span]) -> List<Span> {
  var runs = List<List<Span>>()
  for hole in holes.filter(one => one.length() >= 20) {
    if runs.last()?.last() is some(previous) and hole.start - previous.end <= 20 {
      runs[runs.size - 1].push(hole)
    } else {
      runs.push([hole])
    }
  }

  var dead_air = List<Span>()
  for run in runs {
    whole = run[0].hull(run[run.size - 1])
    dead_air += if whole.length() >= 300 { [whole] } else { run.filter(one => one.length() >= 50) }
  }

  dead_air
}

// Most holes are long enough and most gaps short enough, so that runs of all lengths form.
test "any mix of dropouts is dead air just where a plain model says" (seed: u64) {
  var rng = random.new(seed), sound = List<Frame>(), holes = List<Span>()
  for _ in 0..20 {
    hole = [19, 20, 20, 21, 25, 30, 40, 49, 50, 70][rng.below(10)]
    gap = [5, 5, 8, 10, 10, 15, 19, 20, 20, 21][rng.below(10)]
    holes.push(Span { start: sound.size / 100, end: sound.size / 100 + hole })
    sound += square_wave(100 * hole, i16(rng.below(11))) + music(100 * gap)
  }

  expect amid_music(sound).dead_air == plain_dead_air(holes)
    .map(tenths => Span { start: 1000 + 100 * tenths.start, end: 1000 + 100 * tenths.end })
}

test "a hole is below -70 dBFS, and a soft run of them is no quiet passage" {
  (floor, expected) = each((10, only_dead_air(1000, 33_000)), (11, only_passage(1000, 33_000)))
  dropouts = looped(square_wave(2000, i16(floor)) + square_wave(1000, 300), 32_000)
  expect amid_music(dropouts) == expected
}

test "a last window that's cut short completes no hole and no run, but may end one" {
  (pause, length, expected) = each(
    (2000, 29_999, 0),  // The last hole is too short.
    (1900, 29_999, 0),  // The run is.
    (2000, 30_001, 30_001),
  )
  night = silence(2000) + music(pause) + looped(silence(2000) + music(2000), 26_000) + silence(200)
  expect stretches_in(night[..length]).dead_air.sum(span => span.length()) == expected
}

test "dead air that follows a quiet passage is told apart from it" {
  expect amid_music(music(12_000, -50.0) + silence(6000)) == Stretches {
    dead_air: [Span { start: 13_000, end: 19_000 }],
    quiet_passages: [Span { start: 1000, end: 13_000 }],
  }
}

test "hum that wavers around -40 dBFS is dead air, and not a quiet passage" {
  hum = looped(square_wave(200, 320) + square_wave(200, 335), 30_000)
  expect amid_music(hum) == only_dead_air(1000, 31_000)
}

// Pitch needs a higher rate than that of the other made-up sound.
const real_rate = 16_000

// The wave that `voice` gives for each time, over a little hiss.
fn stretches_of(voice: fn(F64) -> F64, seconds: Size = 12, rate: Rate = real_rate) -> Stretches {
  stretches_in(mixed(hiss(seconds * rate, -72.0), sampled(seconds * rate, rate, voice)), rate)
}

test "soft notes at an even level are a quiet passage" {
  pitches = [262.0, 392.0, 330.0, 523.0, 440.0, 349.0, 294.0]
  expect stretches_of(time => {
    note = (time * 3.0).to_int() else panic("that's a small number")
    80.0 * sine(pitches[note % pitches.size], time)
  }) == only_passage(0, 12 * real_rate)
}

test "an organ's soft chords at an even level are a quiet passage" {
  chords = [[131.0, 165.0, 196.0], [175.0, 220.0, 262.0], [147.0, 175.0, 220.0]]
  expect stretches_of(time => {
    second = time.to_int() else panic("that's a small number")
    40.0 * sounds.chord(chords[second % chords.size], 8, time)
  }) == only_passage(0, 12 * real_rate)
}

test "at a drone's level too, notes that change are told from one that doesn't" {
  peak = each(600.0, 2500.0)  // These are -38 and -25.4 dBFS.
  (pitches, expected) =
    each(([262.0, 392.0, 330.0], nothing), ([262.0; 3], only_dead_air(0, 120 * real_rate)))
  expect stretches_of(time => {
    second = time.to_int() else panic("that's a small number")
    peak * sounds.chord([pitches[second % 3]], 1, time)
  }, seconds: 120) == expected
}

// The loudest part steps through eight notes, which are up to an octave above `lowest`.
type LowestNote = Int where 40 <= it <= 110    // in hertz
type NoteLength = Int where 400 <= it <= 1200  // in ms
type Backing = chord | low_chord | hiss
type TuneRate = Int where 2000 <= it <= 4000

test "no tune is dead air, whatever its key and pace, and whatever is held behind it" (
  lowest: LowestNote,
  ms: NoteLength,
  backing: Backing,
  rate: TuneRate,
  seed: u64,
) {
  var rng = random.new(seed), semitones = [0, 2, 4, 5, 7, 9, 11, 1]
  rng.shuffle(edit semitones)
  pitches = semitones.map(up => F64(lowest) * F64(2).pow(F64(up) / 12.0))
  lead = rng.float()

  // Hiss that's only 5 dB down blurs the deepest notes, as README.md says.
  hiss_level = if lowest < 70 { 0.4 } else { 1.2 }
  found = stretches_of(time => {
    note = ((time + lead) * 1000.0 / F64(ms)).to_int() else panic("that's a small number")
    behind = match backing {
      :chord => sounds.chord([440.0, 554.4, 659.3], 1, time)
      :low_chord => sounds.chord([261.6, 311.1, 392.0], 1, time)
      :hiss => hiss_level * rng.normal()
    }

    30.0 * (3.0 * sine(pitches[note % 8], time) + behind)
  }, rate: rate)

  expect found == only_passage(0, 12 * rate)
}

test "a tune that's far above the midrange isn't dead air" {
  pitches = [3729.3, 3951.1, 4186.0, 3951.1]
  expect stretches_of(time => {
    note = (time * 2.0).to_int() else panic("that's a small number")
    30.0 * (3.0 * sine(pitches[note % 4], time) + sounds.chord([440.0, 554.4, 659.3], 1, time))
  }) == only_passage(0, 12 * real_rate)
}

type Hum = even_parts | swelling_parts | beating_parts | drifting | with_rumble | with_beeps

test "hum is no tune, though its loudest pitch keeps changing" {
  kind = each(Hum.all)
  var rng = random.new(each(1, 2, 3)), drift = 0.0
  found = stretches_of(time => {
    drift = 0.98 * drift + 0.14 * rng.normal()
    hum = match kind {
      :even_parts => sine(50.0, time) + sine(100.01, time)
      :swelling_parts => sine(50.0, time) * (1.0 + 0.35 * sine(0.4, time))
        + sine(100.0, time) * (1.0 - 0.35 * sine(0.4, time))
      :beating_parts => sine(50.0, time) + 0.9 * (sine(100.0, time) + sine(100.7, time))
      :drifting => sine(50.0, time + 0.04 * sine(0.2, time))
      :with_rumble => sine(50.02, time) + drift
      :with_beeps => sine(if sine(0.125, time) > 0.98 { 120.0 } else { 60.0 }, time)
    }

    40.0 * (hum + 0.6 * rng.normal())
  }, seconds: 20, rate: 4000)

  // The recording may start or end on a swell, whose few windows are unlike the rest.
  expect found.quiet_passages == []
    and found.dead_air.size == 1
    and found.dead_air[0].length() >= 19 * 4000
}

test "mains hum and buzz are dead air" {
  hertz = each(50.03, 59.96)
  expect stretches_of(time => 80.0 * sine(hertz, time)) == only_dead_air(0, 12 * real_rate)
  expect stretches_of(time => 300.0 * sine(hertz, time).powi(200))
    == only_dead_air(0, 12 * real_rate)
}

test "rumble is dead air, though its level wanders" {
  var rng = random.new(each(1, 2, 3)), drift = 0.0
  expect stretches_of(_ => {
    drift = 0.997 * drift + 3.0 * rng.normal()
    drift
  }) == only_dead_air(0, 12 * real_rate)
}

test "filtered noise is dead air, from a deep rumble to a bright hiss" {
  keep = (-tau * each(30.0, 100.0, 300.0, 3000.0) / F64(real_rate)).exp()
  var rng = random.new(each(1, 2, 3)), once = 0.0, twice = 0.0
  found = stretches_of(_ => {
    once = keep * once + (1.0 - keep) * rng.normal()
    twice = keep * twice + (1.0 - keep) * once
    60.0 * twice / (1.0 - keep).sqrt()
  })

  expect found.quiet_passages == []
    and found.dead_air.size == 1
    and found.dead_air[0].length() >= 11 * real_rate
}

test "one chance difference in hiss doesn't move the start of dead air" {
  expect amid_music(hiss(12_000, -62.0, seed: each(1, 2, 3227))) == only_dead_air(1000, 13_000)
}

// Six seconds of a tone at -55 dBFS in one channel, which changes between two pitches.
fn two_notes(pitches: [F64; 2], rate: Rate, gains: (F64, F64)) -> List<Span> {
  var sound = List<Frame>()
  for at in 0..60 {
    sound += sampled(rate / 10, rate, time => 80.0 * sine(pitches[at / 3 % 2], time), gains)
  }

  stretches_in(sound, rate).dead_air
}

test "a change of pitch alone shows a live input, in either channel and at the usual rates" {
  rate = each(16_000, 44_100, 48_000, 96_000)
  gains = each((1.0, 0.0), (0.0, 1.0))
  expect two_notes([660.0, 784.0], rate, gains) == []
  expect two_notes([660.0, 660.0], rate, gains) == [Span { start: 0, end: 6 * rate }]
}
