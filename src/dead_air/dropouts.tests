import random
import ../pcm { Frame }
import ../sounds { looped, music, silence }
import ../stretches { amid_music, only_dead_air, only_passage, square_wave, stretches_in }

// In tenths of a second. A phrase is longer than any tick, and a pause is too short for dead air.
type PhraseTenths = Int where 5 <= it <= 30
type PauseTenths = Int where 1 <= it <= 49
data Phrase { tenths: PhraseTenths, pause: PauseTenths }
type Phrases = List<Phrase> where it.size <= 3

fn talk(phrases: [Phrase], floor: i16) -> List<Frame> {
  phrases.flat_map(one => square_wave(100 * one.pause, floor) + music(100 * one.tenths))
}

// The length of the last phrases that are just sound between holes, with their pauses. A pause
// that's too short for a hole is part of that sound.
fn length_of_dropouts(phrases: [Phrase], floor: i16) -> Int {
  if floor > 0 { return 0 }

  var tenths = 0, between = 0
  for one in reverse phrases {
    between += one.tenths
    if between > 20 { break }
    between += one.pause
    if one.pause >= 20 { tenths += replace(edit between, 0) }
  }

  100 * tenths
}

test "dead air takes in none of the talk before or after it, but for dropouts" (
  before: Phrases,
  after: Phrases,
) {
  floor: i16 = each(0, 30, 200)
  lead = talk(before, floor)
  expect amid_music(lead + square_wave(30_000, floor) + talk(after, floor).reversed())
    == only_dead_air(
      1000 + lead.size - length_of_dropouts(before, floor),
      31_000 + lead.size + length_of_dropouts(after, floor),
    )
}

test "talk between holes joins a long silence, and talk between pauses over faint hum doesn't" {
  (floor, start) = each((0, 1000), (30, 4100))
  lead = talk([Phrase { tenths: 5, pause: 20 }, Phrase { tenths: 5, pause: 1 }], i16(floor))
  expect amid_music(lead + square_wave(30_000, i16(floor))) == only_dead_air(start, 34_100)
}

// The dead air among holes like these, in tenths: each long run, and any other hole of 5 s.
fn plain_dead_air(holes: [Span]) -> List<Span> {
  var runs = List<List<Span>>()
  for hole in holes.filter(one => one.length() >= 20) {
    if runs.last()?.last() is some(previous) and hole.start - previous.end <= 20 {
      runs[runs.size - 1].push(hole)
    } else {
      runs.push([hole])
    }
  }

  var dead_air = List<Span>()
  for run in runs {
    whole = run[0].hull(run[run.size - 1])
    dead_air += if whole.length() >= 300 { [whole] } else { run.filter(one => one.length() >= 50) }
  }

  dead_air
}

// Most holes are long enough and close enough, so that runs of all lengths form.
test "any mix of dropouts is dead air just where a plain model says" (seed: u64) {
  var rng = random.new(seed), sound = List<Frame>(), holes = List<Span>()
  for _ in 0..20 {
    hole = [19, 20, 20, 21, 25, 30, 40, 49, 50, 70][rng.below(10)]
    between = [5, 5, 8, 10, 10, 15, 19, 20, 20, 21][rng.below(10)]
    holes.push(Span { start: sound.size / 100, end: sound.size / 100 + hole })
    sound += square_wave(100 * hole, i16(rng.below(11))) + music(100 * between)
  }

  expect amid_music(sound).dead_air == plain_dead_air(holes)
    .map(tenths => Span { start: 1000 + 100 * tenths.start, end: 1000 + 100 * tenths.end })
}

test "a hole is below -70 dBFS, and a soft run of them is no quiet passage" {
  (floor, expected) = each((10, only_dead_air(1000, 33_000)), (11, only_passage(1000, 33_000)))
  dropouts = looped(square_wave(2000, i16(floor)) + square_wave(1000, 300), 32_000)
  expect amid_music(dropouts) == expected
}

test "a last window that's cut short completes no hole and no run, but may end one" {
  (pause, length, expected) = each(
    (2000, 29_999, 0),  // The last hole is too short.
    (1900, 29_999, 0),  // The run is.
    (2000, 30_001, 30_001),
  )
  night = silence(2000) + music(pause) + looped(silence(2000) + music(2000), 26_000) + silence(200)
  expect stretches_in(night[..length]).dead_air.sum(span => span.length()) == expected
}
