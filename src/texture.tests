import ./sounds { left_only, sampled, sine }

test "two textures are alike within 3 dB" {
  first = Texture { power: 100.0, correlations: [0.25; 12] }
  expect Texture { ..first, power: each(50.0, 200.0) }.is_like(first)
  expect not Texture { ..first, power: each(49.0, 201.0) }.is_like(first)
}

test "their correlations may differ by 0.17 overall, and by more if the sound is deep" {
  (depth, margin) = each((-0.5, 0.17), (0.0, 0.17), (0.5, 0.245), (1.0, 0.47))
  first = Texture { power: 100.0, correlations: [depth; 12] }

  // With the whole difference at one lag, it's this much there.
  limit = margin * F64(12).sqrt()
  var other = copy first
  lag = each(0..12)
  other.correlations[lag] = depth + 0.99 * limit
  expect other.is_like(first) and first.is_like(other)
  other.correlations[lag] = depth + 1.01 * limit
  expect not other.is_like(first) and not first.is_like(other)
}

test "the lags are from 1 to 17.5 ms, whatever the rate" {
  rate = each(16_000, 48_000, 192_000)
  window = sampled(rate / 10, rate, time => 1000.0 * sine(700.0, time), left_only)
  found = of(window, rate / 10)
  for at in 0..12 {
    seconds = 0.001 + 0.0015 * F64(at)
    overlap = 1.0 - seconds / 0.1
    expect (found.correlations[at] - overlap * (math.tau * 700.0 * seconds).cos()).abs() < 0.02
  }
}

// A window of the triad on one degree of a major scale, whose key is in semitones above C3.
fn triad(key: Int, degree: Int, harmonics: Int, start: F64) -> Texture {
  scale = [0, 2, 4, 5, 7, 9, 11, 12, 14, 16, 17]
  pitches = [0, 2, 4].map(up => 130.81 * F64(2).pow(F64(key + scale[degree + up]) / 12.0))
  window = sampled(1600, 16_000, time => 40.0 * sounds.chord(pitches, harmonics, start + time))
  of(window, window.size)
}

// So music that has three chords in five seconds is never steady.
test "in any key and timbre, a chord is like no more than one of the six others" {
  key = each(0..12)
  harmonics = each(1, 3, 8)
  later = List.filled_by(7, degree => triad(key, degree, harmonics, 1.3))
  for degree in 0..7 {
    first = triad(key, degree, harmonics, 0.0)
    others = later[..degree] + later[degree + 1..]
    expect others.count(other => other.is_like(first)) <= 1
  }
}
