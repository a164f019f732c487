fn plain_variance(samples: [F64]) -> F64 {
  mean = samples.sum() / F64(samples.size)
  samples.sum(sample => (sample - mean) * (sample - mean)) / F64(samples.size)
}

test "a reading matches the textbook formula" (first: Frame, rest: List<Frame>) {
  window = [first] + rest
  reading = measure(window)
  mixed = window.map(frame => (F64(frame.left) + F64(frame.right)) / 2.0)
  expect (reading.left - plain_variance(window.map(frame => F64(frame.left)))).abs() < 0.001
  expect (reading.right - plain_variance(window.map(frame => F64(frame.right)))).abs() < 0.001
  expect (reading.mono - plain_variance(mixed)).abs() < 0.001
}

test "the largest window at full scale doesn't overflow, and an offset is silent" {
  window = List.filled(pcm.max_window_frames, Frame { left: -32768, right: -32768 })
  expect measure(window) == Reading { left: 0.0, right: 0.0, mono: 0.0 }
}

test "channels cancel when a single speaker loses 6 dB" {
  expect Reading { left: 4e6, right: 4e6, mono: 1e6 }.is_canceling()
  expect not Reading { left: 4e6, right: 4e6, mono: 1.01e6 }.is_canceling()
}

// The claims about dead air take their thresholds from this.
test "a level in dBFS is relative to a full-scale square wave" {
  square = [Frame { left: 32767, right: 0 }, Frame { left: -32768, right: 0 }]
  expect (measure(square).loudness() / power_at(0.0) - 1.0).abs() < 0.0001
  expect (power_at(-40.0) / power_at(0.0) - 0.0001).abs() < 1e-12
}

fn levels(left: F64, right: F64) -> Reading {
  Reading { left: power_at(left), right: power_at(right), mono: 0.0 }
}

test "canceling is ignored below -50 dBFS" {
  expect levels(-49.9, -49.9).is_canceling()
  expect not levels(-50.1, -50.1).is_canceling()
}

test "a channel is lacking below -60 dBFS, while the other is above -40" {
  (weak, other, is_lacking) =
    each((-60.1, -39.9, true), (-59.9, -39.9, false), (-60.1, -40.1, false))
  expect levels(weak, other).lacks_left() == is_lacking and not levels(weak, other).lacks_right()
  expect levels(other, weak).lacks_right() == is_lacking and not levels(other, weak).lacks_left()
}
