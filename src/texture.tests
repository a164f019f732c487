test "two textures are alike within 3 dB, and half a unit of correlation at every lag" {
  first = Texture { power: 100.0, correlations: [0.25; 3] }
  expect Texture { ..first, power: each(50.0, 200.0) }.is_like(first)
  expect not Texture { ..first, power: each(49.0, 201.0) }.is_like(first)

  var other = copy first
  lag = each(0..3)
  other.correlations[lag] = -0.25
  expect other.is_like(first)
  other.correlations[lag] = -0.26
  expect not other.is_like(first)
}

test "the lags are 1, 2.5 and 5.5 ms, whatever the rate" {
  rate = each(16_000, 48_000, 192_000)
  window = List.filled_by(rate / 10, at => {
    wave = 1000.0 * (math.tau * 700.0 * F64(at) / F64(rate)).sin()
    Frame { left: i16(wave.to_int() else panic("that's a soft sound")), right: 0 }
  })

  found = of(window, rate / 10)
  for at, seconds in [0.001, 0.0025, 0.0055] {
    expect (found.correlations[at] - (math.tau * 700.0 * seconds).cos()).abs() < 0.05
  }
}
