import ./meter
import ./sounds

// A tenth of a second of a tone whose power is 500,000 in each channel that has it.
fn tone(hertz: F64, rate: Size, left: F64, right: F64) -> List<Frame> {
  sounds.sampled(rate / 10, rate, time => 1000.0 * (1.0 + tau * hertz * time).sin(), (left, right))
}

fn peak_of(bins: [F64]) -> Size { bins.find_max_by(bin => bin) else panic("there are bins") }

type Decihertz = Int where 400 <= it <= 5000

test "a tone has its own pitch and power, at any rate and in either channel" (tenths: Decihertz) {
  hertz = F64(tenths) / 10.0
  (left, right) = each((1.0, 0.0), (0.0, 1.0), (1.0, 1.0), (1.0, -1.0))
  bins = of(tone(hertz, each(8000, 44_100, 384_000), left, right))
  peak = peak_of(bins)
  expect 0.999 < pitch_at(bins, peak) / hertz < 1.001

  // At 8000 Hz, the frames that are used are unevenly spaced, which moves a little of the power.
  share = math.sum(bins[peak - 1..peak + 2]) / (500_000.0 * (left * left + right * right))
  expect 0.95 < share < 1.05
}

test "a high tone folds down, and keeps its power" {
  bins = of(tone(4000.0, 48_000, 1.0, 0.0))
  expect peak_of(bins) == 512 - 400 and 0.96 < math.sum(bins[111..114]) / 500_000.0 < 1.01
}

test "a constant offset stays in the first two bins" {
  bins = of(List.filled(4800, Frame { left: 32767, right: -32768 }))
  expect math.sum(bins[2..]) < 0.000001
}

test "the bins of noise add up to about its power" {
  window = sounds.hiss(4800, -30.0)
  reading = meter.measure(window)
  expect 0.85 < math.sum(of(window)) / (reading.left + reading.right) < 1.15
}
