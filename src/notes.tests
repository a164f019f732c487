import ./meter
import ./sounds { left_only, sampled, sine }

// A window of tones that sound together. Each has its hertz and its peak.
fn window_of(parts: [(F64, F64)], size: Size = 800) -> List<Frame> {
  sampled(size, 10 * size, time => {
    math.sum_of(parts, ((hertz, peak)) => peak * sine(hertz, time))
  }, left_only)
}

fn heard_in(window: [Frame]) -> Tone? {
  reading = meter.measure(window)
  clear_tone(window, reading.left + reading.right)
}

fn is_clear(parts: [(F64, F64)]) -> Bool { heard_in(window_of(parts)) is not none }

test "a clear tone has twice the power of any other, and 40% of the whole" {
  expect is_clear([(60.0, 1000.0), (200.0, 690.0)])
  expect not is_clear([(60.0, 1000.0), (200.0, 720.0)])

  (others, expected) = each((4, true), (5, false))
  expect is_clear([(60.0, 1000.0)] + List.filled_by(others, at => (F64(200 + 70 * at), 580.0)))
    == expected
}

test "silence, hiss, the deepest sound and a tiny window have no clear tone" {
  expect heard_in(each(sounds.silence(800), sounds.hiss(800, -30.0))) is none
  expect not is_clear([(each(10.0, 20.0, 30.0), 1000.0)]) and is_clear([(38.0, 1000.0)])
  expect heard_in(window_of([(60.0, 1000.0)], 99)) is none
  expect heard_in(window_of([(60.0, 1000.0)], 100)) is not none
}

// The indexes of the windows that complete a step.
fn steps_in(windows: [List<Frame>]) -> List<Int> {
  var tracker = Tracker(), steps = List<Int>()
  for at, window in windows {
    if tracker.add(heard_in(window)) { steps.push(at) }
  }

  steps
}

fn held(hertz: F64, count: Size) -> List<List<Frame>> {
  List.filled(count, window_of([(hertz, 1000.0)]))
}

test "a step of a semitone or more counts once, when both notes have lasted three windows" {
  (first, second) = each((41.2, 43.65), (43.65, 41.2), (44.9, 59.95), (55.0, 110.0), (880.0, 830.6))
  expect steps_in(held(first, 3) + held(second, 9)) == [5]
  expect steps_in(held(first, 2) + held(second, 9)) == []
  expect steps_in(held(first, 9) + held(second, 2)) == []
  expect steps_in(held(first, 9) + held(first * 1.04, 9)) == []
}

test "the second note has to start within four windows of the first one's end" {
  (rest, steps) = each((4, 1), (5, 0))
  expect steps_in(held(55.0, 3) + List.filled(rest, sounds.silence(800)) + held(82.4, 3)).size
    == steps
}

test "a pitch that glides makes no step, however slowly or quickly" {
  ratio = each(1.001, 1.014, 1.016, 1.05)
  expect steps_in(List.filled_by(40, at => window_of([(50.0 * ratio.powi(at), 1000.0)]))) == []
}

test "a tone makes no step as it swells above one that goes on, or fades below it" {
  under = List.filled(5, window_of([(50.0, 1000.0)]))
  over = List.filled(5, window_of([(50.0, 1000.0), (100.0, 2000.0)]))
  expect steps_in(under + over + under) == []
  expect steps_in(under + held(100.0, 5) + under) == [7, 12]
}
