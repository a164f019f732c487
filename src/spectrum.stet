// Splits a window's power by pitch, into bins that are 10 Hz apart.
import math { tau }
import ./pcm { Frame }

// Only this many of a window's frames are used. A tone above 2560 Hz then folds down to some other
// bin, but it's just as strong there.
const stages = 9
const points = 1 << stages
const half = points / 2

// A Hann window, scaled so that the bins add up to the power of both channels.
const taper: List<F64> = List.filled_by(points, at => {
  (1.0 - (tau * F64(at) / F64(points)).cos()) / F64(points) / F64(1.5).sqrt()
})

pub fn of(window: [Frame]) -> List<F64> {
  require window.size >= 1

  var left = [0.0; points], right = [0.0; points]
  for at in 0..points {
    frame = window[at * window.size / points]
    left[at] = taper[at] * F64(frame.left)
    right[at] = taper[at] * F64(frame.right)
  }

  // With one channel as the real part and one as the imaginary, each bin is shared with its mirror.
  transform(edit left, edit right)
  List.filled_by(half, bin => {
    (at, mirror) = (places[bin], places[(points - bin) % points])
    left[at].powi(2) + right[at].powi(2) + left[mirror].powi(2) + right[mirror].powi(2)
  })
}

// The hertz of a tone whose strongest bin is `peak`: the center of the five bins that it fills.
pub fn pitch_at(bins: [F64], peak: Size) -> F64 {
  near = bins[peak - 2..peak + 3]
  offset = math.dot(near, [-2.0, -1.0, 0.0, 1.0, 2.0]) / math.sum(near)
  F64(pcm.windows_per_second) * (F64(peak) + offset)
}

// The transform leaves each bin at the index that has its bits in reverse.
const places: List<Int> = List.filled_by(points, bin => {
  var place = 0
  for bit in 0..stages { place = 2 * place + ((bin >> bit) & 1) }
  place
})

// Each stage has `half` of these in turn.
const cosines: List<F64> = List.filled_by(stages * half, index => angle(index).cos())
const sines: List<F64> = List.filled_by(stages * half, index => angle(index).sin())

fn angle(index: Int) -> F64 {
  (stage, at) = (index / half, index % half)
  -tau * F64((at >> stage) << stage) / F64(points)
}

// A fast Fourier transform in Pease's form, whose stages all have the same loop, which vectorizes.
simd fn transform(edit real: [F64; points], edit imaginary: [F64; points]) {
  for stage in 0..stages {
    xs = copy real
    ys = copy imaginary
    for at in 0..half {
      (x, y) = (xs[at] - xs[at + half], ys[at] - ys[at + half])
      (cosine, sine) = (cosines[stage * half + at], sines[stage * half + at])
      real[2 * at] = xs[at] + xs[at + half]
      imaginary[2 * at] = ys[at] + ys[at + half]
      real[2 * at + 1] = x * cosine - y * sine
      imaginary[2 * at + 1] = x * sine + y * cosine
    }
  }
}
