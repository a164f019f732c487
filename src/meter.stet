// Measures a window's loudness, and how well its channels agree.
import ./pcm { Frame }

// A power is a mean square, in sample units. It leaves out any constant offset, which can't be
// heard.
pub data Reading {
  left: F64,
  right: F64,
  mono: F64,  // of the channels' average, which is what a single speaker plays
}

const full_scale_power = 32768.0 * 32768.0

// The power of a level in dBFS.
pub fn power_at(decibels: F64) -> F64 { full_scale_power * F64(10).pow(decibels / 10.0) }

const present = power_at(-50.0)
const absent = power_at(-60.0)
const strong = power_at(-40.0)

// Identical channels lose nothing in mono, and unrelated ones lose half their power.
const canceled_share = 0.25

pub simd fn measure(window: [Frame]) -> Reading {
  require 1 <= window.size <= pcm.max_window_frames

  var left = 0, right = 0, left_squares = 0, right_squares = 0, products = 0
  for frame in window {
    left += frame.left
    right += frame.right
    left_squares += i32(frame.left) * i32(frame.left)
    right_squares += i32(frame.right) * i32(frame.right)
    products += i32(frame.left) * i32(frame.right)
  }

  Reading {
    left: variance(window.size, left, left_squares),
    right: variance(window.size, right, right_squares),
    mono: variance(window.size, left + right, left_squares + 2 * products + right_squares) / 4.0,
  }
}

// The subtraction is in integers, so a constant signal comes out as exactly zero.
fn variance(count: Int, sum: Int, squares: Int) -> F64 {
  F64(count * squares - sum * sum) / F64(count * count)
}

// The power of the louder channel.
pub fn Reading.loudness(self) -> F64 { max(@left, @right) }

pub fn Reading.is_canceling(self) -> Bool {
  @loudness() >= present and @mono <= canceled_share * (@left + @right) / 2.0
}

pub fn Reading.lacks_left(self) -> Bool { @left < absent and @right >= strong }
pub fn Reading.lacks_right(self) -> Bool { @right < absent and @left >= strong }
