import math { tau }
import random
import ../pcm { Frame, Rate }
import ../sounds { hiss, looped, music, sampled, shaped_noise, silence, sine }
import ../spans { Span }
import ../stretches {
  amid_music, nothing, only_dead_air, only_passage, real_rate, square_wave, stretches_in,
  stretches_of,
}

test "five seconds of silence are dead air, and less is a pause" {
  expect amid_music(silence(5000)) == only_dead_air(1000, 6000)
  expect amid_music(silence(4900)) == nothing
}

test "a constant offset is silence" {
  expect amid_music(List.filled(5000, Frame { left: 9000, right: -20 }))
    == only_dead_air(1000, 6000)
}

test "music too faint to hear is dead air" {
  expect amid_music(music(6000, -80.0)) == only_dead_air(1000, 7000)
}

test "louder hiss has to last half a minute" {
  expect amid_music(hiss(29_900, -45.0)) == only_passage(1000, 30_900)
  expect amid_music(hiss(30_000, -45.0)) == only_dead_air(1000, 31_000)
}

test "one chance difference in hiss doesn't move the start of dead air" {
  expect amid_music(hiss(12_000, -62.0, seed: each(1, 2, 3227))) == only_dead_air(1000, 13_000)
}

test "a run-out groove's ticks don't hide dead air" {
  groove = shaped_noise(18_000, 1, at => if at % 1800 == 950 { -10.0 } else { -60.0 })
  expect amid_music(groove) == only_dead_air(1000, 19_000)
}

test "slow speech with silent pauses is neither dead air nor a quiet passage" {
  speech = shaped_noise(21_000, 1, at => if at % 4000 < 1000 { -20.0 } else { -120.0 })
  expect amid_music(speech) == nothing
}

test "hum that wavers around -40 dBFS is dead air, and not a quiet passage" {
  hum = looped(square_wave(200, 320) + square_wave(200, 335), 30_000)
  expect amid_music(hum) == only_dead_air(1000, 31_000)
}

test "mains hum and buzz are dead air" {
  hertz = each(50.03, 59.96)
  expect stretches_of(time => 80.0 * sine(hertz, time)) == only_dead_air(0, 12 * real_rate)
  expect stretches_of(time => 300.0 * sine(hertz, time).powi(200))
    == only_dead_air(0, 12 * real_rate)
}

test "rumble is dead air, though its level wanders" {
  var rng = random.new(each(1, 2, 3)), drift = 0.0
  expect stretches_of(_ => {
    drift = 0.997 * drift + 3.0 * rng.normal()
    drift
  }) == only_dead_air(0, 12 * real_rate)
}

test "filtered noise is dead air, from a deep rumble to a bright hiss" {
  keep = (-tau * each(30.0, 100.0, 300.0, 3000.0) / F64(real_rate)).exp()
  var rng = random.new(each(1, 2, 3)), once = 0.0, twice = 0.0
  found = stretches_of(_ => {
    once = keep * once + (1.0 - keep) * rng.normal()
    twice = keep * twice + (1.0 - keep) * once
    60.0 * twice / (1.0 - keep).sqrt()
  })

  expect found.quiet_passages == []
    and found.dead_air.size == 1
    and found.dead_air[0].length() >= 11 * real_rate
}

type Hum = even_parts | swelling_parts | beating_parts | drifting | with_rumble | with_beeps

test "hum is no tune, though its loudest pitch keeps changing" {
  kind = each(Hum.all)
  var rng = random.new(each(1, 2, 3)), drift = 0.0
  found = stretches_of(time => {
    drift = 0.98 * drift + 0.14 * rng.normal()
    hum = match kind {
      :even_parts => sine(50.0, time) + sine(100.01, time)
      :swelling_parts => sine(50.0, time) * (1.0 + 0.35 * sine(0.4, time))
        + sine(100.0, time) * (1.0 - 0.35 * sine(0.4, time))
      :beating_parts => sine(50.0, time) + 0.9 * (sine(100.0, time) + sine(100.7, time))
      :drifting => sine(50.0, time + 0.04 * sine(0.2, time))
      :with_rumble => sine(50.02, time) + drift
      :with_beeps => sine(if sine(0.125, time) > 0.98 { 120.0 } else { 60.0 }, time)
    }

    40.0 * (hum + 0.6 * rng.normal())
  }, seconds: 20, rate: 4000)

  // The recording may start or end on a swell, whose few windows are unlike the rest.
  expect found.quiet_passages == []
    and found.dead_air.size == 1
    and found.dead_air[0].length() >= 19 * 4000
}

// Six seconds of a tone at -55 dBFS in one channel, which changes between two pitches.
fn two_notes(pitches: [F64; 2], rate: Rate, gains: (F64, F64)) -> List<Span> {
  var sound = List<Frame>()
  for at in 0..60 {
    sound += sampled(rate / 10, rate, time => 80.0 * sine(pitches[at / 3 % 2], time), gains)
  }

  stretches_in(sound, rate).dead_air
}

test "a change of pitch alone shows a live input, in either channel and at the usual rates" {
  rate = each(16_000, 44_100, 48_000, 96_000)
  gains = each((1.0, 0.0), (0.0, 1.0))
  expect two_notes([660.0, 784.0], rate, gains) == []
  expect two_notes([660.0, 660.0], rate, gains) == [Span { start: 0, end: 6 * rate }]
}
