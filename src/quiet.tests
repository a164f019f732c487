import ./pcm { Frame }
import ./sounds { hiss, music, shaped_noise, silence }

// The stretches of a sound that has a second of music on each side.
fn amid_music(sound: [Frame]) -> Stretches {
  var levels = Levels(sounds.rate)
  whole = music(1000) + sound + music(1000)
  for window in whole.chunks(100) { levels.add(window.size, meter.measure(window)) }
  levels.stretches()
}

fn only_lost(start: Int, end: Int) -> Stretches {
  Stretches { lost: [Span { start, end }], quiet: [] }
}

fn only_quiet(start: Int, end: Int) -> Stretches {
  Stretches { lost: [], quiet: [Span { start, end }] }
}

const nothing = Stretches { lost: [], quiet: [] }

test "five seconds of silence are a lost input, and less is a pause" {
  expect amid_music(silence(5000)) == only_lost(1000, 6000)
  expect amid_music(silence(4900)) == nothing
}

test "a constant offset is silence" {
  expect amid_music(List.filled(5000, Frame { left: 9000, right: -20 })) == only_lost(1000, 6000)
}

test "hiss is a lost input, and music at the same level is a quiet passage" (seed: u64) {
  level = each(-62.0, -57.0, -53.0)
  expect amid_music(hiss(12_000, level, seed)) == only_lost(1000, 13_000)
  expect amid_music(music(12_000, level, seed)) == only_quiet(1000, 13_000)
}

test "louder hiss has to last half a minute" {
  expect amid_music(hiss(29_900, -45.0)) == only_quiet(1000, 30_900)
  expect amid_music(hiss(30_000, -45.0)) == only_lost(1000, 31_000)
}

test "steady sound at an ordinary level is neither" {
  expect amid_music(hiss(40_000, -35.0)) == nothing
}

test "music too faint to hear is a lost input" {
  expect amid_music(music(6000, -80.0)) == only_lost(1000, 7000)
}

test "a run-out groove's ticks don't hide a lost input" {
  groove = shaped_noise(18_000, 1, at => if at % 1800 == 950 { -10.0 } else { -60.0 })
  expect amid_music(groove) == only_lost(1000, 19_000)
}

test "slow speech with silent pauses is neither" {
  speech = shaped_noise(21_000, 1, at => if at % 4000 < 1000 { -20.0 } else { -120.0 })
  expect amid_music(speech) == nothing
}

test "an input that's lost during a quiet passage is told apart from it" {
  expect amid_music(music(12_000, -50.0) + silence(6000)) == Stretches {
    lost: [Span { start: 13_000, end: 19_000 }],
    quiet: [Span { start: 1000, end: 13_000 }],
  }
}
