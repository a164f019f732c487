import ../pcm { Frame }
import ../sounds { hiss, looped, music, silence }
import ../stretches {
  Stretches, amid_music, nothing, only_dead_air, real_rate, square_wave, stretches_in, stretches_of,
}

test "steady sound at an ordinary level is neither dead air nor a quiet passage" {
  expect amid_music(hiss(40_000, -35.0)) == nothing
}

// This music is over 10 dB above any drone, so it can't pass for strays at the drone's ends.
fn amid_loud_music(sound: [Frame]) -> Stretches { amid_music(sound, -12.0) }

test "louder sound has to hold steady for two minutes, from below -25 dBFS" {
  expect amid_loud_music(square_wave(120_000, 1842)) == only_dead_air(1000, 121_000)
  expect amid_loud_music(square_wave(119_900, 1842)) == nothing
  expect amid_loud_music(square_wave(130_000, 1843)) == nothing
}

test "a drone may change its sound, if each part holds for half a minute and none is missing" {
  (low, high) = (square_wave(60_000, 400), square_wave(60_000, 1600))
  expect amid_loud_music(low + high) == only_dead_air(1000, 121_000)
  expect amid_loud_music(low + silence(30_000) + high[..30_000]) == only_dead_air(1000, 121_000)
  expect amid_loud_music(low + silence(29_900) + high) == only_dead_air(61_000, 90_900)
  expect amid_loud_music(low + square_wave(100, 20_000) + high) == nothing
}

test "a drone may waver above -25 dBFS" {
  drone = looped(square_wave(200, 1800) + square_wave(200, 2000), 120_000)
  expect amid_loud_music(drone) == only_dead_air(1000, 121_000)
}

test "a drone takes in no more than 0.4 s of music that's about as loud" {
  found = amid_music(square_wave(120_000, 1600), each(-30.0, -26.0, -20.0))
  expect found.quiet_passages == [] and found.dead_air.size == 1
  expect found.dead_air[0].start is 600..=1000 and found.dead_air[0].end is 121_000..=121_400
}

test "two minutes are two minutes at any rate, though the last window is short" {
  rate = each(100, 105, 1000, 11_025)
  (length, count) = each((120 * rate, 1), (120 * rate - 1, 0))
  expect stretches_in(square_wave(length, 1000), rate).dead_air.size == count
}

test "minutes of music at a drone's level are neither dead air nor a quiet passage" {
  expect amid_music(music(130_000, each(-33.0, -28.0, -23.0))) == nothing
}

test "at a drone's level too, notes that change are told from one that doesn't" {
  peak = each(600.0, 2500.0)  // These are -38 and -25.4 dBFS.
  (pitches, expected) =
    each(([262.0, 392.0, 330.0], nothing), ([262.0; 3], only_dead_air(0, 120 * real_rate)))
  expect stretches_of(time => {
    second = time.to_int() else panic("that's a small number")
    peak * sounds.chord([pitches[second % 3]], 1, time)
  }, seconds: 120) == expected
}
