// Dead air that holds steady: silence, or a soft hiss, hum or rumble. A performance keeps changing.
import ../levels { Levels, Sound, faint, soft }
import ../pcm
import ../symptoms { min_dead_air_seconds }

// A stretch meets a rule if it stays steady for `seconds`, from a start below `ceiling`.
pub data Rule { ceiling: F64, seconds: Size }

// A louder sound is likelier to be a held note, so it has to last longer.
const rules: List<Rule> = [
  Rule { ceiling: faint, seconds: min_dead_air_seconds },
  Rule { ceiling: soft, seconds: 30 },
]

// Some windows may stray, so that a tick or a record's run-out groove can't hide dead air.
const stray_percent = 8

// The loudest part may step to another note and back in 5 s, as for a beep. Any more is a tune.
const step_percent = 4

// For each window, whether it's in a stretch that meets one of the rules.
pub fn windows(levels: Levels) -> List<Bool> {
  claim result.size == levels.sounds.size
  claim every at in 0..levels.sounds.size { result[at] == has_window(levels, at) }

  var is_steady = List.filled(levels.sounds.size, false)
  for rule in rules { rule.mark(levels.sounds, edit is_steady) }
  is_steady
}

// Sets the flag of each window that's in a stretch which meets the rule.
pub fn Rule.mark(self, sounds: [Sound], edit flags: [Bool]) {
  require flags.size == sounds.size and @seconds >= min_dead_air_seconds
  claim every at in 0..sounds.size {
    flags[at] == ((old flags)[at] or is_in_stretch(sounds, at, 10 * @seconds, @ceiling))
  }

  count = pcm.windows_in(@seconds)
  for start in 0..sounds.size + 1 - count {
    invariant every at in 0..sounds.size {
      flags[at]
        == ((old flags)[at] or any first in at + 1 - count..min(at + 1, start) {
          is_stretch(sounds, first, count, @ceiling)
        })
    }

    prove @is_met_by(sounds[start..start + count]) == is_stretch(sounds, start, count, @ceiling)
    if @is_met_by(sounds[start..start + count]) { flags[start..start + count].fill(true) }
  }
}

// Each end has to be steady by itself, or a long stretch's strays could all be the talk beside it.
fn Rule.is_met_by(self, sounds: [Sound]) -> Bool {
  first = sounds[0]
  edge = pcm.windows_in(min_dead_air_seconds)
  first.power < @ceiling
    and lasts_through(first, sounds[..edge])
    and lasts_through(first, sounds[sounds.size - edge..])
    and lasts_through(first, sounds)
}

// The ends are checked so that the strays can't be part of the sound before or after.
fn lasts_through(first: Sound, sounds: [Sound]) -> Bool {
  sounds[0].is_as_loud_as(first)
    and sounds[sounds.size - 1].is_as_loud_as(first)
    and 100 * sounds.count(sound => not sound.is_like(first)) <= stray_percent * sounds.size
    and 100 * sounds.count(sound => sound.is_step) <= step_percent * sounds.size
}

// Whether the window is in a steady 5 s that starts below -50 dBFS, or 30 s that starts below -40.
pub spec fn has_window(levels: Levels, at: Int) -> Bool {
  is_in_stretch(levels.sounds, at, 50, faint) or is_in_stretch(levels.sounds, at, 300, soft)
}

pub spec fn is_in_stretch(sounds: [Sound], at: Int, count: Int, ceiling: F64) -> Bool {
  any start in at + 1 - count..at + 1 { is_stretch(sounds, start, count, ceiling) }
}

// Whether the `count` windows from `start` begin below `ceiling`, and stay like the first: as a
// whole, in their first 5 s and in their last.
pub spec fn is_stretch(sounds: [Sound], start: Int, count: Int, ceiling: F64) -> Bool {
  0 <= start
    and count >= 50
    and start + count <= sounds.size
    and sounds[start].power < ceiling
    and stay_like(sounds[start], sounds[start..start + count])
    and stay_like(sounds[start], sounds[start..start + 50])
    and stay_like(sounds[start], sounds[start + count - 50..start + count])
}

// Whether the windows begin and end as loud as `first`, are all like it but for 8 in 100, and have
// no more than 4 steps between notes in 100.
spec fn stay_like(first: Sound, sounds: [Sound]) -> Bool {
  sounds.size >= 1
    and sounds[0].is_as_loud_as(first)
    and sounds[sounds.size - 1].is_as_loud_as(first)
    and 100 * sounds.count(sound => not sound.is_like(first)) <= 8 * sounds.size
    and 100 * sounds.count(sound => sound.is_step) <= 4 * sounds.size
}
