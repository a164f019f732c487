// Puts together the three ways to find dead air, and proves what can and can't come of them. Each
// way has a module in dead_air/, whose `windows` flags just those that its spec `has_window` names.
import ./dead_air/drones
import ./dead_air/dropouts
import ./dead_air/steady
import ./levels { Levels, faint, inaudible, moderate, soft }
import ./spans { Span, is_covered }

// For each window, whether it's dead air.
pub fn windows(levels: Levels) -> List<Bool> {
  claim result.size == levels.sounds.size
  claim every at in 0..levels.sounds.size { result[at] == has_window(levels, at) }

  is_drone = drones.windows(levels)
  is_dropout = dropouts.windows(levels)
  is_steady = steady.windows(levels)
  List.filled_by(levels.sounds.size, at => is_steady[at] or is_drone[at] or is_dropout[at])
}

pub spec fn has_window(levels: Levels, at: Int) -> Bool {
  steady.has_window(levels, at) or drones.has_window(levels, at) or dropouts.has_window(levels, at)
}

// Whether `found` is just the samples of those windows, each of them once. The lemmas below hold of
// any such spans, and so of those that `stretches.find` returns.
pub spec fn is_exactly(found: [Span], levels: Levels) -> Bool {
  spans.are_separate(found) and every position: Int {
    is_covered(position, found)
      == (0 <= position < levels.length and has_window(levels, position / levels.window))
  }
}

// Five seconds that nobody can hear are dead air, whatever is in them or around them.
pub proof fn silence_is_never_missed(found: [Span], levels: Levels) {
  require is_exactly(found, levels)
  claim every start in 0..levels.sounds.size - 49 {
    if every sound in levels.sounds[start..start + 50] { sound.power < inaudible } {
      every position in start * levels.window..min((start + 50) * levels.window, levels.length) {
        is_covered(position, found)
      }
    }
  }

  // Inaudible windows are all alike, and have no steps.
  prove every start in 0..levels.sounds.size - 49 {
    if every sound in levels.sounds[start..start + 50] { sound.power < inaudible } {
      steady.is_stretch(levels.sounds, start, 50, faint)
    }
  }
}

pub proof fn loud_sound_is_spared(found: [Span], levels: Levels) {
  require is_exactly(found, levels)

  // Sound that has stayed above -25 dBFS for half a minute is never dead air.
  claim every position in 0..levels.length {
    if is_covered(position, found) { has_dipped_below(levels, moderate, position) }
  }

  // Nor is sound that has stayed above -40 dBFS, unless the dead air lasts 2 minutes.
  claim every span in found {
    span.end - span.start >= 120 * levels.rate
      or every position in span.start..span.end { has_dipped_below(levels, soft, position) }
  }

  // However loud the sound among dropouts is, it comes soon after a hole.
  prove every at: Int {
    if dropouts.has_window(levels, at) {
      any hole in max(at - 20, 0)..min(at + 1, levels.sounds.size) {
        levels.sounds[hole].power < inaudible
      }
    }
  }

  prove every run: Span {
    if drones.is_drone(levels, run) {
      any span in found {
        span.start <= run.start * levels.window
          and min(run.end * levels.window, levels.length) <= span.end
      }
    }
  } by {
    spans.lies_in_one(levels.samples_in(run), found)
  }

  prove every position in 0..levels.length {
    if has_window(levels, position / levels.window)
        and not drones.has_window(levels, position / levels.window) {
      has_dipped_below(levels, soft, position)
    }
  }

  prove every position in 0..levels.length {
    if drones.has_window(levels, position / levels.window) {
      has_dipped_below(levels, moderate, position)
    }
  } by {
    prove steady.is_in_stretch(levels.sounds, position / levels.window, 300, moderate)
  }
}

// Whether the sound was below `ceiling` at some time in the half minute up to `position`.
spec fn has_dipped_below(levels: Levels, ceiling: F64, position: Int) -> Bool {
  last = position / levels.window
  any at in max(last - 299, 0)..min(last + 1, levels.sounds.size) {
    levels.sounds[at].power < ceiling
  }
}
