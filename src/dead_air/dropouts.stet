// Dead air from a stream that keeps dropping out. A hole is inaudible throughout, and holes that
// are close together make a run, which includes the sound between them.
import ../levels { Levels, inaudible }
import ../pcm
import ../spans { Span, includes }

const min_hole_seconds = 2
const max_seconds_between = 2
const min_run_seconds = 30

// For each window, whether it's in a run of dropouts that's long enough.
pub fn windows(levels: Levels) -> List<Bool> {
  claim result.size == levels.sounds.size
  claim every at in 0..levels.sounds.size { result[at] == has_window(levels, at) }

  is_inaudible = levels.sounds.map(sound => sound.power < inaudible)
  is_hole = levels.long_runs(is_inaudible, levels.whole_windows(min_hole_seconds))
  prove every at: Int {
    is_in_hole(levels, at) == (0 <= at < levels.sounds.size and is_hole[at])
  }

  is_in_run = spans.bridged(is_hole, pcm.windows_in(max_seconds_between))
  prove every at: Int {
    is_amid_holes(levels, at) == (0 <= at < levels.sounds.size and is_in_run[at])
  }

  levels.long_runs(is_in_run, levels.whole_windows(min_run_seconds))
}

// Whether the window is in 30 s that are all holes, or sound of up to 2 s between holes.
pub spec fn has_window(levels: Levels, at: Int) -> Bool {
  any run: Span {
    includes(run, at)
      and levels.length_of(run) >= 300 * levels.window
      and every other in run.start..run.end { is_amid_holes(levels, other) }
  }
}

spec fn is_amid_holes(levels: Levels, at: Int) -> Bool {
  any before in at - 20..at + 1 {
    any after in at..before + 22 { is_in_hole(levels, before) and is_in_hole(levels, after) }
  }
}

// Whether the window is in 2 s that are all below -70 dBFS.
spec fn is_in_hole(levels: Levels, at: Int) -> Bool {
  any hole: Span {
    includes(hole, at)
      and levels.length_of(hole) >= 20 * levels.window
      and every other in hole.start..hole.end {
        0 <= other < levels.sounds.size and levels.sounds[other].power < inaudible
      }
  }
}
