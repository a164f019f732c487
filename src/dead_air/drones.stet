// Dead air at an ordinary level, to which a station's processing can lift hiss or hum. That's a
// drone: sound that goes on being steady for minutes.
import ../levels { Levels, moderate }
import ../spans { Span, includes }
import ./steady

const rule = steady.Rule { ceiling: moderate, seconds: 30 }
const min_seconds = 120

// For each window, whether it's in a drone.
pub fn windows(levels: Levels) -> List<Bool> {
  claim result.size == levels.sounds.size
  claim every at in 0..levels.sounds.size { result[at] == has_window(levels, at) }

  var is_steady = List.filled(levels.sounds.size, false)
  rule.mark(levels.sounds, edit is_steady)

  // This length alone is by the clock, and not in whole windows. Those are rounded up at a rate
  // such as 11025 Hz, so 1200 of them would miss a drone of just two minutes.
  levels.long_runs(is_steady, min_seconds * levels.rate)
}

pub spec fn has_window(levels: Levels, at: Int) -> Bool {
  any run: Span { includes(run, at) and is_drone(levels, run) }
}

// Whether the windows last 2 minutes, and each is in a steady 30 s that starts below -25 dBFS.
pub spec fn is_drone(levels: Levels, run: Span) -> Bool {
  levels.length_of(run) >= 120 * levels.rate
    and every at in run.start..run.end { steady.is_in_stretch(levels.sounds, at, 300, moderate) }
}
