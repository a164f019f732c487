// Tells dead air from quiet passages, once the whole recording has been heard.
import ./dead_air
import ./levels { Levels }
import ./passages
import ./spans { Span, is_covered }

pub data Stretches { dead_air: List<Span>, quiet_passages: List<Span> }

pub fn find(levels: Levels) -> Stretches {
  claim dead_air.is_exactly(result.dead_air, levels)
  claim passages.are_exactly(result.quiet_passages, levels)

  // Nothing is called both.
  claim every position: Int {
    not (is_covered(position, result.dead_air) and is_covered(position, result.quiet_passages))
  }

  is_dead = dead_air.windows(levels)
  Stretches { dead_air: levels.spans_of(is_dead), quiet_passages: passages.find(levels, is_dead) }
}
