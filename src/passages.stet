// Quiet passages: soft sound that isn't dead air. They're listed, but aren't faults.
import ./dead_air
import ./levels { Levels, soft }
import ./pcm { Rate }
import ./spans { Span, lies_within }
import ./undeclared

const min_seconds = 10

// `is_dead` says which windows are dead air.
pub fn find(levels: Levels, is_dead: [Bool]) -> List<Span> {
  require is_dead.size == levels.sounds.size
  proved require every at in 0..is_dead.size { is_dead[at] == dead_air.has_window(levels, at) }
  claim are_exactly(result, levels)

  is_soft = List.filled_by(is_dead.size, at => not is_dead[at] and levels.sounds[at].power < soft)
  candidates = levels.spans_of(is_soft)
  prove every span: Span {
    if is_passage(span, levels) {
      any outer in candidates { lies_within(span, outer) }
    }
  } by {
    spans.lies_in_one(span, candidates)
  }

  candidates.filter(span => span.length() >= levels.whole_windows(min_seconds))
}

// The passages that are listed: what declared silence leaves of those that were heard.
pub fn without_declared(heard: [Span], silences: [Span], rate: Rate) -> List<Span> {
  claim every part in result {
    any passage in heard { undeclared.counts(part, passage, silences, 10 * rate) }
  }

  claim every passage in heard {
    every stretch: Span {
      if undeclared.counts(stretch, passage, silences, 10 * rate) {
        any part in result { lies_within(stretch, part) }
      }
    }
  }

  heard.flat_map(passage => undeclared.parts(passage, silences, min_seconds * rate))
}

// Whether each of `found` is a quiet passage, and none is left out.
pub spec fn are_exactly(found: [Span], levels: Levels) -> Bool {
  (every passage in found { is_passage(passage, levels) }) and every span: Span {
    if is_passage(span, levels) {
      any passage in found { lies_within(span, passage) }
    }
  }
}

// Whether it's 10 s or more below -40 dBFS, with no dead air in it.
spec fn is_passage(span: Span, levels: Levels) -> Bool {
  0 <= span.start
    and span.end <= levels.length
    and span.end - span.start >= 100 * levels.window
    and every position in span.start..span.end { may_have_window(levels, position / levels.window) }
}

spec fn may_have_window(levels: Levels, at: Int) -> Bool {
  0 <= at < levels.sounds.size
    and levels.sounds[at].power < soft
    and not dead_air.has_window(levels, at)
}
