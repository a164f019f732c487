// Quiet passages, which are listed but aren't faults.
import ./pcm { Rate }
import ./spans { Span, lies_within }
import ./undeclared

pub const min_seconds = 10

// The passages that are listed: what declared silence leaves of those that were heard.
pub fn without_declared(heard: [Span], silences: [Span], rate: Rate) -> List<Span> {
  claim every part in result {
    any passage in heard { undeclared.counts(part, passage, silences, 10 * rate) }
  }

  claim every passage in heard {
    every stretch: Span {
      if undeclared.counts(stretch, passage, silences, 10 * rate) {
        any part in result { lies_within(stretch, part) }
      }
    }
  }

  heard.flat_map(passage => undeclared.parts(passage, silences, min_seconds * rate))
}
