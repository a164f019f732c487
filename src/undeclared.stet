// Cuts declared silence out of dead air, missing time and quiet passages, all by one rule.
import ./spans { Span, is_clear_of, lies_within }

// The parts of `span` that are outside every silence, and are long enough by themselves.
pub fn parts(span: Span, silences: [Span], min_length: Int) -> List<Span> {
  claim spans.are_separate(result)
  claim every part in result { counts(part, span, silences, min_length) }

  // Nothing else is left out, and what's left isn't cut up.
  claim every stretch: Span {
    if counts(stretch, span, silences, min_length) {
      any part in result { lies_within(stretch, part) }
    }
  }

  span.without(silences).filter(part => part.length() >= min_length)
}

// Whether `part` is a long enough stretch of `whole`, with no declared silence in it.
pub spec fn counts(part: Span, whole: Span, silences: [Span], min_length: Int) -> Bool {
  lies_within(part, whole) and is_clear_of(part, silences) and part.end - part.start >= min_length
}
