// Finds the gaps: the time that's missing from a recording which stops early.
import ./pcm { Rate }
import ./schedule { Schedule, Show }
import ./spans { Span, is_clear_of, lies_within }
import ./symptoms
import ./undeclared

// Dead air that wasn't recorded. Its positions count on from the recording's.
pub data Gap { span: Span, shows: List<Show> }

// Whether the gaps are, in order, just the longest stretches from `length` to `until` that have no
// declared silence and last 5 s, each with just the shows that were on during it.
pub spec fn are_gaps(found: [Gap], length: Int, until: Int, plan: Schedule, rate: Rate) -> Bool {
  spans.are_separate(found.map(gap => gap.span))
    and (every gap in found {
      is_missing(gap.span, length, until, plan.silences, rate) and has_its_shows(gap, plan.shows)
    })
    and every stretch: Span {
      if is_missing(stretch, length, until, plan.silences, rate) {
        any gap in found { lies_within(stretch, gap.span) }
      }
    }
}

spec fn is_missing(span: Span, length: Int, until: Int, silences: [Span], rate: Rate) -> Bool {
  length <= span.start
    and span.end <= until
    and span.end - span.start >= 5 * rate
    and is_clear_of(span, silences)
}

spec fn has_its_shows(gap: Gap, shows: [Show]) -> Bool {
  every show: Show {
    gap.shows.has(show)
      == (shows.has(show)
        and max(show.span.start, gap.span.start) < min(show.span.end, gap.span.end))
  }
}

// The time from the end of a recording of this length to `until`, where it should have ended. As
// with dead air that's heard, declared silence is cut out, and each part has to be long enough.
pub fn find(length: Size, until: Int, plan: Schedule, rate: Rate) -> List<Gap> {
  claim are_gaps(result, length, until, plan, rate)

  // If none of the missing time is declared silence, one gap has all of it.
  claim if until - length >= 5 * rate
      and is_clear_of(Span { start: length, end: until }, plan.silences) {
    result.size == 1 and result[0].span == Span { start: length, end: until }
  }

  // Nothing that was recorded is in a gap, and nor is any declared silence.
  claim every gap in result {
    every at in gap.span.start..gap.span.end {
      at >= length and not spans.is_covered(at, plan.silences)
    }
  }

  if until <= length { return [] }

  missing = Span { start: length, end: until }
  undeclared.parts(missing, plan.silences, symptoms.min_dead_air_seconds * rate)
    .map(span => Gap { span, shows: plan.shows_during(span) })
}
