// Finds the time that's missing from a recording which stops early.
import ./pcm { Rate }
import ./quiet
import ./schedule { Schedule, Show }
import ./spans { Span }

// Dead air that wasn't recorded. Its positions count on from the recording's.
pub data Gap { span: Span, shows: List<Show> }

// The time from the end of a recording of this length to `until`, where it should have ended. As
// with dead air that's heard, declared silence is cut out, and each part has to be long enough.
pub fn find(length: Size, until: Int, plan: Schedule, rate: Rate) -> List<Gap> {
  if until <= length { return [] }

  Span { start: length, end: until }.without(plan.silences)
    .filter(span => span.length() >= quiet.dead_air_seconds * rate)
    .map(span => Gap { span, shows: plan.shows_during(span) })
}
