// What the scanner can hear going wrong.
import ./spans { Span }

// A shorter silence is a pause, whether it was heard or is missing from the recording.
pub const min_dead_air_seconds = 5

// The most serious kind comes first.
pub table Kind | label: Str {
  stuck        | "stuck buffer"
  dead_air     | "dead air"
  lost_left    | "lost left channel"
  lost_right   | "lost right channel"
  canceling    | "canceling channels"
  clipping     | "clipping"
}

pub data Symptom {
  kind: Kind,
  span: Span,
  period: Size? = none,  // the length of a stuck buffer's block
  whole: Span? = none,   // if declared silence has split dead air, the span of all its parts
}

// Where the fault really started and ended.
pub fn Symptom.extent(self) -> Span { @whole else @span }

// A fault has one such part, even if declared silence has split it.
pub fn Symptom.is_first_part(self) -> Bool { @span.start == @extent().start }

pub fn of_kind(kind: Kind, found: [Span]) -> List<Symptom> {
  found.map(span => Symptom { kind, span })
}
