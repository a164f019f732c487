// What the scanner can hear going wrong.
import ./spans { Span }

pub table Kind | label: Str {
  dead_air     | "dead air"
  lost_left    | "lost left channel"
  lost_right   | "lost right channel"
  canceling    | "canceling channels"
  clipping     | "clipping"
}

pub data Symptom { kind: Kind, span: Span }

pub fn of_kind(kind: Kind, found: [Span]) -> List<Symptom> {
  found.map(span => Symptom { kind, span })
}
