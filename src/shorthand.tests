// Short ways for the tests to write spans and symptoms. Their positions are in samples.
import ./spans { Span }
import ./symptoms { Kind, Symptom }

pub fn span(start: Int, end: Int) -> Span { Span { start, end } }

pub fn symptom(kind: Kind, start: Int, end: Int) -> Symptom {
  Symptom { kind, span: span(start, end) }
}
