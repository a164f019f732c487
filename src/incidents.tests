import ./shorthand { span, symptom }

// Positions here are in hundredths of a second.
const rate = 100

fn outline(heard: [Symptom], silences: [Span] = []) -> List<(Kind, Int, Int)> {
  find(heard, silences, rate)
    .map(found => (found.probable_kind(), found.span.start, found.span.end))
}

test "symptoms up to five seconds apart are one incident" {
  expect outline([]) == []
  expect outline([symptom(:clipping, 600, 700), symptom(:clipping, 0, 100)])
    == [(:clipping, 0, 700)]
  expect outline([symptom(:clipping, 0, 100), symptom(:clipping, 601, 700)])
    == [(:clipping, 0, 100), (:clipping, 601, 700)]
}

test "a short symptom inside a long one doesn't end the incident" {
  heard = [symptom(:canceling, 0, 9000), symptom(:clipping, 10, 20), symptom(:clipping, 9100, 9110)]
  expect outline(heard) == [(:canceling, 0, 9110)]
}

test "the probable kind is the most serious that's a large part of the incident" {
  expect outline([symptom(:clipping, 0, 600), symptom(:stuck, 100, 400)]) == [(:stuck, 0, 600)]
  expect outline([symptom(:stuck, 0, 299), symptom(:dead_air, 299, 899)]) == [(:dead_air, 0, 899)]
}

test "of two kinds that last as long, the more serious names the incident" {
  ranking: List<Kind> = [:stuck, :dead_air, :lost_left, :lost_right, :canceling, :clipping]
  for at, serious in ranking {
    for lesser in ranking[at + 1..] {
      expect outline([symptom(lesser, 0, 600), symptom(serious, 0, 600)]) == [(serious, 0, 600)]
    }
  }
}

test "only the undeclared part of a silence is dead air, if it's long enough" {
  heard = [symptom(:dead_air, 0, 3000)]
  expect outline(heard, [span(0, 3000)]) == []
  expect outline(heard, [span(499, 2500)]) == [(:dead_air, 2500, 3000)]
}

test "declarations that overlap or repeat neither double the dead air nor add to it" {
  silences = [span(1500, 2000), span(1000, 1600), span(1500, 2000), span(4000, 5000)]
  whole = span(0, 3000)
  expect find([symptom(:dead_air, 0, 3000)], silences, rate).map(found => found.symptoms) == [
    [Symptom { ..symptom(:dead_air, 0, 1000), whole }],
    [Symptom { ..symptom(:dead_air, 2000, 3000), whole }],
  ]
}

test "dead air isn't joined across a declared silence" {
  expect outline([symptom(:dead_air, 0, 2000)], [span(1000, 1100)])
    == [(:dead_air, 0, 1000), (:dead_air, 1100, 2000)]
  expect outline([symptom(:dead_air, 0, 1000), symptom(:clipping, 1050, 1060)], [span(1000, 2000)])
    == [(:dead_air, 0, 1000), (:clipping, 1050, 1060)]
}

test "a symptom joins a fault that has run on through a declared silence" {
  // A faint stuck buffer is dead air too, and it ends with a pop.
  heard = [symptom(:stuck, 0, 3000), symptom(:dead_air, 0, 3000), symptom(:clipping, 3000, 3010)]
  expect outline(heard, [span(1000, 3000)]) == [(:stuck, 0, 3010), (:dead_air, 0, 1000)]
}

test "a symptom that two incidents could take goes to the later" {
  heard = [symptom(:stuck, 0, 3000), symptom(:dead_air, 2000, 3000), symptom(:clipping, 3000, 3010)]
  expect outline(heard, [span(1000, 2000)]) == [(:stuck, 0, 3000), (:dead_air, 2000, 3010)]
}

test "a declared silence excuses nothing else" {
  expect outline([symptom(:stuck, 100, 400)], [span(0, 3000)]) == [(:stuck, 100, 400)]
}

test "a tone hides a stuck buffer only if it covers every sample" {
  tones = [span(500, 700), span(300, 500), span(650, 900), span(901, 1000)]
  expect without_tones([symptom(:stuck, 300, 900), symptom(:stuck, 400, 450)], tones) == []

  (start, end) = each((299, 900), (300, 901), (800, 1000), (0, 300))
  heard = [symptom(:stuck, start, end)]
  expect without_tones(heard, tones) == heard and without_tones(heard, []) == heard
}

test "a tone excuses nothing else" {
  heard = Kind.all.map(kind => symptom(kind, 100, 700))
  expect without_tones(heard, [span(0, 3000)]) == heard.filter(one => one.kind != :stuck)
}

type Second = Int where 0 <= it < 40
data Stretch { start: Second, extra: Second }

fn Stretch.span(self) -> Span { span(@start * rate, (@start + 1 + @extra / 2) * rate) }

test "with nothing declared, incidents are in order, apart, and have every symptom" (
  drawn: List<(Kind, Stretch)>,
) {
  heard = drawn
    .map(((kind, stretch)) => Symptom { kind, span: stretch.span() })
    .filter(one => one.kind != :dead_air or one.span.length() >= 500)
  found = find(heard, [], rate)
  for at in 1..found.size { expect found[at].span.start - found[at - 1].span.end > 500 }
  expect found.flat_map(incident => incident.symptoms) == heard.sorted_by(one => one.span.start)
  for incident in found { expect incident.has(incident.probable_kind()) }
}
