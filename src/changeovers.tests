import ./symptoms { Symptom }

const rate = 100
const night = Recording { length: 4000 * rate, rate }

// Times here are in seconds.
fn span(start: Int, end: Int) -> Span { Span { start: start * rate, end: end * rate } }
fn symptom(kind: Kind, start: Int, end: Int) -> Symptom { Symptom { kind, span: span(start, end) } }

fn at(change: Int, indexes: List<Size>) -> Occasion {
  Occasion { change: change * rate, incidents: indexes }
}

fn groups(heard: [Symptom]) -> List<Group> {
  recurring(incidents.find(heard, [], rate), [1000 * rate, 2000 * rate, 3000 * rate], night)
}

test "a change is the start or the end of a show, near the recording" {
  shows =
    [span(-900, -60), span(-60, 500), span(600, 1061)].map(slot => Show { title: "A", span: slot })
  expect positions(shows, 1000 * rate, rate) == [-60 * rate, 500 * rate, 600 * rate]
}

test "a kind recurs if it starts or ends within a minute of two changes" {
  heard = [
    symptom(:dead_air, 700, 940),
    symptom(:dead_air, 2061, 2070),
    symptom(:dead_air, 3060, 3200),
  ]
  expect groups(heard)
    == [Group { kind: :dead_air, occasions: [at(1000, [0]), at(3000, [2])], elsewhere: 1 }]
}

test "different kinds, one change or one long fault aren't a pattern" {
  expect groups([symptom(:dead_air, 1000, 1010), symptom(:stuck, 2000, 2010)]) == []
  expect groups([symptom(:stuck, 980, 990), symptom(:stuck, 1010, 1020)]) == []
  expect groups([symptom(:canceling, 1000, 3000)]) == []
}

test "faults at changes are found inside a longer incident" {
  heard = [symptom(:canceling, 0, 3500), symptom(:stuck, 1000, 1002), symptom(:stuck, 2000, 2002)]
  expect groups(heard)
    == [Group { kind: :stuck, occasions: [at(1000, [0]), at(2000, [0])], elsewhere: 0 }]
}

test "a symptom between two close changes counts for the nearer, or else the earlier" {
  changes = [1000 * rate, 1040 * rate, 2000 * rate]
  heard = [symptom(:stuck, 1020, 1030), symptom(:stuck, 1036, 1037), symptom(:stuck, 2000, 2001)]
  occasions = [at(1000, [0]), at(1040, [1]), at(2000, [2])]
  expect recurring(incidents.find(heard, [], rate), changes, night)
    == [Group { kind: :stuck, occasions, elsewhere: 0 }]
}

test "changes that are more than two minutes apart are two handovers" {
  (later, count) = each((1120, 0), (1121, 1))
  found = incidents.find([symptom(:stuck, 1000, 1001), symptom(:stuck, later, later + 1)], [], rate)
  expect recurring(found, [1000 * rate, later * rate], night).size == count
}

test "one long outage isn't a pattern, though each show opens with a declared silence" {
  found =
    incidents.find([symptom(:dead_air, 500, 2500)], [span(1000, 1010), span(2000, 2010)], rate)
  expect found.size == 3
  expect recurring(found, [1000 * rate, 2000 * rate, 3000 * rate], night) == []
}

test "silence that overruns its declaration counts for the change where it became dead air" {
  heard = [symptom(:dead_air, 700, 1200), symptom(:dead_air, 1700, 2500)]
  found = incidents.find(heard, [span(700, 1000), span(1700, 2000), span(2300, 2310)], rate)
  expect recurring(found, [1000 * rate, 2000 * rate, 2300 * rate], night)
    == [Group { kind: :dead_air, occasions: [at(1000, [0]), at(2000, [1, 2])], elsewhere: 0 }]
}

// The groups in a night that starts and stops at show changes, and has gaps at the two between.
fn groups_with(dead_air: Span, silences: [Span] = []) -> List<Group> {
  heard = symptoms.of_kind(:dead_air, [span(1000, 1010), span(2000, 2010), dead_air])
  changes = [0, 1000 * rate, 2000 * rate, night.length]
  recurring(incidents.find(heard, silences, rate), changes, night)
}

fn Group.counts(self) -> (Size, Size) { (@occasions.size, @elsewhere) }

test "a start or an end counts only if it's more than 2 s inside the recording" {
  (margin, counts) = each((0, (2, 1)), (2 * rate, (2, 1)), (2 * rate + 1, (3, 0)))
  early = Span { start: margin, end: 500 * rate }
  late = Span { start: 3000 * rate, end: night.length - margin }
  expect groups_with(each(early, late)).map(found => found.counts()) == [counts]
}

test "dead air that's split goes by the start of its first part and the end of its last" {
  (dead_air, silence, counts) = each(
    (span(3000, 4000), span(3900, 3980), (2, 1)),
    (span(3000, 4000), span(3990, 4000), (3, 0)),
    (span(0, 500), span(20, 100), (2, 1)),
    (span(0, 500), span(0, 10), (3, 0)),
  )
  expect groups_with(dead_air, [silence]).map(found => found.counts()) == [counts]
}

// Seconds in the stretch from 1100 to 1900, which is over a minute from any change.
type FarSecond = Int where 0 <= it < 800
type Brief = Int where 1 <= it <= 100

test "each outage that's listed far from the changes counts once, however it's split" (
  outages: [Brief?; 7],
  declared: List<(FarSecond, Brief)>,
) {
  var far = List<Span>()
  for at, outage in outages {
    if outage is some(length) { far.push(span(1100 + 110 * at, 1105 + 110 * at + length)) }
  }

  heard = symptoms.of_kind(:dead_air, far + [span(1000, 1010), span(2000, 2010)])
  silences = declared.map(((start, length)) => span(1100 + start, 1100 + start + length))
  found = incidents.find(heard, silences, rate)
  listed = far.count(outage => found.any(incident => incident.span.overlaps(outage)))
  expect recurring(found, [1000 * rate, 2000 * rate], night).map(group => group.counts())
    == [(2, listed)]
}

type Minute = Int where 0 <= it <= 30
type Extra = Int where 0 <= it <= 70
data Slot { start: Minute, minutes: Minute, seconds: Extra }

fn Slot.span(self) -> Span { span(60 * @start, 60 * (@start + @minutes) + @seconds + 1) }

test "a single fault never recurs, whatever the schedule" (
  kind: Kind,
  fault: Slot,
  silences: List<Slot>,
  slots: List<Slot>,
) {
  declared = silences.map(slot => slot.span())
  shows = (slots + silences).map(slot => Show { title: "A", span: slot.span() })
  found = incidents.find([Symptom { kind, span: fault.span() }], declared, rate)
  expect recurring(found, positions(shows, night.length, rate), night) == []
}

test "one incident isn't a pattern, though one show ends at :59 and the next starts at :00" {
  shows = [span(-900, 999), span(1000, 9000)].map(slot => Show { title: "A", span: slot })
  found = incidents.find([symptom(:stuck, 997, 998), symptom(:stuck, 1001, 1002)], [], rate)
  expect found.size == 1
  expect recurring(found, positions(shows, night.length, rate), night) == []
}

type Gap = Int where 0 <= it <= 120
type Offset = Int where -100 <= it <= 220

test "nothing recurs in a night with one handover, if it takes up to two minutes" (
  gap: Gap,
  faults: List<(Kind, Offset, Extra)>,
) {
  shows = [span(-900, 1000), span(1000 + gap, 9000)].map(slot => Show { title: "A", span: slot })
  heard = faults.map(((kind, offset, extra)) => symptom(kind, 1000 + offset, 1001 + offset + extra))
  expect recurring(incidents.find(heard, [], rate), positions(shows, night.length, rate), night)
    == []
}
