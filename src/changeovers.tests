import ./shorthand { span, symptom }

// Positions here are in hundredths of a second.
const rate = 100
const night = Recording { length: 400_000, rate }

fn at(change: Int, indexes: List<Size>) -> Occasion { Occasion { change, incidents: indexes } }

fn groups(heard: [Symptom]) -> List<Group> {
  recurring(incidents.find(heard, [], rate), [100_000, 200_000, 300_000], night)
}

test "a change is the start or the end of a show, near the recording" {
  shows = [span(-90_000, -6000), span(-6000, 50_000), span(60_000, 106_100)].map(slot => Show {
    title: "A",
    span: slot,
  })

  expect positions(shows, 100_000, rate) == [-6000, 50_000, 60_000]
}

test "a kind recurs if it starts or ends within a minute of two changes" {
  heard = [
    symptom(:dead_air, 70_000, 94_000),
    symptom(:dead_air, 206_100, 207_000),
    symptom(:dead_air, 306_000, 320_000),
  ]
  expect groups(heard)
    == [Group { kind: :dead_air, occasions: [at(100_000, [0]), at(300_000, [2])], elsewhere: 1 }]
}

test "different kinds, one change or one long fault aren't a pattern" {
  expect groups([symptom(:dead_air, 100_000, 101_000), symptom(:stuck, 200_000, 201_000)]) == []
  expect groups([symptom(:stuck, 98_000, 99_000), symptom(:stuck, 101_000, 102_000)]) == []
  expect groups([symptom(:canceling, 100_000, 300_000)]) == []
}

test "faults at changes are found inside a longer incident" {
  heard = [
    symptom(:canceling, 0, 350_000),
    symptom(:stuck, 100_000, 100_200),
    symptom(:stuck, 200_000, 200_200),
  ]
  expect groups(heard)
    == [Group { kind: :stuck, occasions: [at(100_000, [0]), at(200_000, [0])], elsewhere: 0 }]
}

test "a symptom between two close changes counts for the nearer, or else the earlier" {
  changes = [100_000, 104_000, 200_000]
  heard = [
    symptom(:stuck, 102_000, 103_000),
    symptom(:stuck, 103_600, 103_700),
    symptom(:stuck, 200_000, 200_100),
  ]
  occasions = [at(100_000, [0]), at(104_000, [1]), at(200_000, [2])]
  expect recurring(incidents.find(heard, [], rate), changes, night)
    == [Group { kind: :stuck, occasions, elsewhere: 0 }]
}

test "changes that are more than two minutes apart are two handovers" {
  (later, count) = each((112_000, 0), (112_100, 1))
  found = incidents.find(
    [symptom(:stuck, 100_000, 100_100), symptom(:stuck, later, later + 100)],
    [],
    rate,
  )
  expect recurring(found, [100_000, later], night).size == count
}

test "one long outage isn't a pattern, though each show opens with a declared silence" {
  found = incidents.find(
    [symptom(:dead_air, 50_000, 250_000)],
    [span(100_000, 101_000), span(200_000, 201_000)],
    rate,
  )
  expect found.size == 3
  expect recurring(found, [100_000, 200_000, 300_000], night) == []
}

test "silence that overruns its declaration counts for the change where it became dead air" {
  heard = [symptom(:dead_air, 70_000, 120_000), symptom(:dead_air, 170_000, 250_000)]
  found = incidents.find(
    heard,
    [span(70_000, 100_000), span(170_000, 200_000), span(230_000, 231_000)],
    rate,
  )
  expect recurring(found, [100_000, 200_000, 230_000], night)
    == [Group { kind: :dead_air, occasions: [at(100_000, [0]), at(200_000, [1, 2])], elsewhere: 0 }]
}

// The groups in a night that starts and stops at show changes, with dead air at the two between.
fn groups_with(dead_air: Span, silences: [Span] = []) -> List<Group> {
  heard = symptoms.of_kind(:dead_air, [span(100_000, 101_000), span(200_000, 201_000), dead_air])
  changes = [0, 100_000, 200_000, night.length]
  recurring(incidents.find(heard, silences, rate), changes, night)
}

fn Group.counts(self) -> (Size, Size) { (@occasions.size, @elsewhere) }

test "a start or an end counts only if it's more than 2 s inside the recording" {
  (margin, counts) = each((0, (2, 1)), (200, (2, 1)), (201, (3, 0)))
  early = Span { start: margin, end: 50_000 }
  late = Span { start: 300_000, end: night.length - margin }
  expect groups_with(each(early, late)).map(found => found.counts()) == [counts]
}

test "dead air that's split goes by the start of its first part and the end of its last" {
  (dead_air, silence, counts) = each(
    (span(300_000, 400_000), span(390_000, 398_000), (2, 1)),
    (span(300_000, 400_000), span(399_000, 400_000), (3, 0)),
    (span(0, 50_000), span(2000, 10_000), (2, 1)),
    (span(0, 50_000), span(0, 1000), (3, 0)),
  )
  expect groups_with(dead_air, [silence]).map(found => found.counts()) == [counts]
}

// Drawn times are whole seconds, so that their spans often meet.
fn seconds_from(start: Int, length: Int) -> Span { span(start * rate, (start + length) * rate) }

// Each of these is over a minute from any change.
type FarSecond = Int where 1100 <= it < 1900
type Brief = Int where 1 <= it <= 100

test "each outage that's listed far from the changes counts once, however it's split" (
  outages: [Brief?; 7],
  declared: List<(FarSecond, Brief)>,
) {
  var far = List<Span>()
  for at, outage in outages {
    if outage is some(length) { far.push(seconds_from(1100 + 110 * at, 5 + length)) }
  }

  heard = symptoms.of_kind(:dead_air, far + [span(100_000, 101_000), span(200_000, 201_000)])
  silences = declared.map(((start, length)) => seconds_from(start, length))
  found = incidents.find(heard, silences, rate)
  listed = far.count(outage => found.any(incident => incident.span.overlaps(outage)))
  expect recurring(found, [100_000, 200_000], night).map(group => group.counts()) == [(2, listed)]
}

type Minute = Int where 0 <= it <= 30
type Extra = Int where 0 <= it <= 70
data Slot { start: Minute, minutes: Minute, seconds: Extra }

fn Slot.span(self) -> Span { seconds_from(60 * @start, 60 * @minutes + @seconds + 1) }

test "a single fault never recurs, whatever the schedule" (
  kind: Kind,
  fault: Slot,
  silences: List<Slot>,
  slots: List<Slot>,
) {
  declared = silences.map(slot => slot.span())
  shows = (slots + silences).map(slot => Show { title: "A", span: slot.span() })
  found = incidents.find([Symptom { kind, span: fault.span() }], declared, rate)
  expect recurring(found, positions(shows, night.length, rate), night) == []
}

test "one incident isn't a pattern, though one show ends at :59 and the next starts at :00" {
  shows =
    [span(-90_000, 99_900), span(100_000, 900_000)].map(slot => Show { title: "A", span: slot })
  found =
    incidents.find([symptom(:stuck, 99_700, 99_800), symptom(:stuck, 100_100, 100_200)], [], rate)
  expect found.size == 1
  expect recurring(found, positions(shows, night.length, rate), night) == []
}

type Handover = Int where 0 <= it <= 120
type Offset = Int where -100 <= it <= 220

test "nothing recurs in a night with one handover, if it takes up to two minutes" (
  handover: Handover,
  faults: List<(Kind, Offset, Extra)>,
) {
  shows = [span(-90_000, 100_000), span(100_000 + handover * rate, 900_000)].map(slot => Show {
    title: "A",
    span: slot,
  })

  heard = faults.map(((kind, offset, extra)) => Symptom {
    kind,
    span: seconds_from(1000 + offset, 1 + extra),
  })

  expect recurring(incidents.find(heard, [], rate), positions(shows, night.length, rate), night)
    == []
}
