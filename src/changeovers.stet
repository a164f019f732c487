// Groups the faults that keep coming back when the show changes.
import ./incidents { Incident }
import ./pcm { Rate }
import ./schedule { Show }
import ./spans { Span }
import ./symptoms { Kind, Symptom }

// A symptom is at a show change if it starts or ends this close to one.
const reach_seconds = 60

// A symptom that comes this close to an end of the recording may have gone on beyond it.
const edge_seconds = 2

// Changes this close are one handover, as when a show ends at 23:59 and the next starts at 00:00.
const handover_seconds = 120

// A show change at which a kind of fault came up, and the indexes of the incidents that had it.
pub data Occasion { change: Int, incidents: List<Size> }

pub data Group {
  kind: Kind,
  occasions: List<Occasion>,  // at two changes or more, in order of time
  elsewhere: Size,            // how many faults of this kind weren't at any change
}

pub data Recording { length: Size, rate: Rate }

spec fn is_rising(changes: [Int]) -> Bool {
  every at in 1..changes.size { changes[at - 1] < changes[at] }
}

spec fn is_change(position: Int, shows: [Show]) -> Bool {
  any show in shows { position == show.span.start or position == show.span.end }
}

// Each position where a show starts or ends, in the recording or within reach of it.
pub fn positions(shows: [Show], length: Size, rate: Rate) -> List<Int> {
  // Shows that meet make one change.
  claim is_rising(result)
  claim every change: Int {
    result.has(change) == (-60 * rate <= change <= length + 60 * rate and is_change(change, shows))
  }

  reach = reach_seconds * rate
  var changes = shows.flat_map(show => [show.span.start, show.span.end])
  spec edges = changes
  prove every change: Int { edges.has(change) == is_change(change, shows) }
  changes.sort()
  prove every change: Int { changes.has(change) == edges.has(change) }
  changes.dedup()
  changes.filter(change => -reach <= change <= length + reach)
}

// The recording, each change that's within reach of it, and the sample on either side of those. A
// show that isn't on during this makes no difference to the report.
pub fn surroundings(length: Size, rate: Rate) -> Span {
  Span { start: -reach_seconds * rate - 1, end: length + reach_seconds * rate + 1 }
}

spec fn is_near(position: Int, change: Int, reach: Int) -> Bool {
  change - reach <= position <= change + reach
}

// Whether `change` is the nearest within reach, or the earlier of two that are as near.
spec fn is_nearest(position: Int, change: Int, changes: [Int], reach: Int) -> Bool {
  changes.has(change) and is_near(position, change, reach) and every other in changes {
    (change - position).abs() < (other - position).abs()
      or ((change - position).abs() == (other - position).abs() and change <= other)
  }
}

spec fn is_near_any(position: Int, changes: [Int], reach: Int) -> Bool {
  any change in changes { is_near(position, change, reach) }
}

// A start in the recording's first 2 s doesn't count, and nor does an end in its last 2 s.
spec fn starts_at_change(span: Span, changes: [Int], recording: Recording) -> Bool {
  span.start > 2 * recording.rate and is_near_any(span.start, changes, 60 * recording.rate)
}

spec fn ends_at_change(span: Span, changes: [Int], recording: Recording) -> Bool {
  recording.length - span.end > 2 * recording.rate
    and is_near_any(span.end, changes, 60 * recording.rate)
}

// A symptom counts for the change where it starts, or failing that, the one where it ends.
spec fn counts_for(span: Span, change: Int, changes: [Int], recording: Recording) -> Bool {
  position = if starts_at_change(span, changes, recording) { span.start } else { span.end }
  not is_elsewhere(span, changes, recording)
    and is_nearest(position, change, changes, 60 * recording.rate)
}

spec fn is_elsewhere(span: Span, changes: [Int], recording: Recording) -> Bool {
  not starts_at_change(span, changes, recording) and not ends_at_change(span, changes, recording)
}

spec fn has_fault_at(
  faults: [Symptom],
  kind: Kind,
  change: Int,
  changes: [Int],
  recording: Recording,
) -> Bool {
  any fault in faults {
    fault.kind == kind and counts_for(fault.extent(), change, changes, recording)
  }
}

spec fn comes_up_at(
  found: [Incident],
  kind: Kind,
  change: Int,
  changes: [Int],
  recording: Recording,
) -> Bool {
  any incident in found {
    has_fault_at(incident.symptoms, kind, change, changes, recording)
  }
}

spec fn recurs(found: [Incident], kind: Kind, changes: [Int], recording: Recording) -> Bool {
  faulty = changes.filter(change => comes_up_at(found, kind, change, changes, recording))
  are_spread(faulty, 120 * recording.rate)
}

// Whether two of the changes are more than `length` apart.
spec fn are_spread(changes: [Int], length: Int) -> Bool {
  any earlier in changes {
    any later in changes { later - earlier > length }
  }
}

// Whether the group has just the changes at which its kind came up, each with just the incidents
// that had it there, and counts the rest.
spec fn is_exact(group: Group, found: [Incident], changes: [Int], recording: Recording) -> Bool {
  group.occasions.map(occasion => occasion.change)
      == changes.filter(change => comes_up_at(found, group.kind, change, changes, recording))
    and (every occasion in group.occasions {
      is_rising(occasion.incidents.map(index => Int(index))) and every index: Size {
        occasion.incidents.has(index)
          == (index < found.size
            and has_fault_at(
              found[index].symptoms,
              group.kind,
              occasion.change,
              changes,
              recording,
            ))
      }
    })
    and group.elsewhere
      == found.sum(incident => count_elsewhere(incident.symptoms, group.kind, changes, recording))
}

spec fn count_elsewhere(
  faults: [Symptom],
  kind: Kind,
  changes: [Int],
  recording: Recording,
) -> Int {
  faults.count(fault => {
    fault.kind == kind
      and fault.is_first_part()
      and is_elsewhere(fault.extent(), changes, recording)
  })
}

// This goes by symptoms, so that a long incident can't hide the dead air at each handover in it.
pub fn recurring(found: [Incident], changes: [Int], recording: Recording) -> List<Group> {
  proved require is_rising(changes)

  // A kind has one group if it came up at two changes over two minutes apart, and otherwise none.
  claim every kind: Kind {
    result.count(listed => listed.kind == kind) == Int(recurs(found, kind, changes, recording))
  }

  claim every listed in result { is_exact(listed, found, changes, recording) }

  var groups = List<Group>()
  for at, kind in Kind.all {
    invariant every one: Kind {
      groups.count(listed => listed.kind == one)
        == Int(Int(one) < at and recurs(found, one, changes, recording))
    }

    candidate = group(kind, found, changes, recording)
    if candidate.outlasts(handover_seconds * recording.rate) { groups.push(candidate) }
  }

  groups
}

fn Group.outlasts(self, length: Int) -> Bool {
  claim result == are_spread(@occasions.map(occasion => occasion.change), length)

  @occasions.any(earlier => @occasions.any(later => later.change - earlier.change > length))
}

fn group(kind: Kind, found: [Incident], changes: [Int], recording: Recording) -> Group {
  claim result.kind == kind and is_exact(result, found, changes, recording)

  placed = found.map(incident => places(incident.symptoms, kind, changes, recording))
  prove every change: Int {
    comes_up_at(found, kind, change, changes, recording)
      == any one in placed { one.changes.has(change) }
  }

  occasions = changes
    .filter(change => placed.any(one => one.changes.has(change)))
    .map(change => Occasion { change, incidents: indexes_with(change, placed) })
  Group { kind, occasions, elsewhere: placed.sum(one => one.elsewhere) }
}

// Where an incident's symptoms of one kind came up: at which changes, and how often at none.
data Places { changes: List<Int>, elsewhere: Size }

fn places(faults: [Symptom], kind: Kind, changes: [Int], recording: Recording) -> Places {
  claim every change: Int {
    result.changes.has(change) == has_fault_at(faults, kind, change, changes, recording)
  }

  claim result.elsewhere == count_elsewhere(faults, kind, changes, recording)

  var placed = Places { changes: [], elsewhere: 0 }
  for fault in faults {
    if fault.kind != kind { continue }
    if change_at(fault.extent(), changes, recording) is some(change) {
      placed.changes.push(change)
    } else if fault.is_first_part() {
      placed.elsewhere += 1  // Dead air that's split is counted once.
    }
  }

  placed
}

fn indexes_with(change: Int, placed: [Places]) -> List<Size> {
  claim is_rising(result.map(index => Int(index)))
  claim every index: Size {
    result.has(index) == (index < placed.size and placed[index].changes.has(change))
  }

  var indexes = List<Size>()
  for index, one in placed {
    if one.changes.has(change) { indexes.push(index) }
  }

  indexes
}

// A symptom counts for one change at most, so that a single long fault doesn't seem to recur.
fn change_at(span: Span, changes: [Int], recording: Recording) -> Int? {
  claim every change: Int {
    (result == change) == counts_for(span, change, changes, recording)
  }

  claim (result is none) == is_elsewhere(span, changes, recording)

  // Where the recording happened to stop never ties a fault to a change, and nor does its start.
  claim if span.end >= recording.length and result is some(change) {
    is_near(span.start, change, 60 * recording.rate)
  }

  claim if span.start <= 0 and result is some(change) {
    is_near(span.end, change, 60 * recording.rate)
  }

  reach = reach_seconds * recording.rate
  edge = edge_seconds * recording.rate
  if span.start > edge and nearest(span.start, changes, reach) is some(change) { return change }
  if span.end < recording.length - edge { nearest(span.end, changes, reach) } else { none }
}

fn nearest(position: Int, changes: [Int], reach: Int) -> Int? {
  claim every change: Int {
    (result == change) == is_nearest(position, change, changes, reach)
  }

  claim (result is none) == not is_near_any(position, changes, reach)

  change = try changes.min_by(one => ((one - position).abs(), one))
  if (change - position).abs() <= reach { change } else { none }
}
