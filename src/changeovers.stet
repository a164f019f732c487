// Groups the faults that keep coming back when the show changes.
import ./incidents { Incident }
import ./pcm { Rate }
import ./schedule { Show }
import ./spans { Span }
import ./symptoms { Kind }

// A symptom is at a show change if it starts or ends this close to one.
const reach_seconds = 60

// A show change at which a kind of fault came up, and the indexes of the incidents that had it.
pub data Occasion { change: Int, incidents: List<Size> }

pub data Group {
  kind: Kind,
  occasions: List<Occasion>,  // at two changes or more, in order of time
  elsewhere: Size,            // how many symptoms of this kind weren't at any change
}

// Each position where a show starts or ends, in the recording or within reach of it.
pub fn positions(shows: [Show], length: Size, rate: Rate) -> List<Int> {
  reach = reach_seconds * rate
  var changes = shows.flat_map(show => [show.span.start, show.span.end])
  changes.dedup()
  changes.filter(change => -reach <= change <= length + reach)
}

// This goes by symptoms, so that a long incident can't hide the dead air at each handover in it.
pub fn recurring(found: [Incident], changes: [Int], rate: Rate) -> List<Group> {
  Kind.all
    .map(kind => group(kind, found, changes, reach_seconds * rate))
    .filter(candidate => candidate.occasions.size >= 2)
}

fn group(kind: Kind, found: [Incident], changes: [Int], reach: Int) -> Group {
  var by_change = Map<Int, List<Size>>(), elsewhere = 0
  for index, incident in found {
    for symptom in incident.symptoms.filter(one => one.kind == kind) {
      if change_at(symptom.span, changes, reach) is some(change) {
        by_change.get_or_insert(change, []).push_unique(index)
      } else {
        elsewhere += 1
      }
    }
  }

  occasions = by_change.map((change, indexes) => Occasion { change, incidents: indexes })
  Group { kind, occasions: occasions.sorted_by(occasion => occasion.change), elsewhere }
}

// A symptom counts for one change at most, so that a single long fault doesn't seem to recur.
fn change_at(span: Span, changes: [Int], reach: Int) -> Int? {
  nearest(span.start, changes, reach) else nearest(span.end, changes, reach)
}

fn nearest(position: Int, changes: [Int], reach: Int) -> Int? {
  change = try changes.min_by(one => (one - position).abs())
  if (change - position).abs() <= reach { change } else { none }
}
