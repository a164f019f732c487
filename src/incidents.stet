// Joins nearby symptoms into incidents, leaving out the silence and tone that are declared.
import ./pcm { Rate }
import ./spans { Span, includes, is_clear_of, lies_within }
import ./symptoms { Kind, Symptom }
import ./undeclared

// Symptoms that are no further apart than this are one incident.
const join_seconds = 5

pub type Incident {
  pub readonly span: Span,
  pub readonly symptoms: List<Symptom>,  // in order of their starts
}
  // It runs from the start of one of its symptoms to the end of one, and covers them all.
  claim every symptom in @symptoms { lies_within(symptom.span, @span) }
  claim any symptom in @symptoms { symptom.span.start == @span.start }
  claim any symptom in @symptoms { symptom.span.end == @span.end }

fn Incident.new(first: Symptom) -> Incident { Incident { span: first.span, symptoms: [first] } }

fn Incident.add(edit self, symptom: Symptom) {
  @span = @span.hull(symptom.span)
  @symptoms.push(symptom)
}

fn Incident.has(self, kind: Kind) -> Bool { @symptoms.any(symptom => symptom.kind == kind) }

fn Incident.time_of(self, kind: Kind) -> Int {
  claim result == total_time(@symptoms, kind)

  @symptoms.sum(symptom => if symptom.kind == kind { symptom.span.length() } else { 0 })
}

spec fn total_time(found: [Symptom], kind: Kind) -> Int {
  found.sum(symptom => if symptom.kind == kind { symptom.span.end - symptom.span.start } else { 0 })
}

spec fn is_major(found: [Symptom], kind: Kind) -> Bool {
  (any symptom in found { symptom.kind == kind })
    and every other: Kind { 2 * total_time(found, kind) >= total_time(found, other) }
}

// The most serious kind that lasts at least half as long as any other. So a stuck buffer explains
// its own clipping, but a moment's stutter doesn't give its name to an hour of dead air.
pub fn Incident.probable_kind(self) -> Kind {
  claim any symptom in @symptoms { symptom.kind == result }
  claim is_major(@symptoms, result)
  claim every kind: Kind {
    if Int(kind) < Int(result) { not is_major(@symptoms, kind) }
  }

  Kind.all.first_where(
    kind => @has(kind) and Kind.all.all(other => 2 * @time_of(kind) >= @time_of(other))
  ) else panic("some kind lasts longest")
}

// An incident that has dead air never grows into a declared silence, whatever else goes on there.
fn Incident.can_take(self, symptom: Symptom, silences: [Span], max_pause: Int) -> Bool {
  if symptom.span.start - @span.end > max_pause { return false }

  joined = @span.hull(symptom.span)
  is_dead_air = symptom.kind == :dead_air or @has(:dead_air)
  not (is_dead_air and silences.any(silence => silence.overlaps(joined)))
}

// Whether the incident is clear of every silence, if it has any dead air.
pub spec fn respects(incident: Incident, silences: [Span]) -> Bool {
  every symptom in incident.symptoms {
    if symptom.kind == :dead_air { is_clear_of(incident.span, silences) }
  }
}

spec fn all_symptoms(found: [Incident]) -> [Symptom] {
  found.flat_map(incident => incident.symptoms)
}

// Whether `kept` has each symptom just as often as `heard` does, leaving dead air aside.
spec fn keeps_the_rest(heard: [Symptom], kept: [Symptom]) -> Bool {
  every symptom: Symptom {
    symptom.kind == :dead_air or kept.count_of(symptom) == heard.count_of(symptom)
  }
}

// Whether all the dead air in `kept` was heard and is long enough, and none has been repeated.
spec fn adds_no_dead_air(heard: [Symptom], kept: [Symptom], min_length: Int) -> Bool {
  (every symptom in kept {
    if symptom.kind == :dead_air {
      has_dead_air_over(heard, symptom.extent())
        and lies_within(symptom.span, symptom.extent())
        and symptom.span.end - symptom.span.start >= min_length
        and symptom.period is none
    }
  }) and every at: Int { dead_air_count(kept, at) <= dead_air_count(heard, at) }
}

spec fn dead_air_count(found: [Symptom], at: Int) -> Int {
  found.count(symptom => symptom.kind == :dead_air and includes(symptom.span, at))
}

// Whether `kept` covers each stretch of dead air in `heard` that's undeclared and long enough.
spec fn keeps_dead_air(
  heard: [Symptom],
  kept: [Symptom],
  silences: [Span],
  min_length: Int,
) -> Bool {
  every stretch: Span {
    if has_dead_air_over(heard, stretch)
        and is_clear_of(stretch, silences)
        and stretch.end - stretch.start >= min_length {
      has_dead_air_over(kept, stretch)
    }
  }
}

spec fn has_dead_air_over(found: [Symptom], stretch: Span) -> Bool {
  any symptom in found {
    symptom.kind == :dead_air and lies_within(stretch, symptom.span)
  }
}

// Whether the incident never goes more than `max_pause` without a symptom.
spec fn is_unbroken(incident: Incident, max_pause: Int) -> Bool {
  every at in incident.span.start..incident.span.end {
    any symptom in incident.symptoms { symptom.span.start <= at < symptom.span.end + max_pause }
  }
}

// Whether the incidents are in order of their starts, and no two of them should have been one.
spec fn are_apart(found: [Incident], silences: [Span], max_pause: Int) -> Bool {
  every j in 0..found.size {
    every i in 0..j {
      found[i].span.start <= found[j].span.start
        and (found[j].span.start - found[i].span.end > max_pause
          or would_cover_silence(found[i], found[j], silences))
    }
  }
}

// Whether joining these would make an incident with both dead air and declared silence in it.
spec fn would_cover_silence(first: Incident, second: Incident, silences: [Span]) -> Bool {
  (has_dead_air(first) or has_dead_air(second)) and any silence in silences {
    first.span.start < silence.end and silence.start < max(first.span.end, second.span.end)
  }
}

spec fn has_dead_air(incident: Incident) -> Bool {
  any symptom in incident.symptoms { symptom.kind == :dead_air }
}

// Whether it's a stuck buffer, and each of its samples is in one of the tones.
spec fn is_declared_tone(symptom: Symptom, tones: [Span]) -> Bool {
  symptom.kind == :stuck and every at in symptom.span.start..symptom.span.end {
    any tone in tones { tone.start <= at < tone.end }
  }
}

// Leaves out each stuck buffer that lies wholly within the tones, taken together.
pub fn without_tones(heard: [Symptom], tones: [Span]) -> List<Symptom> {
  claim result == heard.filter(symptom => not is_declared_tone(symptom, tones))

  // No other kind of fault is hidden, and nor is one that has a sample outside every tone.
  claim every symptom in heard {
    every at in symptom.span.start..symptom.span.end {
      if symptom.kind != :stuck or spans.count_at(tones, at) == 0 { result.has(symptom) }
    }
  }

  var faults = List<Symptom>()
  for at, symptom in heard {
    invariant faults == heard[..at].filter(one => not is_declared_tone(one, tones))

    if not (symptom.kind == :stuck and symptom.span.is_covered_by(tones)) { faults.push(symptom) }
  }

  faults
}

pub fn find(heard: [Symptom], silences: [Span], rate: Rate) -> List<Incident> {
  // No part of a declared silence is in an incident that's called dead air, or that lists any.
  claim every incident in result { respects(incident, silences) }

  // A declaration hides nothing else, and nothing is made up or reported twice.
  claim keeps_the_rest(heard, all_symptoms(result))
  claim keeps_dead_air(heard, all_symptoms(result), silences, 5 * rate)
  claim adds_no_dead_air(heard, all_symptoms(result), 5 * rate)

  // Symptoms within 5 s of each other are joined, unless a declared silence forbids it, and no
  // others are.
  claim are_apart(result, silences, 5 * rate)
  claim every incident in result { is_unbroken(incident, 5 * rate) }

  faults = without_declared(heard, silences, symptoms.min_dead_air_seconds * rate)
  join(faults.sorted_by(symptom => symptom.span.start), silences, join_seconds * rate)
}

// Cuts the declared silences out of dead air. What's left has to be long enough by itself.
fn without_declared(heard: [Symptom], silences: [Span], min_length: Int) -> List<Symptom> {
  claim every symptom in result {
    if symptom.kind == :dead_air { is_clear_of(symptom.span, silences) }
  }

  claim keeps_the_rest(heard, result)
  claim keeps_dead_air(heard, result, silences, min_length)
  claim adds_no_dead_air(heard, result, min_length)

  var faults = List<Symptom>()
  for at, symptom in heard {
    invariant adds_no_dead_air(heard[..at], faults, min_length)

    if symptom.kind == :dead_air {
      faults.append(dead_air_left_of(symptom.span, silences, min_length))
    } else {
      faults.push(symptom)
    }
  }

  faults
}

// A symptom for each part that's left, which remembers the whole if there are several.
fn dead_air_left_of(dead_air: Span, silences: [Span], min_length: Int) -> List<Symptom> {
  claim every part in result { part.kind == :dead_air and is_clear_of(part.span, silences) }
  claim every part in result {
    lies_within(part.span, part.extent())
      and lies_within(part.extent(), dead_air)
      and part.span.end - part.span.start >= min_length
      and part.period is none
  }

  claim every at: Int {
    dead_air_count(result, at) <= if includes(dead_air, at) { 1 } else { 0 }
  }

  claim every stretch: Span {
    if lies_within(stretch, dead_air)
        and is_clear_of(stretch, silences)
        and stretch.end - stretch.start >= min_length {
      has_dead_air_over(result, stretch)
    }
  }

  // The parts are still one fault, which is counted once.
  claim every part in result { part.extent() == result[0].extent() }
  claim every at, part in result { part.is_first_part() == (at == 0) }

  parts = undeclared.parts(dead_air, silences, min_length)
  whole = if parts.size > 1 { spans.hull_of(parts) } else { none }
  parts.map(span => Symptom { kind: :dead_air, span, whole })
}

fn join(faults: [Symptom], silences: [Span], max_pause: Int) -> List<Incident> {
  proved require every symptom in faults {
    if symptom.kind == :dead_air { is_clear_of(symptom.span, silences) }
  }

  proved require max_pause >= 0 and every j in 0..faults.size {
    every i in 0..j { faults[i].span.start <= faults[j].span.start }
  }

  // Each symptom is in exactly one incident.
  claim is_permutation(all_symptoms(result), faults)
  claim every incident in result { respects(incident, silences) }
  claim are_apart(result, silences, max_pause)
  claim every incident in result { is_unbroken(incident, max_pause) }

  var incidents = List<Incident>(), furthest = 0
  for at, symptom in faults {
    invariant is_permutation(all_symptoms(incidents), faults[..at])
    invariant every incident in incidents { incident.span.end <= furthest }
    invariant every incident in incidents { is_unbroken(incident, max_pause) }
    invariant every incident in incidents {
      at > 0 and incident.span.start <= faults[at - 1].span.start
    }

    // The one that takes it needn't be the last, which may be dead air that was kept out of a
    // longer fault. Testing `furthest` saves a search of them all for each new incident.
    if symptom.span.start - furthest <= max_pause
        and incidents.find_last_where(one => one.can_take(symptom, silences, max_pause))
          is some(index) {
      spec before = incidents
      incidents[index].add(symptom)
      proof one_more_symptom(before, incidents, index, symptom)
    } else {
      incidents.push(Incident(symptom))
    }

    furthest = max(furthest, symptom.span.end)
  }

  incidents
}

proof fn one_more_symptom(before: [Incident], after: [Incident], index: Int, symptom: Symptom) {
  require 0 <= index < before.size and after.size == before.size
  require after == before.with_item_at(index, after[index])
  require after[index].symptoms == before[index].symptoms + [symptom]
  claim is_permutation(all_symptoms(after), all_symptoms(before) + [symptom])

  spec left = before[..index]
  spec right = before[index + 1..]
  prove before == left + [before[index]] + right
  prove after == left + [after[index]] + right
  prove all_symptoms(before) == all_symptoms(left) + before[index].symptoms + all_symptoms(right)
  prove all_symptoms(after) == all_symptoms(left) + after[index].symptoms + all_symptoms(right)
}
