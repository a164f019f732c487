// Writes the engineer's report.
import unicode
import ./changeovers { Group, Recording }
import ./gaps { Gap }
import ./incidents { Incident }
import ./schedule { Schedule, Show }
import ./spans { Span }
import ./symptoms { Symptom }
import ./timeline { Timeline }

// `length` is the recording's, in samples.
pub fn write(
  length: Size,
  found: [Incident],
  missing: [Gap],
  passages: [Span],
  plan: Schedule,
  clock: Timeline,
) -> Text {
  // The groups and their show changes are of the recording alone, whatever is missing after it.
  claim before changeovers.recurring(grouped, show_changes, checked) {
    grouped == found
      and show_changes == changeovers.positions(plan.shows, length, clock.rate)
      and checked == Recording { length, rate: clock.rate }
  }

  var sections: List<Text> = [heading(length, clock)]
  sections.push(incident_table(found, missing, plan, clock))

  changes = changeovers.positions(plan.shows, length, clock.rate)
  recording = Recording { length, rate: clock.rate }
  for group in changeovers.recurring(found, changes, recording) {
    sections.push(group_table(group, changes.size, plan, clock))
  }

  if not passages.is_empty() { sections.push(passage_table(passages, plan, clock)) }

  sections.join("\n")
}

fn heading(length: Size, clock: Timeline) -> Text {
  "Checked {clock.time_at(0)} to {clock.time_at(length)} ({length} samples at {clock.rate} Hz).\n"
}

fn incident_table(found: [Incident], missing: [Gap], plan: Schedule, clock: Timeline) -> Text {
  count = found.size + missing.size
  if count == 0 { return "No incidents.\n" }

  var rows: List<List<Text>> = [["#", "Time", "Length", "Probable kind", "Show", "Samples"]]
  for at, incident in found {
    shows = titles(plan, incident.span)
    rows.push(row("{at + 1}", incident.span, summary(incident), shows, clock))
    if needs_details(incident) {
      for symptom in incident.symptoms {
        rows.push(row("", symptom.span, "- {description(symptom)}", "", clock))
      }
    }
  }

  for at, gap in missing {
    number = "{found.size + at + 1}"
    rows.push(row(number, gap.span, "dead air (not recorded)", titles_of(gap.shows), clock))
  }

  "{count.with_noun("incident", "incidents")}:\n{unicode.format_table(rows, [:right])}"
}

fn group_table(group: Group, change_count: Size, plan: Schedule, clock: Timeline) -> Text {
  var rows = List<List<Text>>()
  for occasion in group.occasions {
    outgoing = titles(plan, Span { start: occasion.change - 1, end: occasion.change })
    incoming = titles(plan, Span { start: occasion.change, end: occasion.change + 1 })
    numbers = occasion.incidents.map(index => "#{index + 1}").join(", ")
    rows.push(["", clock.time_at(occasion.change), "{outgoing} -> {incoming}", numbers])
  }

  // A fault that's everywhere is at the changes too, and the engineer should see that.
  others = if group.elsewhere == 0 {
    ""
  } else {
    ", and {group.elsewhere.with_noun("time", "times")} elsewhere"
  }

  "Recurring {group.kind.label}, at {group.occasions.size} of {change_count} show changes{others}:\n"
    + unicode.format_table(rows, [])
}

fn passage_table(passages: [Span], plan: Schedule, clock: Timeline) -> Text {
  rows = passages.map(span => row("", span, "quiet passage", titles(plan, span), clock))
  "Quiet, but probably not a fault:\n{unicode.format_table(rows, [])}"
}

fn row(number: Str, span: Span, kind: Str, shows: Str, clock: Timeline) -> List<Text> {
  length = duration(span.length() * 1000 / clock.rate)
  [number, clock.time_at(span.start), length, kind, shows, "{span.start}-{span.end}"]
}

// An incident's symptoms get rows of their own, unless those would all say the same.
fn needs_details(incident: Incident) -> Bool {
  first = incident.symptoms[0]
  incident.symptoms.any(symptom => symptom.kind != first.kind or symptom.period != first.period)
}

fn summary(incident: Incident) -> Text {
  if needs_details(incident) { return incident.probable_kind().label }

  count = incident.symptoms.size
  description(incident.symptoms[0]) + if count > 1 { ", {count} times" } else { "" }
}

fn description(symptom: Symptom) -> Text {
  period = symptom.period else return symptom.kind.label
  "{symptom.kind.label} of {period} samples"
}

fn titles(plan: Schedule, span: Span) -> Text { titles_of(plan.shows_during(span)) }

fn titles_of(shows: [Show]) -> Text {
  if shows.is_empty() { "(no show)" } else { shows.map(show => show.title).join(" / ") }
}

fn duration(ms: Int) -> Text {
  seconds = ms / 1000
  minutes = seconds / 60
  "{minutes / 60}:{(minutes % 60).zero_pad(2)}:{(seconds % 60).zero_pad(2)}.{(ms % 1000).zero_pad(3)}"
}
