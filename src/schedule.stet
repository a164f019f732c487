// The schedule with dates: which show is on when, and when silence or tone is intended.
import ./sheet { BadLine, Row }
import ./spans { Span }
import ./timeline { Timeline }

pub data Show { title: Text, span: Span }

// Silences and tones may overlap shows and each other.
pub data Schedule {
  shows: List<Show>,  // in order of time, and never two at once
  silences: List<Span>,
  tones: List<Span> = [],
}

spec fn is_span_of(row: Row, span: Span, clock: Timeline) -> Bool {
  clock.is_at(row.start, span.start) and clock.is_at(row.end, span.end)
}

// Whether the spans are those of this kind's rows, at the samples that their times fall on.
spec fn has_spans_of(rows: [Row], kind: Str, declared: [Span], clock: Timeline) -> Bool {
  (every row in rows {
    if row.kind == kind {
      any span in declared { is_span_of(row, span, clock) }
    }
  })
    and every span in declared {
      any row in rows { row.kind == kind and is_span_of(row, span, clock) }
    }
}

spec fn is_show_of(row: Row, show: Show, clock: Timeline) -> Bool {
  row.kind == "show" and show.title == row.title and is_span_of(row, show.span, clock)
}

spec fn has_shows_of(rows: [Row], shows: [Show], clock: Timeline) -> Bool {
  (every row in rows {
    if row.kind == "show" {
      any show in shows { is_show_of(row, show, clock) }
    }
  })
    and every show in shows {
      any row in rows { is_show_of(row, show, clock) }
    }
}

// Whether each row is a silence, tone or show of `plan`, at its own times, and it has no others.
pub spec fn is_schedule_in(text: Str, plan: Schedule, clock: Timeline) -> Bool {
  rows_in(text) returns rows
    and (every row in rows {
      row.kind == "silence" or row.kind == "tone" or row.kind == "show"
    })
    and has_spans_of(rows, "silence", plan.silences, clock)
    and has_spans_of(rows, "tone", plan.tones, clock)
    and has_shows_of(rows, plan.shows, clock)
}

// Reads CSV, with the rows in any order.
pub fn parse(text: Str, clock: Timeline) -> Schedule fails BadLine {
  // Splitting the text into rows, and the zone library's calendar, are only tested.
  claim if succeeds { is_schedule_in(text, result, clock) }
  claim if succeeds { are_in_order(result.shows) }

  rows = rows_in(text)
  var shows = List<(Int, Show)>(), silences = List<Span>(), tones = List<Span>()
  for at, row in rows {
    invariant has_shows_of(rows[..at], shows.map(((_, show)) => show), clock)

    span = span_of(row, clock)
    match row.purpose() {
      :silence => silences.push(span)
      :tone => tones.push(span)
      :show => shows.push((row.line, Show { title: row.title, span }))
    }
  }

  Schedule { shows: in_order(shows), silences, tones }
}

fn rows_in(text: Str) -> List<Row> { sheet.rows_of(text, sheet.columns, cells => cells.row()) }

fn span_of(row: Row, clock: Timeline) -> Span {
  claim if succeeds { is_span_of(row, result, clock) }

  start = clock.position_of(row.start) catch bad { fail row.mistake("the start {bad.problem}") }
  end = clock.position_of(row.end) catch bad { fail row.mistake("the end {bad.problem}") }
  if end <= start { fail row.mistake("the end isn't after the start") }
  Span { start, end }
}

// Sorts shows that come with their line numbers, and refuses any that overlap.
pub fn in_order(take shows: List<(Int, Show)>) -> List<Show> {
  claim if succeeds { is_permutation(result, (old shows).map(((_, show)) => show)) }
  claim if succeeds { are_in_order(result) }

  shows.sort_by(((_, show)) => show.span.start)
  for at in 1..shows.size {
    (earlier_line, earlier) = shows[at - 1]
    (line, show) = shows[at]
    if show.span.start < earlier.span.end { fail overlap(line, earlier_line) }
  }

  shows.map(((_, show)) => show)
}

pub fn overlap(line: Int, earlier_line: Int) -> BadLine {
  BadLine { line, problem: "this show overlaps the one on line {earlier_line}" }
}

// Whether the shows are in order of time, and never two at once.
pub spec fn are_in_order(shows: [Show]) -> Bool {
  every j in 0..shows.size {
    every i in 0..j { shows[i].span.end <= shows[j].span.start }
  }
}

pub fn Schedule.shows_during(self, span: Span) -> List<Show> {
  // A show is named if and only if it was on for some of the span.
  claim every show in result {
    @shows.has(show) and max(show.span.start, span.start) < min(show.span.end, span.end)
  }

  claim every show in @shows {
    if max(show.span.start, span.start) < min(show.span.end, span.end) { result.has(show) }
  }

  @shows.filter(show => show.span.overlaps(span))
}
