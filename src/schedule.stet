// The program schedule: which show is on when, and when silence or tone is intended.
import csv
import ./spans { Span }
import ./timeline { Timeline }

pub data Show { title: Text, span: Span }

// Silences and tones may overlap shows and each other.
pub data Schedule {
  shows: List<Show>,  // in order of time, and never two at once
  silences: List<Span>,
  tones: List<Span> = [],
}

pub data BadSchedule { line: Int, problem: Text }

const columns: List<Text> = ["start", "end", "kind", "title"]

// One row's cells, without the spaces around them. `kind` is in lower case. Only the weekly grid
// uses `days`.
pub data Row { line: Int, days: Text, start: Text, end: Text, kind: Text, title: Text }

pub type Purpose = show | silence | tone

spec fn is_span_of(row: Row, span: Span, clock: Timeline) -> Bool {
  clock.is_at(row.start, span.start) and clock.is_at(row.end, span.end)
}

// Whether the spans are those of this kind's rows, at the samples that their times fall on.
spec fn has_spans_of(rows: [Row], kind: Str, declared: [Span], clock: Timeline) -> Bool {
  (every row in rows {
    if row.kind == kind {
      any span in declared { is_span_of(row, span, clock) }
    }
  })
    and every span in declared {
      any row in rows { row.kind == kind and is_span_of(row, span, clock) }
    }
}

spec fn is_show_of(row: Row, show: Show, clock: Timeline) -> Bool {
  row.kind == "show" and show.title == row.title and is_span_of(row, show.span, clock)
}

spec fn has_shows_of(rows: [Row], shows: [Show], clock: Timeline) -> Bool {
  (every row in rows {
    if row.kind == "show" {
      any show in shows { is_show_of(row, show, clock) }
    }
  })
    and every show in shows {
      any row in rows { is_show_of(row, show, clock) }
    }
}

// Whether each row is a silence, tone or show of `plan`, at its own times, and it has no others.
pub spec fn is_schedule_in(text: Str, plan: Schedule, clock: Timeline) -> Bool {
  rows_of(text, columns) returns rows
    and (every row in rows {
      row.kind == "silence" or row.kind == "tone" or row.kind == "show"
    })
    and has_spans_of(rows, "silence", plan.silences, clock)
    and has_spans_of(rows, "tone", plan.tones, clock)
    and has_shows_of(rows, plan.shows, clock)
}

// Reads CSV, with the rows in any order.
pub fn parse(text: Str, clock: Timeline) -> Schedule fails BadSchedule {
  // Splitting the text into rows, and the zone library's calendar, are only tested.
  claim if succeeds { is_schedule_in(text, result, clock) }
  claim if succeeds { are_in_order(result.shows) }

  rows = rows_of(text, columns)
  var shows = List<(Int, Show)>(), silences = List<Span>(), tones = List<Span>()
  for at, row in rows {
    invariant has_spans_of(rows[..at], "silence", silences, clock)
    invariant has_spans_of(rows[..at], "tone", tones, clock)
    invariant has_shows_of(rows[..at], shows.map(((_, show)) => show), clock)

    span = row.span(clock)
    match row.purpose() {
      :silence => silences.push(span)
      :tone => tones.push(span)
      :show => shows.push((row.line, Show { title: row.title, span }))
    }
  }

  Schedule { shows: in_order(shows), silences, tones }
}

pub fn rows_of(text: Str, needed: [Text]) -> List<Row> fails BadSchedule {
  read_csv(text, needed) catch csv.ParseError(e) {
    fail BadSchedule { line: e.line, problem: "{e.kind.message()}" }
  }
}

// The library's named reader would refuse any name that comes twice, even one that's ignored.
fn read_csv(text: Str, needed: [Text]) -> List<Row> {
  var reader = csv.reader(text, ',')
  header: List<Text> = if reader.next() { reader.row } else { [] }
  refuse_line_breaks(header, reader.line)
  names = header.map(name => name.trim().lower_ascii())
  if needed.any(column => names.count(name => name == column) > 1) {
    fail csv.ParseError { line: reader.line, kind: :duplicate_column }
  }

  if not needed.all(name => names.has(name)) {
    fail BadSchedule { line: 1, problem: "the header has to name the columns {needed.join(",")}" }
  }

  var rows = List<Row>()
  while reader.next() {
    cells = reader.row
    if cells.size != names.size {
      fail csv.ParseError { line: reader.line, kind: :wrong_cell_count }
    }

    refuse_line_breaks(cells, reader.line)

    // A spreadsheet saves a blank row as a line of commas.
    if cells.all(value => value.is_blank()) { continue }

    rows.push(Row {
      line: reader.line,
      days: if needed.has("days") { cell(cells, names, "days") } else { "" },
      start: cell(cells, names, "start"),
      end: cell(cells, names, "end"),
      kind: cell(cells, names, "kind").lower_ascii(),
      title: cell(cells, names, "title"),
    })
  }

  rows
}

// CSV allows them in quotes, but then two stray quotes could swallow the rows between them.
fn refuse_line_breaks(cells: [Text], line: Int) {
  if cells.any(value => value.has('\n') or value.has('\r')) {
    fail BadSchedule { line, problem: "a cell has a line break: look for a stray quote" }
  }
}

fn cell(cells: [Text], names: [Text], column: Str) -> Str {
  cells[names.find(column) else panic("the header has every column")].trim()
}

pub fn Row.mistake(self, problem: Str) -> BadSchedule { BadSchedule { line: @line, problem } }

pub fn Row.purpose(self) -> Purpose {
  claim if succeeds {
    @kind == match result {
      :show => "show"
      :silence => "silence"
      :tone => "tone"
    }
  }

  match @kind {
    "silence" => :silence
    "tone" => :tone
    "show" if @title.is_empty() => fail @mistake("a show needs a title")
    "show" => :show
    else => fail @mistake("the kind has to be show, silence or tone")
  }
}

fn Row.span(self, clock: Timeline) -> Span {
  claim if succeeds { is_span_of(self, result, clock) }

  start = clock.position_of(@start) catch bad { fail @mistake("the start {bad.problem}") }
  end = clock.position_of(@end) catch bad { fail @mistake("the end {bad.problem}") }
  if end <= start { fail @mistake("the end isn't after the start") }
  Span { start, end }
}

// Sorts shows that come with their line numbers, and refuses any that overlap.
pub fn in_order(take shows: List<(Int, Show)>) -> List<Show> {
  claim if succeeds { is_permutation(result, (old shows).map(((_, show)) => show)) }
  claim if succeeds { are_in_order(result) }

  shows.sort_by(((_, show)) => show.span.start)
  for at in 1..shows.size {
    (earlier_line, earlier) = shows[at - 1]
    (line, show) = shows[at]
    if show.span.start < earlier.span.end { fail overlap(line, earlier_line) }
  }

  shows.map(((_, show)) => show)
}

pub fn overlap(line: Int, earlier_line: Int) -> BadSchedule {
  BadSchedule { line, problem: "this show overlaps the one on line {earlier_line}" }
}

// Whether the shows are in order of time, and never two at once.
pub spec fn are_in_order(shows: [Show]) -> Bool {
  every j in 0..shows.size {
    every i in 0..j { shows[i].span.end <= shows[j].span.start }
  }
}

pub fn Schedule.shows_during(self, span: Span) -> List<Show> {
  // A show is named if and only if it was on for some of the span.
  claim every show in result {
    @shows.has(show) and max(show.span.start, span.start) < min(show.span.end, span.end)
  }

  claim every show in @shows {
    if max(show.span.start, span.start) < min(show.span.end, span.end) { result.has(show) }
  }

  @shows.filter(show => show.span.overlaps(span))
}
