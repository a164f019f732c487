// The program schedule: which show is on when, and when silence is intended.
import csv
import ./spans { Span }
import ./timeline { Timeline }

pub data Show { title: Text, span: Span }

// Silences may overlap shows and each other.
pub data Schedule {
  shows: List<Show>,  // in order of time, and never two at once
  silences: List<Span>,
}

pub data BadSchedule { line: Int, problem: Text }

const columns: List<Text> = ["start", "end", "kind", "title"]

// Reads CSV, with the rows in any order.
pub fn parse(text: Str, clock: Timeline) -> Schedule fails BadSchedule {
  parse_rows(text, clock) catch csv.ParseError(e) {
    fail BadSchedule { line: e.line, problem: "{e.kind.message()}" }
  }
}

fn parse_rows(text: Str, clock: Timeline) -> Schedule {
  var rows = csv.named_reader(text, ',')
  rows.rename_columns(name => name.trim().lower_ascii())
  if not columns.all(name => rows.names.has(name)) {
    fail BadSchedule { line: 1, problem: "the header has to name the columns {columns.join(",")}" }
  }

  var shows = List<(Int, Show)>(), silences = List<Span>()
  while rows.next() {
    // A spreadsheet saves a blank row as a line of commas.
    if rows.row.all(value => value.is_blank()) { continue }

    span = row_span(rows, clock)
    match cell(rows, "kind").lower_ascii() {
      "silence" => silences.push(span)
      "show" => shows.push((rows.line, Show { title: row_title(rows), span }))
      else => fail BadSchedule { line: rows.line, problem: "the kind has to be show or silence" }
    }
  }

  Schedule { shows: in_order(shows), silences }
}

fn cell(rows: csv.Reader, column: Str) -> Str {
  (rows.get(column) else panic("the header has every column")).trim()
}

fn row_span(rows: csv.Reader, clock: Timeline) -> Span {
  start = row_position(rows, "start", clock)
  end = row_position(rows, "end", clock)
  if end <= start {
    fail BadSchedule { line: rows.line, problem: "the end isn't after the start" }
  }

  Span { start, end }
}

fn row_position(rows: csv.Reader, column: Str, clock: Timeline) -> Int {
  clock.position_of(cell(rows, column)) catch bad {
    fail BadSchedule { line: rows.line, problem: "the {column} {bad.problem}" }
  }
}

fn row_title(rows: csv.Reader) -> Text {
  title = cell(rows, "title")
  if title.is_empty() {
    fail BadSchedule { line: rows.line, problem: "a show needs a title" }
  }

  title
}

// Sorts shows that come with their line numbers, and refuses any that overlap.
fn in_order(take shows: List<(Int, Show)>) -> List<Show> {
  shows.sort_by(((_, show)) => show.span.start)
  for at in 1..shows.size {
    (earlier_line, earlier) = shows[at - 1]
    (line, show) = shows[at]
    if show.span.start < earlier.span.end {
      fail BadSchedule { line, problem: "this show overlaps the one on line {earlier_line}" }
    }
  }

  shows.map(((_, show)) => show)
}

pub fn Schedule.shows_during(self, span: Span) -> List<Show> {
  // A show is named if and only if it was on for some of the span.
  claim every show in result {
    @shows.has(show) and max(show.span.start, span.start) < min(show.span.end, span.end)
  }

  claim every show in @shows {
    if max(show.span.start, span.start) < min(show.span.end, span.end) { result.has(show) }
  }

  @shows.filter(show => show.span.overlaps(span))
}
