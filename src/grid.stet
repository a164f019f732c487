// The weekly grid: the shows, silences and tones that come back each week.
import time
import ./schedule { BadSchedule, Row, Schedule, Show }
import ./spans { Span }
import ./timeline { Timeline, WallTime }

const hour = 3600
const day = 24 * hour
const week = 7 * day

// One of the times in the week at which a row starts.
data Slot { span: Span, is_hourly: Bool }

// Its spans are in seconds from Monday at 00:00. The last may run on into the next week.
pub type Grid {
  shows: List<Show>,  // in order of time, and never two at once
  silences: List<Slot>,
  tones: List<Slot>,
}

const columns: List<Text> = ["days", "start", "end", "kind", "title"]

// Reads CSV, by the schedule's rules.
pub fn parse(contents: [u8]) -> Grid fails BadSchedule {
  var shows = List<(Int, Show)>(), silences = List<Slot>(), tones = List<Slot>()
  for row in schedule.rows_of(text_of(contents), columns) {
    slots = slots_of(row)
    match row.purpose() {
      :silence => silences.append(slots)
      :tone => tones.append(slots)
      :show if slots.any(slot => slot.is_hourly) => fail row.mistake("a show can't be hourly")
      :show =>
        shows.append(slots.map(slot => (row.line, Show { title: row.title, span: slot.span })))
    }
  }

  refuse_overlap_with_next_week(shows)
  Grid { shows: schedule.in_order(shows), silences, tones }
}

fn text_of(contents: [u8]) -> Str {
  if contents.utf8() is some(text) { return text }

  lines = contents.split('\n').list()
  at = lines.find_where(line => line.utf8() is none) else panic("no character has an LF in it")
  fail BadSchedule { line: at + 1, problem: "it isn't UTF-8 text" }
}

fn refuse_overlap_with_next_week(shows: [(Int, Show)]) {
  (first_line, first) = shows.min_by(((_, show)) => show.span.start) else return
  (last_line, last) = shows.max_by(((_, show)) => show.span.end) else return
  if first.span.start + week < last.span.end { fail schedule.overlap(first_line, last_line) }
}

fn slots_of(row: Row) -> List<Slot> {
  days = parse_days(row.days)
    else fail row.mistake("the days have to be daily, or names and ranges such as Mon-Fri Sun")
  start = parse_time(row.start) else fail row.mistake("the start {not_a_time}")
  end = parse_time(row.end) else fail row.mistake("the end {not_a_time}")
  if start.is_hourly != end.is_hourly { fail row.mistake("only one of the times is hourly") }
  if start.second == end.second { fail row.mistake("the end is the same as the start") }

  cycle = if start.is_hourly { hour } else { day }
  length = (end.second - start.second).floor_mod(cycle)
  var slots = List<Slot>()
  for turn in 0..week / cycle {
    at = turn * cycle + start.second
    if days[at / day] {
      slots.push(Slot { span: Span { start: at, end: at + length }, is_hourly: start.is_hourly })
    }
  }

  slots
}

const day_names: List<Text> = ["mon", "tue", "wed", "thu", "fri", "sat", "sun"]

// Whether each day is named, from Monday on.
fn parse_days(text: Str) -> [Bool; 7]? {
  if text.equals_no_case_ascii("daily") { return [true; 7] }
  if text.is_blank() { return none }

  var named = [false; 7]
  for word in text.words() {
    (from, to) = word.cut('-')
    first = try parse_day(from)
    last = try parse_day(to else from)
    for later in 0..=(last - first).floor_mod(7) { named[(first + later) % 7] = true }
  }

  named
}

fn parse_day(text: Str) -> Size? {
  day_names.find_where(name => text.equals_no_case_ascii(name))
}

// A second of the day, or of the hour if it's hourly.
data Time { second: Int, is_hourly: Bool }

const not_a_time = "isn't a time from 00:00 to 23:59:59, or an hourly one such as *:59:53"

fn parse_time(text: Str) -> Time? {
  after_star = text.strip_prefix("*")
  digits: Text = if after_star is some(rest) { "00{rest}" } else { text }
  if digits.has('.') { return none }  // The library would take a fraction of a second.

  parsed = try time.TimeOfDay.parse(digits)
  Time { second: parsed.ms_since_midnight() / 1000, is_hourly: after_star is not none }
}

// The rows as a schedule with dates would have them, each time that they're on during `window`.
pub fn Grid.written_out(self, window: Span, clock: Timeline) -> Schedule {
  mondays = mondays_around(clock.times_around(window))
  Schedule {
    shows: dated_shows(@shows, mondays, clock).filter(show => show.span.overlaps(window)),
    silences: dated_slots(@silences, mondays, clock).filter(span => span.overlaps(window)),
    tones: dated_slots(@tones, mondays, clock).filter(span => span.overlaps(window)),
  }
}

const first_monday = 4 * day  // January 5, 1970

// The start of each week whose rows could be on during these wall times.
fn mondays_around(times: Span) -> List<WallTime> {
  first = (times.start - day - first_monday).floor_div(week)
  last = (times.end - first_monday).floor_div(week)
  List.filled_by(last - first + 1, at => first_monday + (first + at) * week)
}

fn dated_shows(shows: [Show], mondays: [WallTime], clock: Timeline) -> List<Show> {
  mondays.flat_map(monday => shows.filter_map(show => {
    Show { title: show.title, span: try dated_span(show.span, monday, clock) }
  }))
}

fn dated_slots(slots: [Slot], mondays: [WallTime], clock: Timeline) -> List<Span> {
  mondays.flat_map(monday => slots.flat_map(slot => slot.dated(monday, clock)))
}

fn Slot.dated(self, monday: WallTime, clock: Timeline) -> List<Span> {
  if @is_hourly {
    length = @span.length() * clock.rate
    return clock.comings_of(monday + @span.start).map(start => Span { start, end: start + length })
  }

  if dated_span(@span, monday, clock) is some(span) { [span] } else { [] }
}

// It's none if the clocks skip all of it.
fn dated_span(span: Span, monday: WallTime, clock: Timeline) -> Span? {
  start = clock.first_reaching(monday + span.start)
  end = clock.first_reaching(monday + span.end)
  if start < end { Span { start, end } } else { none }
}
