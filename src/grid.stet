// The weekly grid: the shows, silences and tones that come back each week.
import time
import ./schedule { Schedule, Show, are_in_order }
import ./sheet { BadLine, Row }
import ./spans { Span }
import ./timeline { Timeline, WallTime }

const hour = 3600
const day = 24 * hour
const week = 7 * day

// One of the times in the week at which a row starts.
data Slot { span: Span, is_hourly: Bool }

// Its spans are in seconds from Monday at 00:00. The last may run on into the next week.
pub type Grid {
  shows: List<Show>,  // in order of time, and never two at once
  silences: List<Slot>,
  tones: List<Slot>,
}
  claim every show in @shows { fits_week(show.span) }
  claim every slot in @silences { fits_week(slot.span) }
  claim every slot in @tones { fits_week(slot.span) }
  // No two shows are on at once, in one week or where two weeks meet.
  claim are_in_order(@shows)
  claim every last in @shows {
    every first in @shows { last.span.end <= first.span.start + week }
  }

spec fn fits_week(span: Span) -> Bool { 0 <= span.start < week and span.end - span.start < day }

const columns: List<Text> = ["days"] + sheet.columns

// A row of the grid, with the days on which it starts.
data Entry { days: Text, row: Row }

fn entries_in(text: Str) -> List<Entry> {
  sheet.rows_of(text, columns, cells => Entry { days: cells.under("days"), row: cells.row() })
}

// Whether the slot starts at the row's start on one of its days, and ends when its end next comes.
spec fn is_slot_of(entry: Entry, slot: Slot) -> Bool {
  parse_days(entry.days) is some(days)
    and parse_time(entry.row.start) is some(start)
    and parse_time(entry.row.end) is some(end)
    and 0 <= slot.span.start < 7 * 86_400
    and days[slot.span.start / 86_400]
    and slot.is_hourly == start.is_hourly
    and if slot.is_hourly {
      slot.span.start % 3600 == start.second
        and slot.span.end % 3600 == end.second
        and slot.span.end - slot.span.start < 3600
    } else {
      slot.span.start % 86_400 == start.second
        and slot.span.end % 86_400 == end.second
        and slot.span.end - slot.span.start < 86_400
    }
}

spec fn has_slots_of(entries: [Entry], kind: Str, slots: [Slot]) -> Bool {
  every slot: Slot {
    slots.has(slot) == any entry in entries { entry.row.kind == kind and is_slot_of(entry, slot) }
  }
}

spec fn has_shows_of(entries: [Entry], shows: [Show]) -> Bool {
  every show: Show {
    shows.has(show) == any entry in entries {
      entry.row.kind == "show"
        and entry.row.title == show.title
        and is_slot_of(entry, Slot { span: show.span, is_hourly: false })
    }
  }
}

// Whether the grid has each row on each of its days, and nothing else.
pub spec fn is_grid_in(contents: [u8], grid: Grid) -> Bool {
  contents.utf8() is some(text)
    and entries_in(text) returns entries
    and has_slots_of(entries, "silence", grid.silences)
    and has_slots_of(entries, "tone", grid.tones)
    and has_shows_of(entries, grid.shows)
}

pub fn parse(contents: [u8]) -> Grid fails BadLine {
  // Splitting the text into rows, and reading a cell's days or time, are only tested.
  claim if succeeds { is_grid_in(contents, result) }

  entries = entries_in(text_of(contents))
  var shows = List<(Int, Show)>(), silences = List<Slot>(), tones = List<Slot>()
  for at, entry in entries {
    invariant has_slots_of(entries[..at], "silence", silences)
    invariant has_slots_of(entries[..at], "tone", tones)
    invariant has_shows_of(entries[..at], shows.map(((_, show)) => show))

    slots = slots_of(entry)
    match entry.row.purpose() {
      :silence => silences.append(slots)
      :tone => tones.append(slots)
      :show => {
        added = shows_of(entry.row, slots)
        proof map_join(shows, added, ((_, show)) => show)
        shows.append(added)
      }
    }
  }

  refuse_overlap_with_next_week(shows)
  Grid { shows: schedule.in_order(shows), silences, tones }
}

fn text_of(contents: [u8]) -> Str {
  if contents.utf8() is some(text) { return text }

  lines = contents.split('\n').list()
  at = lines.find_where(line => line.utf8() is none) else panic("no character has an LF in it")
  fail BadLine { line: at + 1, problem: "it isn't UTF-8 text" }
}

// The row's shows, each with its line.
fn shows_of(row: Row, slots: [Slot]) -> List<(Int, Show)> {
  claim if succeeds {
    every show: Show {
      result.map(((_, one)) => one).has(show)
        == (show.title == row.title and slots.has(Slot { span: show.span, is_hourly: false }))
    }
  }

  if slots.any(slot => slot.is_hourly) { fail row.mistake("a show can't be hourly") }
  slots.map(slot => (row.line, Show { title: row.title, span: slot.span }))
}

fn refuse_overlap_with_next_week(shows: [(Int, Show)]) {
  (first_line, first) = shows.min_by(((_, show)) => show.span.start) else return
  (last_line, last) = shows.max_by(((_, show)) => show.span.end) else return
  if first.span.start + week < last.span.end { fail schedule.overlap(first_line, last_line) }
}

fn slots_of(entry: Entry) -> List<Slot> {
  claim if succeeds {
    every slot: Slot { result.has(slot) == is_slot_of(entry, slot) }
  }

  row = entry.row
  days = parse_days(entry.days)
    else fail row.mistake("the days have to be daily, or names and ranges such as Mon-Fri Sun")
  start = parse_time(row.start) else fail row.mistake("the start {not_a_time}")
  end = parse_time(row.end) else fail row.mistake("the end {not_a_time}")
  if start.is_hourly != end.is_hourly { fail row.mistake("only one of the times is hourly") }
  if start.second == end.second { fail row.mistake("the end is the same as the start") }

  cycle = if start.is_hourly { hour } else { day }
  length = (end.second - start.second).floor_mod(cycle)
  var slots = List<Slot>()
  for turn in 0..week / cycle {
    invariant every slot: Slot {
      slots.has(slot) == (is_slot_of(entry, slot) and slot.span.start < turn * cycle)
    }

    at = turn * cycle + start.second
    if days[at / day] {
      slots.push(Slot { span: Span { start: at, end: at + length }, is_hourly: start.is_hourly })
    }
  }

  slots
}

const day_names: List<Text> = ["mon", "tue", "wed", "thu", "fri", "sat", "sun"]

// Whether each day is named, from Monday on.
fn parse_days(text: Str) -> [Bool; 7]? {
  if text.equals_no_case_ascii("daily") { return [true; 7] }
  if text.is_blank() { return none }

  var named = [false; 7]
  for word in text.words() {
    (from, to) = word.cut('-')
    first = try parse_day(from)
    last = try parse_day(to else from)
    for later in 0..=(last - first).floor_mod(7) { named[(first + later) % 7] = true }
  }

  named
}

fn parse_day(text: Str) -> Size? {
  day_names.find_where(name => text.equals_no_case_ascii(name))
}

// A second of the day, or of the hour if it's hourly.
data Time { second: Int, is_hourly: Bool }

const not_a_time = "isn't a time from 00:00 to 23:59:59, or an hourly one such as *:59:53"

fn parse_time(text: Str) -> Time? {
  claim if result is some(read) {
    0 <= read.second < if read.is_hourly { 3600 } else { 86_400 }
  }

  after_star = text.strip_prefix("*")
  digits: Text = if after_star is some(rest) { "00{rest}" } else { text }
  if digits.has('.') { return none }  // The library would take a fraction of a second.

  parsed = try time.TimeOfDay.parse(digits)
  Time { second: parsed.ms_since_midnight() / 1000, is_hourly: after_star is not none }
}

spec fn is_monday(time: Int) -> Bool { (time - 4 * 86_400) % (7 * 86_400) == 0 }

// Whether `dated` runs from when the clock first reaches the start of `span` in this week, to when
// it first reaches the end.
spec fn is_dated(span: Span, monday: Int, dated: Span, clock: Timeline) -> Bool {
  clock.first_reaches(monday + span.start, dated.start)
    and clock.first_reaches(monday + span.end, dated.end)
}

spec fn is_dated_slot(slot: Slot, monday: Int, dated: Span, clock: Timeline) -> Bool {
  if not slot.is_hourly { return is_dated(slot.span, monday, dated, clock) }

  clock.comes_to(monday + slot.span.start, dated.start)
    and dated.end - dated.start == (slot.span.end - slot.span.start) * clock.rate
}

spec fn is_dated_show(show: Show, monday: Int, dated: Show, clock: Timeline) -> Bool {
  dated.title == show.title and is_dated(show.span, monday, dated.span, clock)
}

// Whether `found` has just the times in any week at which the slots are on during `window`.
spec fn has_dated_slots(slots: [Slot], found: [Span], window: Span, clock: Timeline) -> Bool {
  every dated: Span {
    found.has(dated)
      == (dated.start < window.end and window.start < dated.end and any slot in slots {
        any monday: Int {
          is_monday(monday) and is_dated_slot(slot, monday, dated, clock)
        }
      })
  }
}

spec fn has_dated_shows(shows: [Show], found: [Show], window: Span, clock: Timeline) -> Bool {
  every dated: Show {
    found.has(dated)
      == (dated.span.start < window.end and window.start < dated.span.end and any show in shows {
        any monday: Int {
          is_monday(monday) and is_dated_show(show, monday, dated, clock)
        }
      })
  }
}

pub spec fn Grid.is_written_in(self, plan: Schedule, window: Span, clock: Timeline) -> Bool {
  has_dated_shows(@shows, plan.shows, window, clock)
    and has_dated_slots(@silences, plan.silences, window, clock)
    and has_dated_slots(@tones, plan.tones, window, clock)
}

// The rows as a schedule with dates would have them, each time that they're on during `window`.
pub fn Grid.written_out(self, window: Span, clock: Timeline) -> Schedule {
  claim @is_written_in(result, window, clock)

  // Two shows are never on at once, however the clocks change.
  claim are_in_order(result.shows)

  Schedule {
    shows: @dated_shows(window, clock),
    silences: dated_slots(@silences, window, clock),
    tones: dated_slots(@tones, window, clock),
  }
}

const first_monday = 4 * day  // January 5, 1970

// The start of each week whose rows could be on during `window`.
fn mondays_near(window: Span, clock: Timeline) -> List<WallTime> {
  claim every monday in result { is_monday(monday) }
  claim every j in 0..result.size {
    every i in 0..j { result[i] + week <= result[j] }
  }

  // No week is left out in which a show, or else a silence or tone, is on during the window.
  claim every span: Span {
    every dated: Span {
      every monday: Int {
        if fits_week(span)
            and is_monday(monday)
            and is_dated(span, monday, dated, clock)
            and dated.start < window.end
            and window.start < dated.end {
          result.has(monday)
        }
      }
    }
  }

  claim every slot: Slot {
    every dated: Span {
      every monday: Int {
        if fits_week(slot.span)
            and is_monday(monday)
            and is_dated_slot(slot, monday, dated, clock)
            and dated.start < window.end
            and window.start < dated.end {
          result.has(monday)
        }
      }
    }
  }

  times = clock.times_around(window)
  prove clock.wall_time(window.start) >= times.start

  mondays_around(times)
}

// A week's last row may run on for most of a day after it.
fn mondays_around(times: Span) -> List<WallTime> {
  claim every monday: Int {
    result.has(monday) == (is_monday(monday) and times.start - week - day < monday <= times.end)
  }

  claim every j in 0..result.size {
    every i in 0..j { result[i] + week <= result[j] }
  }

  first = (times.start - day - first_monday).floor_div(week)
  last = (times.end - first_monday).floor_div(week)
  mondays = List.filled_by(last - first + 1, at => first_monday + (first + at) * week)
  prove every monday: Int {
    if is_monday(monday) and times.start - week - day < monday <= times.end {
      mondays[(monday - first_monday) / week - first] == monday
    }
  }

  mondays
}

fn Grid.dated_shows(self, window: Span, clock: Timeline) -> List<Show> {
  claim has_dated_shows(@shows, result, window, clock)
  claim are_in_order(result)

  mondays = mondays_near(window, clock)
  var found = List<Show>()
  for at, monday in mondays {
    invariant are_in_order(found)
    invariant every dated: Show {
      found.has(dated) == any done in mondays[..at] {
        any show in @shows { is_dated_show(show, done, dated, clock) }
      }
    }

    added = @shows_in_week(monday, clock)
    prove every earlier in found {
      every later in added { earlier.span.end <= later.span.start }
    }

    found.append(added)
  }

  found.filter(show => show.span.overlaps(window))
}

fn Grid.shows_in_week(self, monday: WallTime, clock: Timeline) -> List<Show> {
  claim every dated: Show {
    result.has(dated) == any show in @shows { is_dated_show(show, monday, dated, clock) }
  }

  claim are_in_order(result)

  @shows.filter_map(show => {
    Show { title: show.title, span: try dated_span(show.span, monday, clock) }
  })
}

fn dated_slots(slots: [Slot], window: Span, clock: Timeline) -> List<Span> {
  proved require every slot in slots { fits_week(slot.span) }
  claim has_dated_slots(slots, result, window, clock)

  mondays = mondays_near(window, clock)
  var found = List<Span>()
  for at, monday in mondays {
    invariant every dated: Span {
      found.has(dated) == any done in mondays[..at] {
        any slot in slots { is_dated_slot(slot, done, dated, clock) }
      }
    }

    found.append(slots_in_week(slots, monday, clock))
  }

  found.filter(span => span.overlaps(window))
}

fn slots_in_week(slots: [Slot], monday: WallTime, clock: Timeline) -> List<Span> {
  claim every dated: Span {
    result.has(dated) == any slot in slots { is_dated_slot(slot, monday, dated, clock) }
  }

  slots.flat_map(slot => slot.dated(monday, clock))
}

fn Slot.dated(self, monday: WallTime, clock: Timeline) -> List<Span> {
  claim every dated: Span {
    result.has(dated) == is_dated_slot(self, monday, dated, clock)
  }

  if @is_hourly {
    length = @span.length() * clock.rate
    return clock.comings_of(monday + @span.start).map(start => Span { start, end: start + length })
  }

  if dated_span(@span, monday, clock) is some(span) { [span] } else { [] }
}

// It's none if the clocks skip all of it.
fn dated_span(span: Span, monday: WallTime, clock: Timeline) -> Span? {
  claim every dated: Span { (result == dated) == is_dated(span, monday, dated, clock) }

  start = clock.first_reaching(monday + span.start)
  end = clock.first_reaching(monday + span.end)
  if start < end { Span { start, end } } else { none }
}
