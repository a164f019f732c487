import random
import zone
import ./pcm { Rate }

pub fn read(text: Str) -> Schedule {
  parse(text, Timeline("2027-01-07 23:00", zone.Zone.new_utc(), 1000) catch _ {
    panic("that's a time")
  })
}

fn read_rows(rows: Str) -> Schedule { read("start,end,kind,title\n{rows}") }

const sample = """
  Kind, Title, Start, End, Host
  show,"Jazz, Mostly",2027-01-08 00:00,2027-01-08 01:00,Bo
  ,,,,
  Silence, , 2027-01-07 23:59, 2027-01-08 00:01,
  show,Night Owls,2027-01-07 22:00,2027-01-07 24:00,Al
  """

test "it reads a spreadsheet's rows, in any order" {
  expect read(sample) == Schedule {
    shows: [
      Show { title: "Night Owls", span: Span { start: -3_600_000, end: 3_600_000 } },
      Show { title: "Jazz, Mostly", span: Span { start: 3_600_000, end: 7_200_000 } },
    ],
    silences: [Span { start: 3_540_000, end: 3_660_000 }],
  }

  expect read_rows("") == Schedule { shows: [], silences: [] }
}

test "a tone needs no title, and may overlap anything" {
  hour = "2027-01-07 23:00,2027-01-08 00:00"
  span = Span { start: 0, end: 3_600_000 }
  expect read_rows("{hour},tone,\n{hour},show,A\n{hour},silence,\n{hour}, TONE ,Line-up")
    == Schedule { shows: [Show { title: "A", span }], silences: [span], tones: [span, span] }
}

test "a schedule's days are ignored, like any other column" {
  row = "2027-01-07 23:00,2027-01-08 00:00,show,A"
  expect read("days,start,end,kind,title\nweekends,{row}") == read_rows(row)
}

fn titles(start: Int, end: Int) -> List<Text> {
  read(sample).shows_during(Span { start, end }).map(show => show.title)
}

test "a show owns its first sample, and not the one at its end" {
  expect titles(0, 3_600_000) == ["Night Owls"]
  expect titles(3_599_999, 3_600_001) == ["Night Owls", "Jazz, Mostly"]
  expect titles(3_600_000, 3_600_001) == ["Jazz, Mostly"]
  expect titles(7_200_000, 7_200_001) == []
}

pub fn complaint(rows: Str) -> Text {
  _ = read_rows(rows) catch e { return "{e.line}: {e.problem}" }
  "none"
}

test "a mistake is refused with its line" {
  hour = "2027-01-07 22:00,2027-01-07 23:00"
  expect complaint("{hour},talk,A") == "2: the kind has to be show, silence or tone"
  expect complaint("{hour},show, ") == "2: a show needs a title"
  expect complaint("{hour},show,A\n\n{hour},show,B") == "4: this show overlaps the one on line 2"
  expect complaint("2027-01-07 22:00,2027-01-07 22:00,silence,")
    == "2: the end isn't after the start"
  expect complaint("2027-01-07 22:00,23:00,show,A")
    == "2: the end isn't a date and time such as 2027-01-07 22:00"
  expect read_rows("{hour},show") fails BadLine { line: 2, .. }
  expect read(each("", "start,end,title\n")) fails BadLine { line: 1, .. }
}

test "a quoted title can have commas and doubled quotes" {
  plan = read_rows(`2027-01-07 22:00,2027-01-07 23:00,show,"Twelve, or 12"" Singles"`)
  expect plan.shows.map(show => show.title) == [`Twelve, or 12" Singles`]
}

test "the earliest and latest dates fit at the highest rate" {
  clock = Timeline(each("0001-01-01", "9999-12-31"), zone.Zone.new_utc(), 384_000)
  expect parse("start,end,kind,title\n0000-01-01,9999-12-31,show,A", clock).shows.size == 1
}

test "a damaged schedule is read or refused, and never panics" (position: u16, byte: u8) {
  var bytes = copy sample.bytes
  bytes[Int(position) % bytes.size] = byte
  _ = read(bytes.utf8_lossy()) catch _ { return }
}

// A second of January 2027 in New York, which is five hours behind UTC.
type Second = Int where 0 <= it < 20 * 86_400
data Entry { start: Second, extra: u16, is_silence: Bool, in_utc: Bool, is_untidy: Bool }

fn written(second: Int, in_utc: Bool) -> Text {
  at = if in_utc { second + 5 * 3600 } else { second }
  [day, hour, minute, rest] = [1 + at / 86_400, at / 3600 % 24, at / 60 % 60, at % 60].map(
    part => part.zero_pad(2)
  ) else panic("there are four")
  "2027-01-{day} {hour}:{minute}:{rest}{if in_utc { "Z" } else { "" }}"
}

// This covers what the claims take on trust: the CSV reader and the calendar.
test "every row is read at the right samples, however the file is laid out" (
  entries: List<Entry>,
  start: Second,
  rate: Rate,
  seed: u64,
) {
  var lines: List<List<Text>> = [["start", "end", "kind", "title", "notes"]]
  var shows = List<Show>(), silences = List<Span>()
  for at, entry in entries {
    end = entry.start + 1 + entry.extra
    span = Span { start: (entry.start - start) * rate, end: (end - start) * rate }
    is_silence = entry.is_silence or shows.any(show => show.span.overlaps(span))
    if is_silence { silences.push(span) } else { shows.push(Show { title: "A, {at}", span }) }

    kind = if is_silence { "silence" } else { "show" }
    if entry.is_untidy { lines.push(["", " ", "", "", ""]) }
    lines.push([
      written(entry.start, entry.in_utc),
      written(end, not entry.in_utc),
      if entry.is_untidy { " {kind.upper_ascii()} " } else { kind },
      "\"A, {at}\"",
      if entry.is_untidy { "\"a 12\"\" single\"" } else { "" },
    ])
  }

  var order = [0, 1, 2, 3, 4], rng = random.new(seed)
  rng.shuffle(edit order)
  (mark, ending) = each(("", "\n"), ("\u{feff}", "\r\n"))
  text = mark + lines.map(cells => order.map(column => cells[column]).join(",")).join(ending)
  new_york = zone.parse_posix("EST5EDT,M3.2.0,M11.1.0") else panic("that's a zone")
  expect parse(text, Timeline(written(start, false), new_york, rate))
    == Schedule { shows: shows.sorted_by(show => show.span.start), silences }
}
