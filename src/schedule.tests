import random
import zone
import ./pcm { Rate }

fn read(text: Str) -> Schedule {
  parse(text, Timeline("2027-01-07 23:00", zone.Zone.new_utc(), 1000) catch _ {
    panic("that's a time")
  })
}

fn read_rows(rows: Str) -> Schedule { read("start,end,kind,title\n{rows}") }

const sample = """
  Kind, Title, Start, End, Host
  show,"Jazz, Mostly",2027-01-08 00:00,2027-01-08 01:00,Bo
  ,,,,
  Silence, , 2027-01-07 23:59, 2027-01-08 00:01,
  show,Night Owls,2027-01-07 22:00,2027-01-07 24:00,Al
  """

test "it reads a spreadsheet's rows, in any order" {
  expect read(sample) == Schedule {
    shows: [
      Show { title: "Night Owls", span: Span { start: -3_600_000, end: 3_600_000 } },
      Show { title: "Jazz, Mostly", span: Span { start: 3_600_000, end: 7_200_000 } },
    ],
    silences: [Span { start: 3_540_000, end: 3_660_000 }],
  }

  expect read_rows("") == Schedule { shows: [], silences: [] }
}

test "a tone needs no title, and may overlap anything" {
  hour = "2027-01-07 23:00,2027-01-08 00:00"
  span = Span { start: 0, end: 3_600_000 }
  expect read_rows("{hour},tone,\n{hour},show,A\n{hour},silence,\n{hour}, TONE ,Line-up")
    == Schedule { shows: [Show { title: "A", span }], silences: [span], tones: [span, span] }
}

test "a schedule's days are ignored, like any other column" {
  row = "2027-01-07 23:00,2027-01-08 00:00,show,A"
  expect read("days,start,end,kind,title\nweekends,{row}") == read_rows(row)
}

// Few enough that they often meet. A grid reads `days`, and a schedule doesn't.
const spare_names: List<Text> = ["Host", " host", "HOST", "", " ", "days", "Days", "titles", "É"]
type SpareName = Int where 0 <= it < 9

test "what the ignored columns are called makes no difference, wherever they are" (
  spare: List<(SpareName, u8)>,
  is_grid: Bool,
) {
  needed: List<Text> = if is_grid { ["days"] + columns } else { columns }
  var header = copy needed, cells = needed.map(name => "my {name}")
  expected = rows_of("{header.join(",")}\n{cells.join(",")}", needed)
  for (name, place) in spare {
    if needed.has(spare_names[name].lower_ascii()) { continue }
    at = Int(place) % (header.size + 1)
    header.insert(at, spare_names[name])
    cells.insert(at, "spare")
  }

  expect rows_of("{header.join(",")}\n{cells.join(",")}", needed) == expected
  expect expected.map(row => row.title) == ["my title"]
}

test "a column that's read is refused if it comes twice, however it's written" {
  name = columns[each(0..4)]
  again = each("{name}", " {name.upper_ascii()} ", "\"{name}\"")
  expect read("\nstart,end,kind,title,Host,{again}\n") fails BadSchedule {
    line: 2,
    problem: "two columns have the same name",
  }
}

test "each row has as many cells as the header, even if it's blank" {
  expect complaint("\n{each("a,b,c", "a,b,c,d,e", ",,", " ")}")
    == "3: a row has a different number of cells than the header"
}

fn titles(start: Int, end: Int) -> List<Text> {
  read(sample).shows_during(Span { start, end }).map(show => show.title)
}

test "a show owns its first sample, and not the one at its end" {
  expect titles(0, 3_600_000) == ["Night Owls"]
  expect titles(3_599_999, 3_600_001) == ["Night Owls", "Jazz, Mostly"]
  expect titles(3_600_000, 3_600_001) == ["Jazz, Mostly"]
  expect titles(7_200_000, 7_200_001) == []
}

fn complaint(rows: Str) -> Text {
  _ = read_rows(rows) catch e { return "{e.line}: {e.problem}" }
  "none"
}

test "a mistake is refused with its line" {
  hour = "2027-01-07 22:00,2027-01-07 23:00"
  expect complaint("{hour},talk,A") == "2: the kind has to be show, silence or tone"
  expect complaint("{hour},show, ") == "2: a show needs a title"
  expect complaint("{hour},show,A\n\n{hour},show,B") == "4: this show overlaps the one on line 2"
  expect complaint("2027-01-07 22:00,2027-01-07 22:00,silence,")
    == "2: the end isn't after the start"
  expect complaint("2027-01-07 22:00,23:00,show,A")
    == "2: the end isn't a date and time such as 2027-01-07 22:00"
  expect read_rows("{hour},show") fails BadSchedule { line: 2, .. }
  expect read(each("", "start,end,title\n")) fails BadSchedule { line: 1, .. }
}

test "a quoted title can have commas and doubled quotes" {
  plan = read_rows(`2027-01-07 22:00,2027-01-07 23:00,show,"Twelve, or 12"" Singles"`)
  expect plan.shows.map(show => show.title) == [`Twelve, or 12" Singles`]
}

// A header, a blank row and three silences, after `gap` empty lines.
fn with_cells(gap: Size, ending: Str, change: fn(edit List<List<Text>>)) -> Text {
  var lines: List<List<Text>> = [["start", "end", "kind", "title", "notes"], ["", "", "", "", ""]]
  for day in 1..=3 {
    lines.push(["2027-01-0{day}", "2027-01-09", "silence", "A", ""])
  }

  change(edit lines)
  ending.repeat(gap) + lines.map(cells => cells.join(",")).join(ending)
}

test "no pair of stray quotes loses a row" {
  opens = (each(0..5), each(0..5))
  closes = (each(0..5), each(0..5))
  text = with_cells(0, each("\n", "\r\n"), (edit lines) => {
    lines[opens.0][opens.1].insert(0, "\"")
    lines[closes.0][closes.1].add("\"")
  })

  plan = read(text) catch _ { return }
  expect plan.silences.size == 3
}

test "a line break in any cell is refused, with the line on which its row starts" {
  (line, column, gap) = (each(0..5), each(0..5), each(0, 2))
  (ending, before, after) = each(("\n", "", "\n"), ("\r\n", "\r\n", ""), ("\n", "", "\rx"))
  text = with_cells(gap, ending, (edit lines) => {
    lines[line][column] = "\"{before}{lines[line][column]}{after}\""
  })

  problem = "a cell has a line break: look for a stray quote"
  expect read(text) fails BadSchedule { line: 1 + gap + line, problem }
}

test "the earliest and latest dates fit at the highest rate" {
  clock = Timeline(each("0001-01-01", "9999-12-31"), zone.Zone.new_utc(), 384_000)
  expect parse("start,end,kind,title\n0000-01-01,9999-12-31,show,A", clock).shows.size == 1
}

test "a damaged schedule is read or refused, and never panics" (position: u16, byte: u8) {
  var bytes = copy sample.bytes
  bytes[Int(position) % bytes.size] = byte
  _ = read(bytes.utf8_lossy()) catch _ { return }
}

// A second of January 2027 in New York, which is five hours behind UTC.
type Second = Int where 0 <= it < 20 * 86_400
data Entry { start: Second, extra: u16, is_silence: Bool, in_utc: Bool, is_untidy: Bool }

fn written(second: Int, in_utc: Bool) -> Text {
  at = if in_utc { second + 5 * 3600 } else { second }
  [day, hour, minute, rest] = [1 + at / 86_400, at / 3600 % 24, at / 60 % 60, at % 60].map(
    part => part.zero_pad(2)
  ) else panic("there are four")
  "2027-01-{day} {hour}:{minute}:{rest}{if in_utc { "Z" } else { "" }}"
}

// This covers what the claims take on trust: the CSV reader and the calendar.
test "every row is read at the right samples, however the file is laid out" (
  entries: List<Entry>,
  start: Second,
  rate: Rate,
  seed: u64,
) {
  var lines: List<List<Text>> = [["start", "end", "kind", "title", "notes"]]
  var shows = List<Show>(), silences = List<Span>()
  for at, entry in entries {
    end = entry.start + 1 + entry.extra
    span = Span { start: (entry.start - start) * rate, end: (end - start) * rate }
    is_silence = entry.is_silence or shows.any(show => show.span.overlaps(span))
    if is_silence { silences.push(span) } else { shows.push(Show { title: "A, {at}", span }) }

    kind = if is_silence { "silence" } else { "show" }
    if entry.is_untidy { lines.push(["", " ", "", "", ""]) }
    lines.push([
      written(entry.start, entry.in_utc),
      written(end, not entry.in_utc),
      if entry.is_untidy { " {kind.upper_ascii()} " } else { kind },
      "\"A, {at}\"",
      if entry.is_untidy { "\"a 12\"\" single\"" } else { "" },
    ])
  }

  var order = [0, 1, 2, 3, 4], rng = random.new(seed)
  rng.shuffle(edit order)
  (mark, ending) = each(("", "\n"), ("\u{feff}", "\r\n"))
  text = mark + lines.map(cells => order.map(column => cells[column]).join(",")).join(ending)
  new_york = zone.parse_posix("EST5EDT,M3.2.0,M11.1.0") else panic("that's a zone")
  expect parse(text, Timeline(written(start, false), new_york, rate))
    == Schedule { shows: shows.sorted_by(show => show.span.start), silences }
}
