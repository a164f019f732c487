import zone

fn read(text: Str) -> Schedule {
  parse(text, Timeline("2027-01-07 23:00", zone.Zone.new_utc(), 1000) catch _ {
    panic("that's a time")
  })
}

fn read_rows(rows: Str) -> Schedule { read("start,end,kind,title\n{rows}") }

const sample = """
  Kind, Title, Start, End, Host
  show,"Jazz, Mostly",2027-01-08 00:00,2027-01-08 01:00,Bo
  ,,,,
  Silence, , 2027-01-07 23:59, 2027-01-08 00:01,
  show,Night Owls,2027-01-07 22:00,2027-01-07 24:00,Al
  """

test "it reads a spreadsheet's rows, in any order" {
  expect read(sample) == Schedule {
    shows: [
      Show { title: "Night Owls", span: Span { start: -3_600_000, end: 3_600_000 } },
      Show { title: "Jazz, Mostly", span: Span { start: 3_600_000, end: 7_200_000 } },
    ],
    silences: [Span { start: 3_540_000, end: 3_660_000 }],
  }

  expect read_rows("") == Schedule { shows: [], silences: [] }
}

fn titles(start: Int, end: Int) -> List<Text> {
  read(sample).shows_during(Span { start, end }).map(show => show.title)
}

test "a show owns its first sample, and not the one at its end" {
  expect titles(0, 3_600_000) == ["Night Owls"]
  expect titles(3_599_999, 3_600_001) == ["Night Owls", "Jazz, Mostly"]
  expect titles(3_600_000, 3_600_001) == ["Jazz, Mostly"]
  expect titles(7_200_000, 7_200_001) == []
}

fn complaint(rows: Str) -> Text {
  _ = read_rows(rows) catch e { return "{e.line}: {e.problem}" }
  "none"
}

test "a mistake is refused with its line" {
  hour = "2027-01-07 22:00,2027-01-07 23:00"
  expect complaint("{hour},talk,A") == "2: the kind has to be show or silence"
  expect complaint("{hour},show, ") == "2: a show needs a title"
  expect complaint("{hour},show,A\n\n{hour},show,B") == "4: this show overlaps the one on line 2"
  expect complaint("2027-01-07 22:00,2027-01-07 22:00,silence,")
    == "2: the end isn't after the start"
  expect complaint("2027-01-07 22:00,23:00,show,A")
    == "2: the end isn't a date and time such as 2027-01-07 22:00"
  expect read_rows("{hour},show") fails BadSchedule { line: 2, .. }
  expect read(each("", "start,end,title\n")) fails BadSchedule { line: 1, .. }
}

test "the earliest and latest dates fit at the highest rate" {
  clock = Timeline(each("0001-01-01", "9999-12-31"), zone.Zone.new_utc(), 384_000)
  expect parse("start,end,kind,title\n0000-01-01,9999-12-31,show,A", clock).shows.size == 1
}

test "a damaged schedule is read or refused, and never panics" (position: u16, byte: u8) {
  var bytes = copy sample.bytes
  bytes[Int(position) % bytes.size] = byte
  _ = read(bytes.utf8_lossy()) catch _ { return }
}
