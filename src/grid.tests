fn read(rows: Str) -> Grid { parse("days,start,end,kind,title\n{rows}") }

fn span(start: Int, end: Int) -> Span { Span { start, end } }

test "it reads a spreadsheet's rows, in any order" {
  grid = parse("""
    \u{feff}Kind, Title, Start, End, Host, DAYS
    show,"Jazz, Mostly", 22:00 ,02:00:30,Bo,Sun
    ,,,,,
    Silence,,04:00,04:30,,Wed
    SHOW,Breakfast,06:00,00:00,Al, tue
    """)
  expect grid.shows == [
    Show { title: "Breakfast", span: span(day + 6 * hour, 2 * day) },
    Show { title: "Jazz, Mostly", span: span(week - 2 * hour, week + 2 * hour + 30) },
  ]
  expect grid.silences
    == [Slot { span: span(2 * day + 4 * hour, 2 * day + 4 * hour + 1800), is_hourly: false }]
  expect grid.tones == [] and read("") == Grid { shows: [], silences: [], tones: [] }
}

test "an hourly row starts in each hour of its days, and may end in the next" {
  expect read("Tue,*:59:53,*:00:03,tone,").tones == List.filled_by(24, at => Slot {
    span: span(day + (at + 1) * hour - 7, day + (at + 1) * hour + 3),
    is_hourly: true,
  })

  expect read("Mon,*:10,*:20,silence,").silences[1].span == span(hour + 600, hour + 1200)
}

fn days_of(days: Str) -> List<Int> {
  read("{days},12:00,13:00,show,A").shows.map(show => show.span.start / day)
}

test "days are names and ranges in any case, and each counts once" {
  expect days_of(each("daily", "DAILY", "Mon-Sun", "thu-WED")) == [0, 1, 2, 3, 4, 5, 6]
  expect days_of("Fri-Mon") == [0, 4, 5, 6]
  expect days_of("sat SUN  Sat") == [5, 6]
  expect days_of("Tue-Thu Wed Mon-Mon") == [0, 1, 2, 3]
}

fn complaint(rows: Str) -> Text {
  _ = read(rows) catch e { return "{e.line}: {e.problem}" }
  "none"
}

test "unknown or empty days are refused" {
  days = each(
    "",
    " ",
    "Monday",
    "Mo",
    "Mon-",
    "-Fri",
    "Mon - Fri",
    "Mon-Wed-Fri",
    "daily Mon",
    `"Mon,Tue"`,
  )
  expect complaint("{days},04:00,05:00,tone,")
    == "2: the days have to be daily, or names and ranges such as Mon-Fri Sun"
}

test "a time has two digits in each part, and is within the day or the hour" {
  bad = each(
    "",
    "24:00",
    "9:00",
    "09",
    "09:60",
    "23:59:60",
    "09:00:00.0",
    "09:00Z",
    "+9:00",
    "*",
    "*:5",
    "*:60",
    "*00",
    "**:00",
    "*:*:00",
    "2027-01-07 09:00",
  )
  expect complaint("Mon,{bad},05:00,tone,") == "2: the start {not_a_time}"
  expect complaint("Mon,05:00,{bad},tone,") == "2: the end {not_a_time}"
  expect complaint("Mon,00:00,23:59:59,tone,\nMon,*:00,*:59:59,tone,") == "none"
}

test "any other mistake is refused with its line" {
  expect complaint("\nMon,{each("04:00,04:00:00", "*:05,*:05")},silence,")
    == "3: the end is the same as the start"
  expect complaint("Mon,{each("*:05,00:05", "04:00,*:05")},tone,")
    == "2: only one of the times is hourly"
  expect complaint("Mon,*:00,*:05,show,News") == "2: a show can't be hourly"
  expect complaint("Mon,04:00,05:00,show,") == "2: a show needs a title"
  expect complaint("Mon,04:00,05:00,talk,A") == "2: the kind has to be show, silence or tone"
  expect complaint("Mon,04:00,05:00,show,\"A\nB\"")
    == "2: a cell has a line break: look for a stray quote"
  expect parse("start,end,kind,title") fails BadSchedule {
    line: 1,
    problem: "the header has to name the columns days,start,end,kind,title",
  }

  expect parse(concat([
    "days,start,end,kind,title\nMon,04:00,05:00,show,Caf",
    [0xe9],
  ])) fails BadSchedule { line: 2, problem: "it isn't UTF-8 text" }
}

test "shows that overlap anywhere in the week are refused, with both lines" {
  expect complaint("Mon-Fri,22:00,02:00,show,A\nSat,01:59:59,03:00,show,B")
    == "3: this show overlaps the one on line 2"
  expect complaint("Mon,01:59:59,04:00,show,A\nWed,01:00,04:00,show,B\nSun,22:00,02:00,show,C")
    == "2: this show overlaps the one on line 4"
  expect complaint("daily,02:00,22:00,show,A\ndaily,22:00,02:00,show,B") == "none"
  expect complaint("daily,00:00:01,00:00,show,A\ndaily,01:00,02:00,tone,") == "none"
}

test "a damaged grid is read or refused, and never panics" (position: u16, byte: u8) {
  var bytes =
    copy "days,start,end,kind,title\nFri-Mon Wed,22:00,02:00,show,A\ndaily,*:59:53,*:00,tone,".bytes
  bytes[Int(position) % bytes.size] = byte
  _ = parse(bytes) catch _ { return }
}
