import zone { Zone }
import ./shorthand { span }

fn read(rows: Str) -> Grid { parse("days,start,end,kind,title\n{rows}") }

test "it reads a spreadsheet's rows, in any order" {
  grid = parse("""
    \u{feff}Kind, Title, Start, End, Host, DAYS
    show,"Jazz, Mostly", 22:00 ,02:00:30,Bo,Sun
    ,,,,,
    Silence,,04:00,04:30,,Wed
    SHOW,Breakfast,06:00,00:00,Al, tue
    """)
  expect grid.shows == [
    Show { title: "Breakfast", span: span(day + 6 * hour, 2 * day) },
    Show { title: "Jazz, Mostly", span: span(week - 2 * hour, week + 2 * hour + 30) },
  ]
  expect grid.silences
    == [Slot { span: span(2 * day + 4 * hour, 2 * day + 4 * hour + 1800), is_hourly: false }]
  expect grid.tones == [] and read("") == Grid { shows: [], silences: [], tones: [] }
}

test "an hourly row starts in each hour of its days, and may end in the next" {
  expect read("Tue,*:59:53,*:00:03,tone,").tones == List.filled_by(24, at => Slot {
    span: span(day + (at + 1) * hour - 7, day + (at + 1) * hour + 3),
    is_hourly: true,
  })

  expect read("Mon,*:10,*:20,silence,").silences[1].span == span(hour + 600, hour + 1200)
}

fn days_of(days: Str) -> List<Int> {
  read("{days},12:00,13:00,show,A").shows.map(show => show.span.start / day)
}

test "days are names and ranges in any case, and each counts once" {
  expect days_of(each("daily", "DAILY", "Mon-Sun", "thu-WED")) == [0, 1, 2, 3, 4, 5, 6]
  expect days_of("Fri-Mon") == [0, 4, 5, 6]
  expect days_of("sat SUN  Sat") == [5, 6]
  expect days_of("Tue-Thu Wed Mon-Mon") == [0, 1, 2, 3]
}

fn complaint(rows: Str) -> Text {
  _ = read(rows) catch e { return "{e.line}: {e.problem}" }
  "none"
}

test "unknown or empty days are refused" {
  days = each(
    "",
    " ",
    "Monday",
    "Mo",
    "Mon-",
    "-Fri",
    "Mon - Fri",
    "Mon-Wed-Fri",
    "daily Mon",
    `"Mon,Tue"`,
  )
  expect complaint("{days},04:00,05:00,tone,")
    == "2: the days have to be daily, or names and ranges such as Mon-Fri Sun"
}

test "a time has two digits in each part, and is within the day or the hour" {
  bad = each(
    "",
    "24:00",
    "9:00",
    "09",
    "09:60",
    "23:59:60",
    "09:00:00.0",
    "09:00Z",
    "+9:00",
    "*",
    "*:5",
    "*:60",
    "*00",
    "**:00",
    "*:*:00",
    "2027-01-07 09:00",
  )
  expect complaint("Mon,{bad},05:00,tone,") == "2: the start {not_a_time}"
  expect complaint("Mon,05:00,{bad},tone,") == "2: the end {not_a_time}"
  expect complaint("Mon,00:00,23:59:59,tone,\nMon,*:00,*:59:59,tone,") == "none"
}

test "any other mistake is refused with its line" {
  expect complaint("\nMon,{each("04:00,04:00:00", "*:05,*:05")},silence,")
    == "3: the end is the same as the start"
  expect complaint("Mon,{each("*:05,00:05", "04:00,*:05")},tone,")
    == "2: only one of the times is hourly"
  expect complaint("Mon,*:00,*:05,show,News") == "2: a show can't be hourly"
  expect complaint("Mon,04:00,05:00,show,") == "2: a show needs a title"
  expect complaint("Mon,04:00,05:00,talk,A") == "2: the kind has to be show, silence or tone"
  expect complaint("Mon,04:00,05:00,show,\"A\nB\"")
    == "2: a cell has a line break: look for a stray quote"
  expect parse("start,end,kind,title") fails BadLine {
    line: 1,
    problem: "the header has to name the columns days,start,end,kind,title",
  }

  expect parse(concat([
    "days,start,end,kind,title\nMon,04:00,05:00,show,Caf",
    [0xe9],
  ])) fails BadLine { line: 2, problem: "it isn't UTF-8 text" }
}

test "shows that overlap anywhere in the week are refused, with both lines" {
  expect complaint("Mon-Fri,22:00,02:00,show,A\nSat,01:59:59,03:00,show,B")
    == "3: this show overlaps the one on line 2"
  expect complaint("Mon,01:59:59,04:00,show,A\nWed,01:00,04:00,show,B\nSun,22:00,02:00,show,C")
    == "2: this show overlaps the one on line 4"
  expect complaint("daily,02:00,22:00,show,A\ndaily,22:00,02:00,show,B") == "none"
  expect complaint("daily,00:00:01,00:00,show,A\ndaily,01:00,02:00,tone,") == "none"
}

test "a damaged grid is read or refused, and never panics" (position: u16, byte: u8) {
  var bytes =
    copy "days,start,end,kind,title\nFri-Mon Wed,22:00,02:00,show,A\ndaily,*:59:53,*:00,tone,".bytes
  bytes[Int(position) % bytes.size] = byte
  _ = parse(bytes) catch _ { return }
}

const new_york = "EST5EDT,M3.2.0,M11.1.0"

fn zone_of(rule: Str) -> Zone { zone.parse_posix(rule) else panic("that's a zone") }

// Lists what's on in New York, for some hours from `start`, without the dates.
fn listing(rows: Str, start: Str, hours: Int) -> List<Text> {
  clock = Timeline(start, zone_of(new_york), 100)
  plan = read(rows).written_out(span(0, hours * hour * 100), clock)
  all = plan.shows.map(show => show.span) + plan.silences + plan.tones
  all.map(one => "{clock.time_at(one.start)[11..]} to {clock.time_at(one.end)[11..]}")
}

test "a row that started before the window is written out whole" {
  expect listing("Sun,00:00:01,00:00,show,A\nMon,00:00,01:00,show,B", "2027-01-10 23:00", 1)
    == ["00:00:01 to 00:00:00"]
  expect listing("Sun,23:59:59,23:59:58,silence,\nMon,*:59:53,*:00:03,tone,", "2027-01-11 23:00", 2)
    == ["23:59:59 to 23:59:58", "22:59:53 to 23:00:03", "23:59:53 to 00:00:03"]
}

test "a skipped time is the jump, and a row that's left with no length is dropped" {
  rows =
    "Sun,01:00,02:10,show,A\nSun,02:10,02:30,show,B\nSun,02:30,04:00,show,C\nSun,02:00,03:00,tone,"
  expect listing(rows, "2027-03-14", 6) == ["01:00:00 to 03:00:00", "03:00:00 to 04:00:00"]
  expect listing(rows, "2027-03-21", 6).size == 4
}

test "a time that comes twice is its first coming" {
  expect listing(
    "Sun,00:00,01:30,show,A\nSun,01:30,02:00,show,B\nSun,01:10,01:20,silence,",
    "2027-11-07",
    6,
  )
    == [
      "00:00:00 to 01:30:00-04:00",
      "01:30:00-04:00 to 02:00:00",
      "01:10:00-04:00 to 01:20:00-04:00",
    ]
}

test "an hourly row starts whenever the clock shows its start, and keeps its length" {
  pips = "Sun,*:59:53,*:00:03,tone,"
  expect listing(pips, "2027-03-14", 3)
    == ["00:59:53 to 01:00:03", "01:59:53 to 03:00:03", "03:59:53 to 04:00:03"]
  expect listing(pips, "2027-11-07", 3) == [
    "00:59:53 to 01:00:03-04:00",
    "01:59:53-04:00 to 01:00:03-05:00",
    "01:59:53-05:00 to 02:00:03",
  ]
}

test "the grid covers a year, and the earliest and latest dates at the highest rate" {
  rows = "daily,22:00,02:00,show,A\ndaily,*:10,*:20,tone,"
  expect listing(rows, "2027-01-01", 365 * 24).size == 366 + 365 * 24

  clock = Timeline(each("0000-01-01", "9999-12-31 23:00"), zone_of(new_york), 384_000)
  plan = read(rows).written_out(span(0, 2 * hour * 384_000), clock)
  expect plan.shows.size == 1 and plan.tones.size == 2
}

// The slow model below watches the clock, which it reads each quarter of an hour.
const quarter = 900
type Quarter = Int where 0 <= it < 96

data Drawn {
  days: [Bool; 7],
  start: Quarter,
  end: Quarter,
  purpose: sheet.Purpose,
  is_hourly: Bool,
}

type Drawing = List<Drawn> where it.size <= 8
data Reading { position: Int, wall: zone.LocalTime }

fn position_for(date: time.Date, quarters: Int, readings: [Reading]) -> Int {
  wanted = (date, time.TimeOfDay.of(quarters / 4, quarters % 4 * 15, 0) else panic("that's a time"))
  reading = readings.first_where(one => (one.wall.date, one.wall.time) == wanted)
    else readings.first_where(one => (one.wall.date, one.wall.time) > wanted)
    else readings[readings.size - 1]
  reading.position
}

fn Drawn.model(self, readings: [Reading]) -> List<Span> {
  named = readings.filter(one => @days[one.wall.date.weekday() - 1])
  if @is_hourly {
    length = (@end - @start).floor_mod(4) * quarter * 100
    return named
      .filter(one => one.wall.time.minute == @start % 4 * 15)
      .map(one => span(one.position, one.position + length))
  }

  readings[0].wall.date.through(readings[readings.size - 1].wall.date).filter_map(date => {
    last_date = try date.plus_days(Int(@end < @start))
    (start, end) = (position_for(date, @start, readings), position_for(last_date, @end, readings))
    if @days[date.weekday() - 1] and start < end { span(start, end) } else { none }
  })
}

fn Drawn.text(self, title: Str) -> Text {
  days = day_names.filter(name => @days[day_names.find(name) else 0]).join(" ")
  times = [@start, @end].map(
    at => "{if @is_hourly { "*" } else { (at / 4).zero_pad(2) }}:{(at % 4 * 15).zero_pad(2)}"
  )
  "{days},{times.join(",")},{@purpose.name},{title}\n"
}

fn sorted_spans(found: [Span]) -> List<Span> { found.sorted_by(one => (one.start, one.end)) }

test "the rows are written out as someone who watched the clock would" (
  drawing: Drawing,
  late: Quarter,
) {
  // The clocks change by an hour, by half an hour, back over midnight, and by a whole day.
  (rule, date) = each(
    (new_york, "2027-03-13"),
    (new_york, "2027-11-06"),
    ("AAA-10:30BBB-11,M10.1.0,M4.1.0", "2027-04-03"),
    ("AAA-10:30BBB-11,M10.1.0,M4.1.0", "2027-10-02"),
    ("AAA3BBB,M3.2.1/0,M11.1.1/0:15", "2027-10-31"),
    ("AAA10BBB-14,M3.2.0/0,M11.1.0/0", "2027-03-13"),
    ("AAA10BBB-14,M3.2.0/0,M11.1.0/0", "2027-11-05"),
  )
  local = zone_of(rule)
  clock = Timeline("{date}T00:00Z", local, 100)
  origin = time.parse("{date}T00:00:00Z") else panic("that's a time")
  readings = List.filled_by(9 * 96, at => Reading {
    position: (at - 3 * 96) * quarter * 100,
    wall: local.to_local(origin + 15m * (at - 3 * 96)),
  })

  window = span(late * quarter * 100, (late + 2 * 96) * quarter * 100)
  var rows = "", shows = List<Show>(), silences = List<Span>(), tones = List<Span>()
  for at, drawn in drawing {
    // A row that the grid refuses, such as a show that overlaps another, is left out.
    if complaint(rows + drawn.text("{at}")) != "none" { continue }
    rows.add(drawn.text("{at}"))
    found = drawn.model(readings).filter(one => one.overlaps(window))
    match drawn.purpose {
      :show => shows.append(found.map(one => Show { title: "{at}", span: one }))
      :silence => silences.append(found)
      :tone => tones.append(found)
    }
  }

  plan = read(rows).written_out(window, clock)
  expect plan.shows == shows.sorted_by(show => show.span.start)
  expect sorted_spans(plan.silences) == sorted_spans(silences)
  expect sorted_spans(plan.tones) == sorted_spans(tones)
}
