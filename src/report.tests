import zone
import ./passages

fn report_of(
  heard: [Symptom],
  title: Str = "Owls",
  show_end: Int = 9000,
  missing: [Gap] = [],
) -> Text {
  clock = Timeline("2027-01-07 23:00", zone.Zone.new_utc(), 1000) catch _ { panic("that's a time") }
  plan = Schedule { shows: [Show { title, span: Span { start: 0, end: show_end } }], silences: [] }
  write(280_000, incidents.find(heard, [], 1000), missing, [], plan, clock)
}

fn clipping(start: Int) -> Symptom {
  Symptom { kind: :clipping, span: Span { start, end: start + 10 } }
}

test "symptoms that are alike are counted, and not listed" {
  expect report_of([clipping(10_000), clipping(13_000)]).lines()[2..] == [
    "1 incident:",
    "#  Time                 Length       Probable kind      Show       Samples",
    "1  2027-01-07 23:00:10  0:00:03.010  clipping, 2 times  (no show)  10000-13010",
  ]
}

test "a title can't send codes to the terminal" {
  expect not report_of([clipping(0)], title: "a\u{1b}[2Jb").contains("\u{1b}")
}

expect duration(36_062_005) == "10:01:02.005"

test "faults that recur at show changes are grouped" {
  heard = [clipping(0), clipping(189_000), clipping(196_000), clipping(250_000)]
  expect report_of(heard, show_end: 189_000).lines()[9..] == [
    "Recurring clipping, at 2 of 2 show changes, and 1 time elsewhere:",
    "  2027-01-07 23:00:00  (no show) -> Owls  #1",
    "  2027-01-07 23:03:09  Owls -> (no show)  #2, #3",
  ]
}

const two_gaps: List<Gap> = [
  Gap {
    span: Span { start: 280_000, end: 300_000 },
    shows: [Show { title: "Larks", span: Span { start: 290_000, end: 300_000 } }],
  },
  Gap { span: Span { start: 360_000, end: 90_000_000 }, shows: [] },
]

test "missing time is counted, and numbered after what was heard" {
  expect report_of([clipping(10_000)], missing: two_gaps).lines()[2..] == [
    "3 incidents:",
    "#  Time                 Length        Probable kind            Show       Samples",
    "1  2027-01-07 23:00:10  0:00:00.010   clipping                 (no show)  10000-10010",
    "2  2027-01-07 23:04:40  0:00:20.000   dead air (not recorded)  Larks      280000-300000",
    "3  2027-01-07 23:06:00  24:54:00.000  dead air (not recorded)  (no show)  360000-90000000",
  ]
}

test "missing time doesn't make dead air recur, though it starts at a show change" {
  heard = [Symptom { kind: :dead_air, span: Span { start: 3000, end: 9000 } }]
  expect not report_of(heard, show_end: 280_000, missing: two_gaps).contains("Recurring")
}

test "each kind is named, and so is each length of block" {
  span = Span { start: 0, end: 6000 }
  heard = [
    Symptom { kind: :stuck, span, period: 64 },
    Symptom { kind: :dead_air, span },
    Symptom { kind: :lost_left, span },
    Symptom { kind: :lost_right, span },
    Symptom { kind: :canceling, span },
    Symptom { kind: :clipping, span },
  ]
  expect heard.map(description) == [
    "stuck buffer of 64 samples",
    "dead air",
    "lost left channel",
    "lost right channel",
    "canceling channels",
    "clipping",
  ]

  later = Symptom { kind: :stuck, span: Span { start: 7000, end: 8000 }, period: 32 }
  expect report_of([heard[0], later]).lines()[4..7] == [
    "1  2027-01-07 23:00:00  0:00:08.000  stuck buffer                  Owls  0-8000",
    "   2027-01-07 23:00:00  0:00:06.000  - stuck buffer of 64 samples        0-6000",
    "   2027-01-07 23:00:07  0:00:01.000  - stuck buffer of 32 samples        7000-8000",
  ]
}

test "only the undeclared part of a quiet passage is listed, if it's long enough" {
  clock = Timeline("2027-01-07 23:00", zone.Zone.new_utc(), 200)
  plan = Schedule {
    shows: [Show { title: "Owls", span: Span { start: 0, end: 3000 } }],
    silences: [Span { start: 2000, end: 4000 }, Span { start: 5999, end: 7000 }],
  }

  listed = passages.without_declared([Span { start: 0, end: 9100 }], plan.silences, clock.rate)
  expect write(9100, [], [], listed, plan, clock).lines()[4..] == [
    "Quiet, but probably not a fault:",
    "  2027-01-07 23:00:00  0:00:10.000  quiet passage  Owls       0-2000",
    "  2027-01-07 23:00:35  0:00:10.500  quiet passage  (no show)  7000-9100",
  ]
}
