import zone
import ./schedule { Show }

fn report_of(heard: [Symptom], title: Str = "Owls") -> Text {
  clock = Timeline("2027-01-07 23:00", zone.Zone.new_utc(), 1000) catch _ { panic("that's a time") }
  plan = Schedule { shows: [Show { title, span: Span { start: 0, end: 9000 } }], silences: [] }
  findings = Findings { length: 80_000, stray_bytes: 0, symptoms: heard, quiet_passages: [] }
  write(findings, incidents.find(heard, [], 1000), plan, clock)
}

fn clipping(start: Int) -> Symptom {
  Symptom { kind: :clipping, span: Span { start, end: start + 10 } }
}

test "symptoms that are alike are counted, and not listed" {
  expect report_of([clipping(10_000), clipping(13_000)]).lines()[2..] == [
    "1 incident:",
    "#  Time                 Length       Probable kind      Show       Samples",
    "1  2027-01-07 23:00:10  0:00:03.010  clipping, 2 times  (no show)  10000-13010",
  ]
}

test "a title can't send codes to the terminal" {
  expect not report_of([clipping(0)], title: "a\u{1b}[2Jb").contains("\u{1b}")
}

expect duration(36_062_005) == "10:01:02.005"

test "faults that recur at show changes are grouped" {
  expect report_of([clipping(0), clipping(9000), clipping(16_000), clipping(70_000)]).lines()[9..]
    == [
      "Recurring clipping, at 2 of 2 show changes, and 1 time elsewhere:",
      "  2027-01-07 23:00:00  (no show) -> Owls  #1",
      "  2027-01-07 23:00:09  Owls -> (no show)  #2, #3",
    ]
}
