import ./shorthand { span }

// Positions here are in hundredths of a second.
const rate = 100

fn missing(length: Size, until: Int, silences: [Span] = []) -> List<Span> {
  find(length, until, Schedule { shows: [], silences }, rate).map(gap => gap.span)
}

test "a recording has to be five seconds short" {
  expect missing(500, 1000) == [span(500, 1000)]
  expect missing(each(501, 999, 1000, 1001, 9000), 1000) == []
}

test "declared silence is cut out, however it's ordered or overlaps" {
  silences = [span(9000, 9900), span(3000, 4000), span(-100, 1500), span(2500, 3500)]
  expect missing(1000, 9500, silences) == [span(1500, 2500), span(4000, 9000)]
  expect missing(1000, 9500, [span(1000, 9500)]) == []
}

test "a silence that only touches the missing time takes none of it" {
  expect missing(1000, 2000, [span(0, 1000), span(2000, 3000)]) == [span(1000, 2000)]
}

test "what a silence leaves has to last five seconds by itself" {
  expect missing(1000, 4000, [span(1499, 3500)]) == [span(3500, 4000)]
  expect missing(1000, 4000, [span(1500, 3501)]) == [span(1000, 1500)]
}

test "a tone excuses no missing time" {
  plan = Schedule { shows: [], silences: [], tones: [span(0, 5000)] }
  expect find(1000, 4000, plan, rate) == [Gap { span: span(1000, 4000), shows: [] }]
}

test "each part has just the shows that were on during it" {
  shows = List.filled_by(6, at => Show { title: "{at}", span: span(1000 * at, 1000 * at + 1000) })
  found = find(1000, 5000, Schedule { shows, silences: [span(2001, 4000)] }, rate)
  expect found.map(gap => gap.shows.map(show => show.title).join(" ")) == ["1 2", "4"]
}
