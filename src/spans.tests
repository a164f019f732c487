import ./shorthand { span }

fn bursts_of(marks: [Span]) -> List<Span> {
  var bursts = Bursts(max_pause: 10, min_marked: 4)
  for mark in marks { bursts.mark(mark) }
  bursts.finish()
}

test "a burst goes on across a pause, up to the limit" {
  expect bursts_of([span(0, 2), span(12, 14)]) == [span(0, 14)]
  expect bursts_of([span(0, 4), span(15, 19)]) == [span(0, 4), span(15, 19)]
}

test "neither pauses nor overlaps count toward a burst" {
  expect bursts_of([span(0, 2), span(12, 13)]) == []
  expect bursts_of([span(0, 3), span(0, 3), span(1, 3)]) == []
}

test "holes may overlap, touch the edges or miss" {
  expect span(0, 20).without([span(12, 15), span(-5, 2), span(10, 13), span(20, 30)])
    == [span(2, 10), span(15, 20)]
  expect span(0, 20).without([span(0, 20)]) == []
}
