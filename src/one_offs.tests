import ./shorthand { span }

fn of_shows(shows: [(Str, Int, Int)]) -> Schedule {
  Schedule {
    shows: shows.map(((title, start, end)) => Show { title, span: span(start, end) }),
    silences: [],
  }
}

test "a one-off show replaces weekly shows for just the time that it covers" {
  weekly = of_shows([("A", 0, 10), ("A", 10, 20), ("B", 20, 30), ("C", 30, 40)])
  expect lay_over(weekly, of_shows([("X", 2, 4), ("Y", 4, 5), ("Z", 15, 31), ("W", 50, 60)]))
    == of_shows([
      ("A", 0, 2),
      ("X", 2, 4),
      ("Y", 4, 5),
      ("A", 5, 10),
      ("A", 10, 15),
      ("Z", 15, 31),
      ("C", 31, 40),
      ("W", 50, 60),
    ])
  expect lay_over(weekly, of_shows([("X", 0, 40)])) == of_shows([("X", 0, 40)])
  expect lay_over(weekly, of_shows([])) == weekly and lay_over(of_shows([]), weekly) == weekly
}

test "silences and tones from both apply, whichever show is on" {
  (early, late) = (span(1, 5), span(3, 8))
  weekly = Schedule { ..of_shows([("A", 0, 10)]), silences: [early], tones: [late] }
  dated = Schedule { ..of_shows([("X", 0, 10)]), silences: [late], tones: [early] }
  expect lay_over(weekly, dated)
    == Schedule { shows: dated.shows, silences: [early, late], tones: [late, early] }
}
