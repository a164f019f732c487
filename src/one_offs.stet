// Lays the schedule's one-off shows over the grid's weekly ones.
import ./schedule { Schedule, Show, are_in_order }
import ./spans { includes, is_clear_of, lies_within }

// Each show of `dated` replaces weekly shows for just the time that it covers. The silences and
// tones of both apply.
pub fn lay_over(weekly: Schedule, dated: Schedule) -> Schedule {
  claim are_laid_over(weekly, dated, result)
  claim if are_in_order(weekly.shows) and are_in_order(dated.shows) { are_in_order(result.shows) }

  kept = left_of(weekly.shows, dated)
  prove every part in kept {
    every one_off in dated.shows { are_apart(part, one_off) }
  }

  Schedule {
    shows: by_start(kept + dated.shows),
    silences: weekly.silences + dated.silences,
    tones: weekly.tones + dated.tones,
  }
}

fn by_start(shows: [Show]) -> List<Show> {
  claim is_permutation(result, shows)
  claim if every j in 0..shows.size {
    every i in 0..j { are_apart(shows[i], shows[j]) }
  } {
    are_in_order(result)
  }

  shows.sorted_by(show => show.span.start)
}

// What the one-off shows leave of the weekly ones.
fn left_of(weekly: [Show], dated: Schedule) -> List<Show> {
  claim every part: Show {
    result.has(part) == any show in weekly { is_left_of(part, show, dated.shows) }
  }

  claim if are_in_order(weekly) { are_in_order(result) }

  var kept = List<Show>()
  for show in weekly { kept.append(parts_of(show, dated)) }
  kept
}

fn parts_of(show: Show, dated: Schedule) -> List<Show> {
  claim every part: Show { result.has(part) == is_left_of(part, show, dated.shows) }
  claim are_in_order(result)

  taken = dated.shows_during(show.span).map(one_off => one_off.span)
  show.span.without(taken).map(span => Show { title: show.title, span })
}

// Whether `plan` has just the one-off shows, what's left of the weekly ones, and all the rest.
pub spec fn are_laid_over(weekly: Schedule, dated: Schedule, plan: Schedule) -> Bool {
  (every part: Show {
    plan.shows.has(part)
      == (dated.shows.has(part) or any show in weekly.shows { is_left_of(part, show, dated.shows) })
  })
    and plan.silences == weekly.silences + dated.silences
    and plan.tones == weekly.tones + dated.tones
}

// Whether `part` is a whole stretch of `show` in which none of `one_offs` is on.
spec fn is_left_of(part: Show, show: Show, one_offs: [Show]) -> Bool {
  part.title == show.title
    and lies_within(part.span, show.span)
    and is_clear_of(part.span, one_offs.map(one_off => one_off.span))
    and (part.span.start == show.span.start or is_on(part.span.start - 1, one_offs))
    and (part.span.end == show.span.end or is_on(part.span.end, one_offs))
}

spec fn is_on(at: Int, shows: [Show]) -> Bool {
  any show in shows { includes(show.span, at) }
}

spec fn are_apart(a: Show, b: Show) -> Bool {
  a.span.end <= b.span.start or b.span.end <= a.span.start
}
