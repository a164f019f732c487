// Stretches of the recording, in whole sample positions.

// From `start` up to but not including `end`.
pub data Span { start: Int, end: Int } where start < end

pub fn Span.length(self) -> Int { @end - @start }

pub fn Span.overlaps(self, other: Span) -> Bool { @start < other.end and other.start < @end }

// The least span that covers both.
pub fn Span.hull(self, other: Span) -> Span {
  Span { start: min(@start, other.start), end: max(@end, other.end) }
}

// The least span that covers them all, if there are any.
pub fn hull_of(found: [Span]) -> Span? {
  first = try found.min_by(span => span.start)
  last = try found.max_by(span => span.end)
  first.hull(last)
}

pub spec fn includes(span: Span, at: Int) -> Bool { span.start <= at < span.end }

pub spec fn count_at(found: [Span], at: Int) -> Int { found.count(span => includes(span, at)) }

pub spec fn lies_within(inner: Span, outer: Span) -> Bool {
  outer.start <= inner.start and inner.end <= outer.end
}

// Whether `span` shares no position with any of `others`.
pub spec fn is_clear_of(span: Span, others: [Span]) -> Bool {
  every other in others { span.end <= other.start or other.end <= span.start }
}

// Whether each end of `piece` is an end of `whole`, or touches a hole.
pub spec fn is_bounded_by(piece: Span, whole: Span, holes: [Span]) -> Bool {
  (piece.start == whole.start or any hole in holes { hole.end == piece.start })
    and (piece.end == whole.end or any hole in holes { hole.start == piece.end })
}

// The parts of a span that are outside every hole. The holes may overlap, and be in any order.
pub fn Span.without(self, holes: [Span]) -> List<Span> {
  claim every piece in result { lies_within(piece, self) and is_clear_of(piece, holes) }

  // No position is in two pieces.
  claim every at: Int { count_at(result, at) <= 1 }

  // Nothing else is taken out, and what's left isn't cut up.
  claim every kept: Span {
    if lies_within(kept, self) and is_clear_of(kept, holes) {
      any piece in result { lies_within(kept, piece) }
    }
  }

  // The pieces are in order, and each is as long as it can be.
  claim are_separate(result)
  claim every piece in result { is_bounded_by(piece, self, holes) }

  var pieces: List<Span> = [self]
  for hole in holes { pieces = all_around(pieces, hole) }
  pieces
}

// Whether each of its positions is in one of `covers`, which may overlap, and be in any order.
pub fn Span.is_covered_by(self, covers: [Span]) -> Bool {
  claim result == every at in @start..@end { is_covered(at, covers) }

  near = covers.filter(cover => cover.overlaps(self))
  uncovered = @without(near)
  prove every at in @start..@end {
    is_covered(at, covers)
      or lies_within(Span { start: at, end: at + 1 }, self)
        and is_clear_of(Span { start: at, end: at + 1 }, near)
  }

  prove every piece in uncovered { not is_covered(piece.start, covers) }
  uncovered.is_empty()
}

fn all_around(pieces: [Span], hole: Span) -> List<Span> {
  claim every at: Int { count_at(result, at) <= count_at(pieces, at) }
  claim if are_separate(pieces) { are_separate(result) }

  pieces.flat_map(piece => piece.around(hole))
}

fn Span.around(self, hole: Span) -> List<Span> {
  claim every at: Int {
    count_at(result, at) <= if includes(self, at) { 1 } else { 0 }
  }

  var sides = List<Span>()
  if @start < hole.start {
    sides.push(Span { start: @start, end: min(@end, hole.start) })
  }

  if hole.end < @end { sides.push(Span { start: max(@start, hole.end), end: @end }) }
  sides
}

// Each longest stretch of flags that are set.
pub fn runs(flags: [Bool]) -> List<Span> {
  claim are_runs_of(flags, result)

  var found = List<Span>()
  for at, is_set in flags {
    if not is_set { continue }
    if found.last() is some(run) and run.end == at {
      found[found.size - 1] = Span { start: run.start, end: at + 1 }
    } else {
      found.push(Span { start: at, end: at + 1 })
    }
  }

  found
}

// Also sets each stretch of up to `max_between` flags that lies between two set ones.
pub fn bridged(flags: [Bool], max_between: Size) -> List<Bool> {
  claim result.size == flags.size
  claim every at in 0..flags.size { result[at] == is_bridged(at, flags, flags.size, max_between) }

  var filled = copy flags, previous: Int? = none
  for done, is_set in flags {
    invariant if previous is some(last) { 0 <= last < done and flags[last] }
    invariant every at in (previous else -1) + 1..done { not flags[at] }
    invariant every at in 0..flags.size {
      filled[at] == (flags[at] or is_bridged(at, flags, done, max_between))
    }

    if not is_set { continue }
    if previous is some(last) and done - last - 1 <= max_between { filled[last..done].fill(true) }
    previous = done
  }

  filled
}

// Whether `at` is at or between two set flags before `end`, with at most `max_between` between
// them.
spec fn is_bridged(at: Int, flags: [Bool], end: Int, max_between: Int) -> Bool {
  any before in 0..at + 1 {
    any after in at..min(end, flags.size) {
      flags[before] and flags[after] and after - before - 1 <= max_between
    }
  }
}

pub spec fn are_runs_of(flags: [Bool], found: [Span]) -> Bool {
  (every run in found { 0 <= run.start and run.end <= flags.size })
    and (every at in 0..flags.size { flags[at] == is_covered(at, found) })
    and are_separate(found)
}

pub spec fn is_covered(at: Int, found: [Span]) -> Bool {
  any span in found { includes(span, at) }
}

// Whether the spans are in order, and neither overlap nor touch.
pub spec fn are_separate(found: [Span]) -> Bool {
  every j in 0..found.size {
    every i in 0..j { found[i].end < found[j].start }
  }
}

// Gathers marks that come close together, and keeps the bursts in which they add up to enough.
pub type Bursts {
  max_pause: Int,
  min_marked: Int,
  current: Span? = none,
  marked: Int = 0,  // the frames of `current` that were marked
  found: List<Span> = [],
}

pub fn Bursts.new(max_pause: Int, min_marked: Int) -> Bursts { Bursts { max_pause, min_marked } }

// Marks have to come in the order of their ends. They may overlap.
pub fn Bursts.mark(edit self, span: Span) {
  if @current is some(burst) and span.start - burst.end <= @max_pause {
    @marked += span.end - max(span.start, burst.end)
    @current = burst.hull(span)
  } else {
    @close()
    @current = span
    @marked = span.length()
  }
}

fn Bursts.close(edit self) {
  if @current.take() is some(burst) and @marked >= @min_marked { @found.push(burst) }
}

pub fn Bursts.finish(take self) -> List<Span> {
  @close()
  @found
}

pub proof fn lies_in_one(span: Span, found: [Span]) {
  require are_separate(found) and every at in span.start..span.end { is_covered(at, found) }
  claim any outer in found { lies_within(span, outer) }

  prove every outer in found {
    if includes(outer, span.start) {
      not is_covered(outer.end, found) and lies_within(span, outer)
    }
  }
}
