// Stretches of the recording, in whole sample positions.

// From `start` up to but not including `end`.
pub data Span { start: Int, end: Int } where start < end

pub fn Span.length(self) -> Int { @end - @start }

pub fn Span.overlaps(self, other: Span) -> Bool { @start < other.end and other.start < @end }

// The least span that covers both.
pub fn Span.hull(self, other: Span) -> Span {
  Span { start: min(@start, other.start), end: max(@end, other.end) }
}

pub spec fn includes(span: Span, at: Int) -> Bool { span.start <= at < span.end }

pub spec fn count_at(found: [Span], at: Int) -> Int { found.count(span => includes(span, at)) }

pub spec fn lies_within(inner: Span, outer: Span) -> Bool {
  outer.start <= inner.start and inner.end <= outer.end
}

// Whether `span` shares no position with any of `others`.
pub spec fn is_clear_of(span: Span, others: [Span]) -> Bool {
  every other in others { span.end <= other.start or other.end <= span.start }
}

// The parts of a span that are outside every hole. The holes may overlap, and be in any order.
pub fn Span.without(self, holes: [Span]) -> List<Span> {
  claim every piece in result { lies_within(piece, self) and is_clear_of(piece, holes) }

  // No position is in two pieces.
  claim every at: Int { count_at(result, at) <= 1 }

  // Nothing else is taken out, and what's left isn't cut up.
  claim every kept: Span {
    if lies_within(kept, self) and is_clear_of(kept, holes) {
      any piece in result { lies_within(kept, piece) }
    }
  }

  var pieces: List<Span> = [self]
  for hole in holes { pieces = all_around(pieces, hole) }
  pieces
}

fn all_around(pieces: [Span], hole: Span) -> List<Span> {
  claim every at: Int { count_at(result, at) <= count_at(pieces, at) }

  pieces.flat_map(piece => piece.around(hole))
}

fn Span.around(self, hole: Span) -> List<Span> {
  claim every at: Int {
    count_at(result, at) <= if includes(self, at) { 1 } else { 0 }
  }

  var sides = List<Span>()
  if @start < hole.start {
    sides.push(Span { start: @start, end: min(@end, hole.start) })
  }

  if hole.end < @end { sides.push(Span { start: max(@start, hole.end), end: @end }) }
  sides
}

// Gathers marks that come close together, and keeps the bursts in which they add up to enough.
pub type Bursts {
  max_gap: Int,
  min_marked: Int,
  current: Span? = none,
  marked: Int = 0,  // the frames of `current` that were marked
  found: List<Span> = [],
}

pub fn Bursts.new(max_gap: Int, min_marked: Int) -> Bursts { Bursts { max_gap, min_marked } }

// Marks have to come in the order of their ends. They may overlap.
pub fn Bursts.mark(edit self, span: Span) {
  if @current is some(burst) and span.start - burst.end <= @max_gap {
    @marked += span.end - max(span.start, burst.end)
    @current = burst.hull(span)
  } else {
    @close()
    @current = span
    @marked = span.length()
  }
}

fn Bursts.close(edit self) {
  if @current.take() is some(burst) and @marked >= @min_marked { @found.push(burst) }
}

pub fn Bursts.finish(take self) -> List<Span> {
  @close()
  @found
}
