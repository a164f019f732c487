// Stretches of the recording, in whole sample positions.

// From `start` up to but not including `end`.
pub data Span { start: Int, end: Int } where start < end

pub fn Span.length(self) -> Int { @end - @start }

pub fn Span.overlaps(self, other: Span) -> Bool { @start < other.end and other.start < @end }

// Gathers marks that come close together, and keeps the bursts in which they add up to enough.
pub type Bursts {
  max_gap: Int,
  min_marked: Int,
  current: Span? = none,
  marked: Int = 0,  // the frames of `current` that were marked
  found: List<Span> = [],
}

pub fn Bursts.new(max_gap: Int, min_marked: Int) -> Bursts { Bursts { max_gap, min_marked } }

// Marks have to come in the order of their ends. They may overlap.
pub fn Bursts.mark(edit self, span: Span) {
  if @current is some(burst) and span.start - burst.end <= @max_gap {
    @marked += span.end - max(span.start, burst.end)
    @current = Span { start: min(burst.start, span.start), end: span.end }
  } else {
    @close()
    @current = span
    @marked = span.length()
  }
}

fn Bursts.close(edit self) {
  if @current.take() is some(burst) and @marked >= @min_marked { @found.push(burst) }
}

pub fn Bursts.finish(take self) -> List<Span> {
  @close()
  @found
}
