// Finds a block of sound that repeats exactly, whatever its length and wherever it starts.
//
// A Finder handles blocks of up to `step` frames that go on for at least three steps. Any such
// stretch covers two whole steps, so it's enough to look for a period in the last two, once in each
// step, and then to follow that period back and forward to the very samples where it breaks.
import ./pcm { Frame }
import ./spans { Span }

// Within `span`, each frame is the same as the one that came `period` frames before it.
pub data Repeat { span: Span, period: Size }

// A block is silent unless one channel moves this far, which a tone at -60 dBFS just does.
const min_swing = 64

pub type Finder {
  min_period: Size,
  step: Size,
  recent: List<Frame> = [],  // from two steps before `searched`, to the last frame heard
  first: Size = 0,           // the position of recent[0]
  searched: Size = 0,        // the position where the last step ended
  current: Repeat? = none,   // it reaches `searched`, and may go on
  found: List<Repeat> = [],
}

// Makes a Finder for periods above `shorter_period`, and up to `max_period`.
pub fn Finder.new(shorter_period: Size, max_period: Size) -> Finder {
  require shorter_period < max_period

  Finder { min_period: shorter_period + 1, step: max_period }
}

pub fn Finder.listen(edit self, frames: [Frame]) {
  @recent.extend(frames)
  while @searched + @step <= @first + @recent.size {
    @searched += @step
    @follow(@searched)
    if @current is none and @searched >= 2 * @step { @current = @search() }
    @forget_before(@searched - 2 * @step)
  }
}

pub fn Finder.finish(take self) -> List<Repeat> {
  @follow(@first + @recent.size)
  @close()
  @found
}

// Extends the current repeat as far as `limit`, or closes it where it breaks.
fn Finder.follow(edit self, limit: Size) {
  repeat = @current else return
  end = @first + repeat_end(@recent[..limit - @first], repeat.span.end - @first, repeat.period)
  @current = Repeat { ..repeat, span: Span { start: repeat.span.start, end } }
  if end < limit { @close() }
}

fn Finder.close(edit self) {
  if @current.take() is some(repeat) and repeat.span.length() >= 3 * @step { @found.push(repeat) }
}

// Looks for a repeat that covers the last two steps.
fn Finder.search(self) -> Repeat? {
  frames = @recent[..@searched - @first]
  period = try shortest_period(frames[frames.size - 2 * @step..], @step)
  if period < @min_period or is_silent(frames[frames.size - period..]) { return none }
  Repeat { span: Span { start: @first + repeat_start(frames, period), end: @searched }, period }
}

fn Finder.forget_before(edit self, position: Int) {
  if position <= @first { return }
  @recent.remove_range(0, position - @first)
  @first = position
}

// The least shift, up to `limit`, that leaves `frames` matching themselves. This is Knuth, Morris
// and Pratt's table, so it takes linear time even for a block that's mostly zeros.
fn shortest_period(frames: [Frame], limit: Size) -> Size? {
  // For each prefix, the length of the longest shorter one that it ends with.
  var borders: List<u32> = [0], border = 0
  for at in 1..frames.size {
    while border > 0 and frames[at] != frames[border] { border = borders[border - 1] }
    if frames[at] == frames[border] { border += 1 }
    if at + 1 - border > limit { return none }
    borders.push(u32(border))
  }

  frames.size - border
}

// Where the repeat that ends `frames` begins.
fn repeat_start(frames: [Frame], period: Size) -> Size {
  var start = frames.size - period
  while start > 0 and frames[start - 1] == frames[start - 1 + period] { start -= 1 }
  start
}

// Where a repeat that has reached `from` ends.
fn repeat_end(frames: [Frame], from: Size, period: Size) -> Size {
  var end = from
  while end < frames.size and frames[end] == frames[end - period] { end += 1 }
  end
}

fn is_silent(block: [Frame]) -> Bool {
  not (swings(block.map(frame => frame.left)) or swings(block.map(frame => frame.right)))
}

fn swings(samples: [i16]) -> Bool {
  samples.min() is some(low) and samples.max() is some(high) and Int(high) - low >= min_swing
}
