// Finds a block of sound that repeats exactly, whatever its length and wherever it starts.
//
// A Finder handles blocks of up to `step` frames that go on for at least three steps. Any such
// stretch covers two whole steps, so it's enough to look for a period in the last two, once in each
// step, and then to follow that period back and forward to the very samples where it breaks.
import ./pcm { Frame }
import ./spans { Span }

// Within `span`, each frame is the same as the one that came `period` frames before it.
pub data Repeat { span: Span, period: Size }

// A block is silent unless one channel moves this far, which a tone at -60 dBFS just does.
const min_swing = 64

// One faint tick moves that far too, so the channel's power also has to reach -70 dBFS.
const full_scale_power = 32_768 * 32_768
const max_times_weaker = 10_000_000

spec fn repeats_exactly(sound: [Frame], start: Int, end: Int, period: Int) -> Bool {
  0 <= start
    and period >= 1
    and start + period <= end <= sound.size
    and every at in start + period..end { sound[at] == sound[at - period] }
}

spec fn swings_between(a: Frame, b: Frame) -> Bool {
  a.left - b.left >= 64 or a.right - b.right >= 64
}

// Whether the samples reach -70 dBFS, which is a ten-millionth of full power, without their offset.
spec fn reaches_hearing(samples: [i16]) -> Bool {
  total = samples.sum()
  squares = samples.sum(sample => Int(sample) * sample)
  10_000_000 * (samples.size * squares - total * total)
    >= 32_768 * 32_768 * samples.size * samples.size
}

spec fn is_audible(block: [Frame]) -> Bool {
  (any a in block {
    any b in block { swings_between(a, b) }
  })
    and (reaches_hearing(block.map(frame => frame.left))
      or reaches_hearing(block.map(frame => frame.right)))
}

spec fn repeats_audibly(sound: [Frame], span: Span, period: Int) -> Bool {
  repeats_exactly(sound, span.start, span.end, period)
    and is_audible(sound[span.start..span.start + period])
}

// Whether `sound` has a block there that isn't silent, and that plays exactly at least three times.
pub spec fn is_stuck(sound: [Frame], span: Span, period: Int) -> Bool {
  repeats_audibly(sound, span, period) and span.end - span.start >= 3 * period
}

pub type Finder {
  min_period: Size,
  step: Size,
  recent: List<Frame> = [],  // from two steps before `searched`, to the last frame heard
  first: Size = 0,           // the position of recent[0]
  searched: Size = 0,        // the position where the last step ended
  current: Repeat? = none,   // it reaches `searched`, and may go on
  found: List<Repeat> = [],
  pub readonly heard: ProofOnly<List<Frame>> = proof_only([]),
}
  claim @first <= @searched <= @heard.size and @recent == @heard[@first..]
  claim if @current is some(repeat) {
    repeats_audibly(@heard, repeat.span, repeat.period) and repeat.period <= @step
  }
  claim every repeat in @found { is_stuck(@heard, repeat.span, repeat.period) }

// Makes a Finder for periods above `shorter_period`, and up to `max_period`.
pub fn Finder.new(shorter_period: Size, max_period: Size) -> Finder {
  require shorter_period < max_period
  claim result.heard == []

  Finder { min_period: shorter_period + 1, step: max_period }
}

pub fn Finder.listen(edit self, frames: [Frame]) {
  claim @heard == old @heard + frames

  @recent.extend(frames)
  @heard = proof_only(@heard + frames)
  while @searched + @step <= @first + @recent.size {
    @searched += @step
    @follow(@searched)
    if @current is none and @searched >= 2 * @step { @current = @search() }
    @forget_old_frames()
  }
}

pub fn Finder.finish(take self) -> List<Repeat> {
  claim every repeat in result { is_stuck(old @heard, repeat.span, repeat.period) }

  @follow(@first + @recent.size)
  @close()
  @found
}

// Extends the current repeat as far as `limit`, or closes it where it breaks.
fn Finder.follow(edit self, limit: Size) {
  repeat = @current else return
  end = @first + repeat_end(@recent[..limit - @first], repeat.span.end - @first, repeat.period)
  @current = Repeat { ..repeat, span: Span { start: repeat.span.start, end } }
  if end < limit { @close() }
}

fn Finder.close(edit self) {
  if @current.take() is some(repeat) and repeat.span.length() >= 3 * @step { @found.push(repeat) }
}

// Looks for a repeat that covers the last two steps.
fn Finder.search(self) -> Repeat? {
  claim if result is some(repeat) {
    repeats_audibly(@heard, repeat.span, repeat.period) and repeat.period <= @step
  }

  frames = @recent[..@searched - @first]
  period = try shortest_period(frames[frames.size - 2 * @step..], @step)
  if period < @min_period { return none }

  start = repeat_start(frames, period)
  if is_silent(frames[start..start + period]) { return none }
  Repeat { span: Span { start: @first + start, end: @searched }, period }
}

fn Finder.forget_old_frames(edit self) {
  position = @searched - 2 * @step
  if position <= @first { return }
  @recent.remove_range(0, position - @first)
  @first = position
}

// The least shift, up to `limit`, that leaves `frames` matching themselves. This is Knuth, Morris
// and Pratt's table, so it takes linear time even for a block that's mostly zeros.
fn shortest_period(frames: [Frame], limit: Size) -> Size? {
  claim if result is some(period) and frames.size >= 2 { period <= limit }

  // For each prefix, the length of the longest shorter one that it ends with.
  var borders: List<u32> = [0], border = 0
  for at in 1..frames.size {
    while border > 0 and frames[at] != frames[border] { border = borders[border - 1] }
    if frames[at] == frames[border] { border += 1 }
    if at + 1 - border > limit { return none }
    borders.push(u32(border))
  }

  frames.size - border
}

// Where the repeat that ends `frames` begins.
fn repeat_start(frames: [Frame], period: Size) -> Size {
  claim if period >= 1 { repeats_exactly(frames, result, frames.size, period) }

  var start = frames.size - period
  while start > 0 and frames[start - 1] == frames[start - 1 + period] { start -= 1 }
  start
}

// Where a repeat that has reached `from` ends.
fn repeat_end(frames: [Frame], from: Size, period: Size) -> Size {
  claim from <= result <= max(from, frames.size)
  claim every at in from..result { at >= period and frames[at] == frames[at - period] }

  var end = from
  while end < frames.size and frames[end] == frames[end - period] { end += 1 }
  end
}

fn is_silent(block: [Frame]) -> Bool {
  claim result or is_audible(block)

  not (can_be_heard(block.map(frame => frame.left))
    or can_be_heard(block.map(frame => frame.right)))
}

fn can_be_heard(samples: [i16]) -> Bool { swings(samples) and has_power(samples) }

fn swings(samples: [i16]) -> Bool {
  samples.min() is some(low) and samples.max() is some(high) and Int(high) - low >= min_swing
}

fn has_power(samples: [i16]) -> Bool {
  claim result == reaches_hearing(samples)

  count = i128(samples.size)
  total = i128(samples.sum(sample => Int(sample)))
  squares = i128(samples.sum(sample => Int(sample) * sample))
  max_times_weaker * (count * squares - total * total) >= full_scale_power * count * count
}
