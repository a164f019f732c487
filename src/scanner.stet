// Listens to the recording once, from start to end, and collects what it finds.
import ./clipping
import ./meter
import ./pcm { Frame, Rate }
import ./quiet
import ./repeats
import ./spans { Bursts, Span }
import ./symptoms { Symptom }

// A symptom carries on across a pause this long, such as a breath between sentences.
const pause_seconds = 2
const canceling_seconds = 2
const lost_channel_seconds = 10

pub data Findings {
  length: Size,       // in frames
  stray_bytes: Size,  // of an incomplete last frame
  symptoms: List<Symptom>,
  quiet_passages: List<Span>,
}

pub type Scanner {
  cutter: pcm.Cutter,
  position: Size = 0,
  levels: quiet.Levels,
  canceling: Bursts,
  lost_left: Bursts,
  lost_right: Bursts,
  clips: clipping.Finder,
  short_blocks: repeats.Finder,
  medium_blocks: repeats.Finder,
  long_blocks: repeats.Finder,
}

pub fn Scanner.new(rate: Rate) -> Scanner {
  pause = pause_seconds * rate
  Scanner {
    cutter: pcm.Cutter(pcm.window_size(rate)),
    levels: quiet.Levels(rate),
    canceling: Bursts(pause, canceling_seconds * rate),
    lost_left: Bursts(pause, lost_channel_seconds * rate),
    lost_right: Bursts(pause, lost_channel_seconds * rate),
    clips: clipping.Finder(rate, pause),
    // A longer block has to go on for longer: one, three and six seconds.
    short_blocks: repeats.Finder(0, rate / 3),
    medium_blocks: repeats.Finder(rate / 3, rate),
    long_blocks: repeats.Finder(rate, 2 * rate),
  }
}

// Takes the next bytes of the recording, which may end anywhere.
pub fn Scanner.add(edit self, chunk: [u8]) {
  windows = @cutter.add(chunk)
  for window in windows.chunks(@cutter.window_bytes) { @listen(pcm.decode(window)) }
}

fn Scanner.listen(edit self, window: [Frame]) {
  span = Span { start: @position, end: @position + window.size }
  reading = meter.measure(window)
  @levels.add(window, reading)
  if reading.is_canceling() { @canceling.mark(span) }
  if reading.lacks_left() { @lost_left.mark(span) }
  if reading.lacks_right() { @lost_right.mark(span) }
  @clips.listen(@position, window)
  @short_blocks.listen(window)
  @medium_blocks.listen(window)
  @long_blocks.listen(window)
  @position = span.end
}

pub fn Scanner.finish(take self) -> Findings {
  last_window = pcm.decode(@cutter.pending)
  if not last_window.is_empty() { @listen(last_window) }

  stretches = @levels.stretches()
  stuck = @short_blocks.finish() + @medium_blocks.finish() + @long_blocks.finish()
  found = stuck.map(repeat => Symptom { kind: :stuck, span: repeat.span, period: repeat.period })
    + symptoms.of_kind(:dead_air, stretches.lost)
    + symptoms.of_kind(:lost_left, @lost_left.finish())
    + symptoms.of_kind(:lost_right, @lost_right.finish())
    + symptoms.of_kind(:canceling, @canceling.finish())
    + symptoms.of_kind(:clipping, @clips.finish())
  Findings {
    length: @position,
    stray_bytes: @cutter.pending.size % pcm.frame_bytes,
    symptoms: found,
    quiet_passages: stretches.quiet,
  }
}
