// Listens to the recording once, from start to end, and collects what it finds.
import ./clipping
import ./meter
import ./pcm { Frame, Rate }
import ./quiet
import ./repeats
import ./spans { Bursts, Span }
import ./symptoms { Symptom }

// A symptom carries on across a pause this long, such as a breath between sentences.
const pause_seconds = 2
const canceling_seconds = 2
const lost_channel_seconds = 10

pub data Findings {
  length: Size,       // in frames
  stray_bytes: Size,  // of an incomplete last frame
  symptoms: List<Symptom>,
  quiet_passages: List<Span>,
}

// Whether every stuck buffer among `found` is really there in `sound`.
spec fn are_stuck_in(sound: [Frame], found: [Symptom]) -> Bool {
  every symptom in found {
    if symptom.kind == :stuck {
      symptom.period is some(period) and repeats.is_stuck(sound, symptom.span, period)
    }
  }
}

// All the detectors, which see the recording only as windows.
type Listener {
  position: Size = 0,
  levels: quiet.Levels,
  canceling: Bursts,
  lost_left: Bursts,
  lost_right: Bursts,
  clips: clipping.Finder,
  short_blocks: repeats.Finder,
  medium_blocks: repeats.Finder,
  long_blocks: repeats.Finder,
  heard: ProofOnly<List<Frame>> = proof_only([]),
}
  claim @short_blocks.heard == @heard
    and @medium_blocks.heard == @heard
    and @long_blocks.heard == @heard

fn Listener.new(rate: Rate) -> Listener {
  pause = pause_seconds * rate
  Listener {
    levels: quiet.Levels(rate),
    canceling: Bursts(pause, canceling_seconds * rate),
    lost_left: Bursts(pause, lost_channel_seconds * rate),
    lost_right: Bursts(pause, lost_channel_seconds * rate),
    clips: clipping.Finder(rate, pause),
    // A longer block has to go on for longer: one, three and six seconds.
    short_blocks: repeats.Finder(0, rate / 3),
    medium_blocks: repeats.Finder(rate / 3, rate),
    long_blocks: repeats.Finder(rate, 2 * rate),
  }
}

fn Listener.listen_to_all(edit self, frames: [Frame], window_size: Size) {
  claim @heard == old @heard + frames

  var at = 0
  while at < frames.size {
    window = frames[at..].first_items(window_size)
    @listen(window)
    at += window.size
  }
}

fn Listener.listen(edit self, window: [Frame]) {
  claim @heard == old @heard + window

  span = Span { start: @position, end: @position + window.size }
  reading = meter.measure(window)
  @levels.add(window, reading)
  if reading.is_canceling() { @canceling.mark(span) }
  if reading.lacks_left() { @lost_left.mark(span) }
  if reading.lacks_right() { @lost_right.mark(span) }
  @clips.listen(@position, window)
  @short_blocks.listen(window)
  @medium_blocks.listen(window)
  @long_blocks.listen(window)
  @position = span.end
  @heard = proof_only(@heard + window)
}

fn Listener.finish(take self, stray_bytes: Size) -> Findings {
  claim are_stuck_in(old @heard, result.symptoms)

  stretches = @levels.stretches()
  stuck = @short_blocks.finish() + @medium_blocks.finish() + @long_blocks.finish()
  found = stuck.map(repeat => Symptom { kind: :stuck, span: repeat.span, period: repeat.period })
    + symptoms.of_kind(:dead_air, stretches.lost)
    + symptoms.of_kind(:lost_left, @lost_left.finish())
    + symptoms.of_kind(:lost_right, @lost_right.finish())
    + symptoms.of_kind(:canceling, @canceling.finish())
    + symptoms.of_kind(:clipping, @clips.finish())
  Findings { length: @position, stray_bytes, symptoms: found, quiet_passages: stretches.quiet }
}

pub type Scanner {
  cutter: pcm.Cutter,
  listener: Listener,
  pub readonly input: ProofOnly<List<u8>> = proof_only([]),
}
  // The listener has heard the input's samples in order, apart from those that are pending.
  claim @cutter.window_bytes % pcm.frame_bytes == 0
  claim @input.size == pcm.frame_bytes * @listener.heard.size + @cutter.pending.size
  claim @input[pcm.frame_bytes * @listener.heard.size..] == @cutter.pending
  claim pcm.begins_with(@input, @listener.heard)

pub fn Scanner.new(rate: Rate) -> Scanner {
  claim result.input == []

  Scanner { cutter: pcm.Cutter(pcm.window_size(rate)), listener: Listener(rate) }
}

// Takes the next bytes of the recording, which may end anywhere.
pub fn Scanner.add(edit self, chunk: [u8]) {
  claim @input == old @input + chunk

  @input = proof_only(@input + chunk)
  frames = pcm.decode(@cutter.add(chunk))
  @listener.listen_to_all(frames, @cutter.window_bytes / pcm.frame_bytes)
}

pub fn Scanner.finish(take self) -> Findings {
  // Whatever the chunks were, a stuck buffer is reported only where the input's samples have one.
  claim every sound: List<Frame> {
    if pcm.encodes(old @input, sound) { are_stuck_in(sound, result.symptoms) }
  }

  Scanner { cutter, listener, .. } = take self
  var last = listener
  last.listen_to_all(pcm.decode(cutter.pending), cutter.window_bytes / pcm.frame_bytes)
  last.finish(cutter.pending.size % pcm.frame_bytes)
}
