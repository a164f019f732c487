// Listens to the recording once, from start to end, and collects what it finds.
import ./clipping
import ./levels { Levels }
import ./meter
import ./pcm { Frame, Rate }
import ./repeats
import ./spans { Bursts, Span }
import ./stretches { Stretches }
import ./symptoms { Symptom }

// A symptom carries on across a pause this long, such as a breath between sentences.
const pause_seconds = 2
const canceling_seconds = 2
const lost_channel_seconds = 10

pub data Findings {
  length: Size,       // in frames
  stray_bytes: Size,  // of an incomplete last frame
  symptoms: List<Symptom>,
  quiet_passages: List<Span>,
}

// Whether every stuck buffer among `found` is really there in `sound`.
spec fn are_stuck_in(sound: [Frame], found: [Symptom]) -> Bool {
  every symptom in found {
    if symptom.kind == :stuck {
      symptom.period is some(period) and repeats.is_stuck(sound, symptom.span, period)
    }
  }
}

// All the detectors, which see the recording only as windows.
type Listener {
  position: Size = 0,
  levels: Levels,
  canceling: Bursts,
  lost_left: Bursts,
  lost_right: Bursts,
  clips: clipping.Finder,
  short_blocks: repeats.Finder,
  medium_blocks: repeats.Finder,
  long_blocks: repeats.Finder,
  heard: ProofOnly<List<Frame>> = proof_only([]),
}
  claim @position == @heard.size
  claim @short_blocks.heard == @heard
    and @medium_blocks.heard == @heard
    and @long_blocks.heard == @heard

fn Listener.new(rate: Rate) -> Listener {
  pause = pause_seconds * rate
  Listener {
    levels: Levels(rate),
    canceling: Bursts(pause, canceling_seconds * rate),
    lost_left: Bursts(pause, lost_channel_seconds * rate),
    lost_right: Bursts(pause, lost_channel_seconds * rate),
    clips: clipping.Finder(rate, pause),
    // A longer block has to go on for longer: one, three and six seconds.
    short_blocks: repeats.Finder(0, rate / 3),
    medium_blocks: repeats.Finder(rate / 3, rate),
    long_blocks: repeats.Finder(rate, 2 * rate),
  }
}

// The findings in a whole recording, which is heard a window at a time from its first sample. No
// chunk comes into this. It's none only if a detector would panic.
spec fn findings_in(sound: [Frame], stray_bytes: Size, rate: Rate) -> Findings? {
  listener = try listener_after(sound, rate)
  listener.findings(stray_bytes)
}

spec fn listener_after(sound: [Frame], rate: Rate) -> Listener? {
  decreases sound.size

  if sound.size == 0 { return new_listener(rate) }
  last = (sound.size - 1) / window_frames(rate) * window_frames(rate)
  before = try listener_after(sound[..last], rate)
  before.after(sound[last..])
}

spec fn window_frames(rate: Rate) -> Int { (rate + 9) / 10 }

// These let a claim name what the real methods do.
fn new_listener(rate: Rate) -> Listener? { Listener(rate) }

fn Listener.after(self, window: [Frame]) -> Listener? {
  var next = copy self
  next.listen(window)
  next
}

fn Listener.findings(self, stray_bytes: Size) -> Findings? { (copy self).finish(stray_bytes) }

spec fn Listener.is_replayed(self, rate: Rate) -> Bool {
  listener_after(@heard, rate) is some(replayed) and identical(replayed, self)
}

fn Listener.listen_to_all(edit self, frames: [Frame], rate: Rate) {
  proved require @is_replayed(rate) and @heard.size % window_frames(rate) == 0
  claim @heard == old @heard + frames
  claim @is_replayed(rate)

  var at = 0
  while at < frames.size {
    invariant @is_replayed(rate) and @heard == old @heard + frames[..at]
    invariant at == frames.size or @heard.size % window_frames(rate) == 0

    window = frames[at..].first_items(pcm.window_size(rate))
    spec before = self
    @listen(window)
    prove before.after(window) is some(next) and identical(next, self)
    prove (@heard.size - 1) / window_frames(rate) * window_frames(rate) == before.heard.size
    at += window.size
  }
}

fn Listener.listen(edit self, window: [Frame]) {
  claim @heard == old @heard + window

  span = Span { start: @position, end: @position + window.size }
  reading = meter.measure(window)
  @levels.add(window, reading)
  if reading.is_canceling() { @canceling.mark(span) }
  if reading.lacks_left() { @lost_left.mark(span) }
  if reading.lacks_right() { @lost_right.mark(span) }
  @clips.listen(@position, window)
  @short_blocks.listen(window)
  @medium_blocks.listen(window)
  @long_blocks.listen(window)
  @position = span.end
  @heard = proof_only(@heard + window)
}

fn Listener.finish(take self, stray_bytes: Size) -> Findings {
  claim are_stuck_in(old @heard, result.symptoms)

  // The dead air and the quiet passages are passed on just as they were found.
  claim result.symptoms.filter(symptom => symptom.kind == :dead_air).map(symptom => symptom.span)
    == stretches.find(old @levels).dead_air
  claim result.quiet_passages == stretches.find(old @levels).quiet_passages

  Stretches { dead_air, quiet_passages } = stretches.find(@levels)
  stuck = @short_blocks.finish() + @medium_blocks.finish() + @long_blocks.finish()
  found = stuck.map(repeat => Symptom { kind: :stuck, span: repeat.span, period: repeat.period })
    + symptoms.of_kind(:dead_air, dead_air)
    + symptoms.of_kind(:lost_left, @lost_left.finish())
    + symptoms.of_kind(:lost_right, @lost_right.finish())
    + symptoms.of_kind(:canceling, @canceling.finish())
    + symptoms.of_kind(:clipping, @clips.finish())
  Findings { length: @position, stray_bytes, symptoms: found, quiet_passages }
}

pub type Scanner {
  pub readonly rate: Rate,
  cutter: pcm.Cutter,
  listener: Listener,
  pub readonly input: ProofOnly<List<u8>> = proof_only([]),
}
  // The listener has heard the input's samples in order, apart from those that are pending.
  claim @cutter.window_bytes == pcm.frame_bytes * window_frames(@rate)
  claim @input.size == pcm.frame_bytes * @listener.heard.size + @cutter.pending.size
  claim @input[pcm.frame_bytes * @listener.heard.size..] == @cutter.pending
  claim pcm.begins_with(@input, @listener.heard)
  // It has heard only whole windows, and nothing but those has shaped it.
  claim @listener.heard.size % window_frames(@rate) == 0 and @listener.is_replayed(@rate)

pub fn Scanner.new(rate: Rate) -> Scanner {
  claim result.input == [] and result.rate == rate

  Scanner { rate, cutter: pcm.Cutter(pcm.window_size(rate)), listener: Listener(rate) }
}

// Takes the next bytes of the recording, which may end anywhere.
pub fn Scanner.add(edit self, chunk: [u8]) {
  claim @input == old @input + chunk and @rate == old @rate

  @input = proof_only(@input + chunk)
  frames = pcm.decode(@cutter.add(chunk))
  @listener.listen_to_all(frames, @rate)
}

// Whether the findings are those that follow from the input's bytes and the rate alone, and have a
// stuck buffer only where the input's samples do.
pub spec fn is_scan_of(findings: Findings, input: [u8], rate: Rate) -> Bool {
  findings.length == input.size / 4
    and findings.stray_bytes == input.size % 4
    and every sound: List<Frame> {
      if pcm.encodes(input, sound) {
        findings_in(sound, input.size % 4, rate) == findings
          and are_stuck_in(sound, findings.symptoms)
      }
    }
}

pub fn Scanner.finish(take self) -> Findings {
  claim is_scan_of(result, old @input, old @rate)

  Scanner { rate, cutter, listener, .. } = take self
  var last = listener
  last.listen_to_all(pcm.decode(cutter.pending), rate)
  last.finish(cutter.pending.size % pcm.frame_bytes)
}
