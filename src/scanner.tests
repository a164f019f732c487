import ./shorthand { symptom }
import ./sounds { hiss, inverted, looped, music, silence }
import ./symptoms { Kind }

fn scan(sound: [Frame], rate: Rate = sounds.rate) -> Findings {
  var scanner = Scanner(rate)
  scanner.add(sounds.encode(sound))
  scanner.finish()
}

// The symptoms of a sound that has two seconds of music on each side.
fn symptoms_amid_music(sound: [Frame]) -> List<Symptom> {
  scan(music(2000, seed: 8) + sound + music(2000, seed: 9)).symptoms
}

test "wide stereo and plain mono are both healthy" {
  expect symptoms_amid_music(music(12_000)) == []
  expect symptoms_amid_music(music(12_000).map(frame => Frame { ..frame, right: frame.left })) == []
}

test "channels that cancel for two seconds are a symptom" {
  expect symptoms_amid_music(inverted(music(2000))) == [symptom(:canceling, 2000, 4000)]
  expect symptoms_amid_music(inverted(music(1900))) == []
}

test "canceling speech is one symptom, despite its pauses" {
  speech = inverted(music(1000)) + silence(1500) + inverted(music(1000, seed: 3))
  expect symptoms_amid_music(speech) == [symptom(:canceling, 2000, 5500)]
}

test "opposite hiss that nobody can hear isn't canceling" {
  expect symptoms_amid_music(inverted(hiss(4000, -60.0))) == []
}

test "a channel that's missing for ten seconds is lost" {
  expect symptoms_amid_music(music(10_000).map(frame => Frame { ..frame, left: 0 }))
    == [symptom(:lost_left, 2000, 12_000)]
  expect symptoms_amid_music(music(10_000).map(frame => Frame { ..frame, right: 500 }))
    == [symptom(:lost_right, 2000, 12_000)]
  expect symptoms_amid_music(music(9900).map(frame => Frame { ..frame, left: 0 })) == []
}

test "a symptom can run to the last sample of an incomplete window" {
  expect scan(inverted(music(2345))).symptoms == [symptom(:canceling, 0, 2345)]
}

fn on_left(samples: [i16]) -> List<Frame> { samples.map(left => Frame { left, right: 0 }) }

test "clipping is found to the sample, even across two windows" {
  expect symptoms_amid_music(music(98) + on_left([32767; 5])) == [symptom(:clipping, 2098, 2103)]
  expect symptoms_amid_music(List.filled(5, Frame { left: 0, right: -32768 }))
    == [symptom(:clipping, 2000, 2005)]
}

test "flat tops add up to a burst" {
  top = on_left([32767; 3])
  expect symptoms_amid_music(top) == []
  expect symptoms_amid_music(top + music(2000) + top) == [symptom(:clipping, 2000, 4006)]
  expect symptoms_amid_music(top + music(2001) + top) == []
}

test "peaks that only touch full scale aren't clipping" {
  expect symptoms_amid_music(on_left([32767, 32767, -32768, -32768, 32767, 32767, -32768])) == []
  expect symptoms_amid_music(on_left([32766; 10])) == []
}

test "dead air can fill the whole recording" {
  expect scan(silence(6543)).symptoms == [symptom(:dead_air, 0, 6543)]
}

test "a quiet passage isn't a symptom" {
  findings = scan(music(12_000, -55.0))
  expect findings.symptoms == [] and findings.quiet_passages == [Span { start: 0, end: 12_000 }]
}

test "a stuck buffer is found to the sample, once it has lasted long enough for its size" {
  (period, needed) =
    each((37, 999), (333, 999), (334, 3000), (1000, 3000), (1001, 6000), (2000, 6000))
  lead = each(0, 1, 331, 777, 1999)
  block = music(period, seed: 5)
  expect symptoms_amid_music(music(lead) + looped(block, needed))
    == [Symptom { ..symptom(:stuck, 2000 + lead, 2000 + lead + needed), period }]
  expect symptoms_amid_music(music(lead) + looped(block, needed - 1)) == []
}

test "a loop that's off by one bit isn't a stuck buffer" {
  var sound = looped(music(100), 5000)
  for at in 0..5000 by 701 { sound[at].right ^= 1 }
  expect symptoms_amid_music(sound) == []
}

test "a silent loop is dead air, and not a stuck buffer" {
  expect symptoms_amid_music(looped(hiss(100, -70.0), 6000)) == [symptom(:dead_air, 2000, 8000)]
}

test "a loop of faint ticks is silence too, though they span 64 values" {
  block = on_left([64]) + silence(99)  // This is -74 dBFS.
  expect symptoms_amid_music(looped(block, 6000)) == [symptom(:dead_air, 2000, 8000)]
}

test "a block has to reach -70 dBFS, in either channel and whatever its offset" {
  rest = Frame { left: 9000, right: -9000 }
  tick = each(Frame { ..rest, left: 9064 }, Frame { ..rest, right: -9064 })
  expect symptoms_amid_music(looped([tick] + List.filled(36, rest), 2000))
    == [Symptom { ..symptom(:stuck, 2000, 4000), period: 37 }]
  expect symptoms_amid_music(looped([tick] + List.filled(37, rest), 2000)) == []
}

test "the loudest and longest block is measured without overflow" {
  rate = 384_000
  block = List.filled(rate, Frame { left: 32766, right: 0 })
    + List.filled(rate, Frame { left: -32766, right: 0 })
  expect scan(looped(block, 6 * rate), rate).spans_of(:stuck) == [Span { start: 0, end: 6 * rate }]
}

test "the findings don't depend on the chunks" (sizes: List<u16>) {
  bytes = sounds.encode(
    music(1234) + looped(music(77), 1500) + silence(5200) + inverted(music(2100)) + music(999, -3.0)
  ) + [7]
  var whole = Scanner(sounds.rate), pieces = Scanner(sounds.rate), at = 0
  whole.add(bytes)
  for size in sizes {
    chunk = bytes[at..].first_items(size)
    pieces.add(chunk)
    at += chunk.size
  }

  for byte in bytes[at..] { pieces.add([byte]) }

  findings = whole.finish()
  expect findings.symptoms.map(found => found.kind) == [:stuck, :dead_air, :canceling, :clipping]
  expect pieces.finish() == findings
}

test "the limits for a stuck buffer follow the rate" {
  rate = 2205
  (period, needed) =
    each((735, rate), (736, 3 * rate), (rate, 3 * rate), (rate + 1, 6 * rate), (2 * rate, 6 * rate))
  block = music(period)
  expect scan(looped(block, needed), rate).symptoms
    == [Symptom { ..symptom(:stuck, 0, needed), period }]
  expect scan(looped(block, needed - 1), rate).symptoms == []
}

test "silence is dead air to within a window, at any rate and wherever it starts" (
  slow_rate: SlowRate,
  lead: u8,
  extra: u8,
) {
  // This much has 50 whole windows in it, wherever it starts.
  window = slow_rate.ceil_div(10)
  end = lead + 51 * window + extra
  findings = scan(hiss(lead, -10.0) + silence(end - lead) + hiss(slow_rate, -10.0), slow_rate)
  expect findings.quiet_passages == [] and findings.symptoms.map(found => found.kind) == [:dead_air]
  span = findings.symptoms[0].span
  expect (span.start - lead).abs() < window and (span.end - end).abs() < window
}

// Low enough to be cheap. Most of these don't divide into tenths of a second.
type SlowRate = Int where 100 <= it <= 1500
type Trouble = healthy | silent | stuck | canceling | no_left | no_right | loud | pinned
type Tenths = Int where 0 <= it <= 120
data Scene { trouble: Trouble, tenths: Tenths, extra: u8 }
type Scenes = List<Scene> where it.size <= 8

fn Scene.sound(self, rate: Rate, seed: u64) -> List<Frame> {
  length = @tenths * rate / 10 + @extra
  match @trouble {
    :healthy => music(length, seed: seed)
    :silent => silence(length)
    :stuck => looped(music(1 + Int(@extra), seed: seed), length)
    :canceling => inverted(music(length, seed: seed))
    :no_left => music(length, seed: seed).map(frame => Frame { ..frame, left: 0 })
    :no_right => music(length, seed: seed).map(frame => Frame { ..frame, right: 0 })
    :loud => hiss(length, -3.5, seed)
    :pinned => List.filled(@extra % 12, Frame { left: 0, right: -32767 })
  }
}

// The stretches in which marked samples are at most 2 s apart, and add up to `needed`.
fn plain_bursts(is_marked: [Bool], rate: Rate, needed: Int) -> List<Span> {
  var groups = List<List<Int>>()
  for at, mark in is_marked {
    if not mark { continue }
    if groups.last()?.last() is some(previous) and at - previous - 1 <= 2 * rate {
      groups[groups.size - 1].push(at)
    } else {
      groups.push([at])
    }
  }

  groups
    .filter(marks => marks.size >= needed)
    .map(marks => Span { start: marks[0], end: marks[marks.size - 1] + 1 })
}

// Marks each sample that's one of three in a row at the same end of a channel's range.
fn flat_tops(sound: [Frame]) -> List<Bool> {
  var is_marked = List.filled(sound.size, false)
  for end in 3..=sound.size {
    three = sound[end - 3..end]
    if three.all(frame => frame.left >= 32767)
        or three.all(frame => frame.left <= -32767)
        or three.all(frame => frame.right >= 32767)
        or three.all(frame => frame.right <= -32767) {
      is_marked[end - 3..end].fill(true)
    }
  }

  is_marked
}

fn marked_windows(sound: [Frame], rate: Rate, is_faulty: fn(meter.Reading) -> Bool) -> List<Bool> {
  var is_marked = List<Bool>()
  for window in sound.chunks(rate.ceil_div(10)) {
    is_marked.grow_by(window.size, is_faulty(meter.measure(window)))
  }

  is_marked
}

fn Findings.spans_of(self, kind: Kind) -> List<Span> {
  @symptoms.filter(found => found.kind == kind).map(found => found.span)
}

test "clipping and channel faults are those of a plain model, at any rate" (
  scenes: Scenes,
  rate: SlowRate,
) {
  var sound = List<Frame>()
  for at, scene in scenes { sound.append(scene.sound(rate, u64(at))) }

  findings = scan(sound, rate)
  expect findings.spans_of(:clipping) == plain_bursts(flat_tops(sound), rate, rate.ceil_div(200))
  expect findings.spans_of(:canceling)
    == plain_bursts(marked_windows(sound, rate, one => one.is_canceling()), rate, 2 * rate)
  expect findings.spans_of(:lost_left)
    == plain_bursts(marked_windows(sound, rate, one => one.lacks_left()), rate, 10 * rate)
  expect findings.spans_of(:lost_right)
    == plain_bursts(marked_windows(sound, rate, one => one.lacks_right()), rate, 10 * rate)

  // No two symptoms of a kind are the same, and all are inside the recording.
  for found in findings.symptoms {
    expect 0 <= found.span.start and found.span.end <= sound.size
    expect findings.spans_of(found.kind).count(span => span == found.span) == 1
  }
}
