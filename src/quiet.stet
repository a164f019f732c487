// Tells a lost input from a quiet passage. Both are quiet, but a performance keeps changing, while
// a lost input leaves nothing, or a hiss or a hum that holds steady.
import ./meter
import ./pcm { Frame, Rate }
import ./spans { Bursts, Span }
import ./texture { Texture }

pub const dead_air_seconds = 5
pub const passage_seconds = 10

const quiet = meter.power_at(-40.0)

// All sounds below this count as the same, since none of them can be heard.
const inaudible = meter.power_at(-70.0)

// A steady sound keeps its texture. Its whole level may wander by 10 dB, as rumble's does.
const wander_ratio = 10.0

// Some windows may stray, so that a tick or a record's run-out groove can't hide a lost input.
const stray_percent = 8

// One window. Its texture is left blank if it's too loud to be part of a lost input.
type Sound { power: F64, texture: Texture }

fn Sound.is_as_loud_as(self, other: Sound) -> Bool {
  max(@power, other.power) <= wander_ratio * min(@power, other.power) or @is_inaudible_with(other)
}

fn Sound.is_inaudible_with(self, other: Sound) -> Bool { max(@power, other.power) < inaudible }

fn Sound.is_like(self, other: Sound) -> Bool {
  @is_inaudible_with(other) or (@is_as_loud_as(other) and @texture.is_like(other.texture))
}

// An input is lost if its sound stays steady for `seconds`, from a start below `ceiling`.
type Rule { ceiling: F64, seconds: Int }

// A louder sound is likelier to be a held note, so it has to last longer.
const rules: List<Rule> = [
  Rule { ceiling: meter.power_at(-50.0), seconds: dead_air_seconds },
  Rule { ceiling: quiet, seconds: 30 },
]

// The last window is checked so that the strays can't be the start of the sound that follows.
fn Rule.is_met_by(self, sounds: [Sound]) -> Bool {
  first = sounds[0]
  first.power < @ceiling
    and sounds[sounds.size - 1].is_as_loud_as(first)
    and 100 * sounds.count(sound => not sound.is_like(first)) <= stray_percent * sounds.size
}

// The sound of each window so far.
pub type Levels { window: pcm.WindowSize, length: Size = 0, sounds: List<Sound> = [] }

pub fn Levels.new(rate: Rate) -> Levels { Levels { window: pcm.window_size(rate) } }

// Only the last window may be short.
pub fn Levels.add(edit self, frames: [Frame], reading: meter.Reading) {
  power = reading.loudness()
  @sounds.push(Sound {
    power,
    texture: if power < quiet * wander_ratio {
      texture.of(frames, @window)
    } else {
      texture.blank()
    },
  })

  @length += frames.size
}

pub data Stretches { lost: List<Span>, quiet: List<Span> }

pub fn Levels.stretches(self) -> Stretches {
  is_lost = lost_windows(@sounds)
  var lost = Bursts(max_gap: 0, min_marked: 1)
  var passages = Bursts(max_gap: 0, min_marked: passage_seconds * pcm.windows_per_second * @window)
  for at, sound in @sounds {
    span = Span { start: at * @window, end: min((at + 1) * @window, @length) }
    if is_lost[at] { lost.mark(span) } else if sound.power < quiet { passages.mark(span) }
  }

  Stretches { lost: lost.finish(), quiet: passages.finish() }
}

// For each window, whether it's part of some stretch that meets a rule.
fn lost_windows(sounds: [Sound]) -> List<Bool> {
  var is_lost = List.filled(sounds.size, false)
  for rule in rules {
    count = rule.seconds * pcm.windows_per_second
    for end in count..=sounds.size {
      if rule.is_met_by(sounds[end - count..end]) { is_lost[end - count..end].fill(true) }
    }
  }

  is_lost
}
