// Tells a lost input from a quiet passage. Both are quiet, but a performance keeps changing its
// level, while a lost input leaves nothing, or a hiss or a hum that holds steady.
import ./meter
import ./pcm { Rate }
import ./spans { Bursts, Span }

pub const dead_air_seconds = 5
pub const passage_seconds = 10

const quiet = meter.power_at(-40.0)

// All levels below this count as the same, since none of them can be heard.
const inaudible = meter.power_at(-70.0)

// A steady level stays within 3 dB of where it began.
const steady_ratio = 2.0

// Some windows may stray, so that a tick or a record's run-out groove can't hide a lost input.
const stray_percent = 8

// An input is lost if its level stays steady for `seconds`, from a start below `ceiling`.
type Rule { ceiling: F64, seconds: Int }

// A louder sound is likelier to be a held note, so it has to last longer.
const rules: List<Rule> = [
  Rule { ceiling: meter.power_at(-50.0), seconds: dead_air_seconds },
  Rule { ceiling: quiet, seconds: 30 },
]

fn Rule.is_met_by(self, powers: [F64]) -> Bool {
  first = powers[0]
  first < @ceiling
    and is_near(powers[powers.size - 1], first)
    and 100 * powers.count(power => not is_near(power, first)) <= stray_percent * powers.size
}

fn is_near(power: F64, other: F64) -> Bool {
  (power <= other * steady_ratio) & (other <= power * steady_ratio)
}

// The loudness of each window so far.
pub type Levels { window: pcm.WindowSize, length: Size = 0, powers: List<F64> = [] }

pub fn Levels.new(rate: Rate) -> Levels { Levels { window: pcm.window_size(rate) } }

// Only the last window may be short.
pub fn Levels.add(edit self, frames: Size, reading: meter.Reading) {
  @powers.push(max(reading.loudness(), inaudible))
  @length += frames
}

pub data Stretches { lost: List<Span>, quiet: List<Span> }

pub fn Levels.stretches(self) -> Stretches {
  is_lost = lost_windows(@powers)
  var lost = Bursts(max_gap: 0, min_marked: 1)
  var passages = Bursts(max_gap: 0, min_marked: passage_seconds * pcm.windows_per_second * @window)
  for at, power in @powers {
    span = Span { start: at * @window, end: min((at + 1) * @window, @length) }
    if is_lost[at] { lost.mark(span) } else if power < quiet { passages.mark(span) }
  }

  Stretches { lost: lost.finish(), quiet: passages.finish() }
}

// For each window, whether it's part of some stretch that meets a rule.
fn lost_windows(powers: [F64]) -> List<Bool> {
  var is_lost = List.filled(powers.size, false)
  for rule in rules {
    count = rule.seconds * pcm.windows_per_second
    for end in count..=powers.size {
      if rule.is_met_by(powers[end - count..end]) { is_lost[end - count..end].fill(true) }
    }
  }

  is_lost
}
