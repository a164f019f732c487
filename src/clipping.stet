// Finds waveforms that have been flattened against full scale.
import ./pcm { Frame, Rate }
import ./spans { Bursts, Span }

const full_scale = 32_767

// A clean peak can touch full scale, but doesn't stay there for this many samples.
const flat_top_samples = 3

// One flat top is hard to hear, so a burst of them has to add up to this.
const burst_ms = 5

// How many samples in a row a channel has spent at one end of its range.
type Streak { sign: i16 = 0, samples: Size = 0 }

fn is_pinned(sample: i16) -> Bool { (sample >= full_scale) | (sample <= -full_scale) }

fn Streak.after(self, sample: i16) -> Streak {
  if not is_pinned(sample) { return Streak {} }
  Streak { sign: sample.sign(), samples: if sample.sign() == @sign { @samples + 1 } else { 1 } }
}

pub type Finder { left: Streak = Streak {}, right: Streak = Streak {}, bursts: Bursts }

pub fn Finder.new(rate: Rate, max_pause: Int) -> Finder {
  Finder { bursts: Bursts(max_pause, (burst_ms * rate).ceil_div(1000)) }
}

// `position` is that of the window's first frame.
pub fn Finder.listen(edit self, position: Size, window: [Frame]) {
  for offset, frame in window {
    @left = @left.after(frame.left)
    @right = @right.after(frame.right)
    if max(@left.samples, @right.samples) >= flat_top_samples {
      end = position + offset + 1
      @bursts.mark(Span { start: end - flat_top_samples, end })
    }
  }
}

pub fn Finder.finish(take self) -> List<Span> { @bursts.finish() }
