// With so few frames, repeats arise by chance, and lie inside each other.
table Tone | frame: Frame {
  zero     | Frame { left: 0, right: 0 }
  faint    | Frame { left: 63, right: 0 }
  left     | Frame { left: 64, right: 0 }
  right    | Frame { left: 0, right: -64 }
}

type Period = Int where 1 <= it <= 6
type Length = Int where 0 <= it <= 30
data Loop { block: [Tone; 6], period: Period, length: Length }

fn find(frames: [Frame], shorter_period: Size, max_period: Size, piece: Size) -> List<Repeat> {
  var finder = Finder(shorter_period, max_period)
  for part in frames.chunks(piece) { finder.listen(part) }
  finder.finish()
}

// Tries every start and every period.
fn plain_find(frames: [Frame], shorter_period: Size, max_period: Size) -> List<Repeat> {
  var found = List<Repeat>()
  for start in 0..frames.size {
    for period in 1..=max_period {
      var end = start + period
      while end < frames.size and frames[end] == frames[end - period] { end += 1 }
      if end - start < 3 * max_period { continue }

      block = frames[start..start + period]
      is_whole = start == 0 or frames[start - 1] != frames[start - 1 + period]
      is_heard = block.any(a => block.any(b => a.left - b.left >= 64 or a.right - b.right >= 64))
      if is_whole and is_heard and period > shorter_period {
        found.push(Repeat { span: Span { start, end }, period })
      }

      break
    }
  }

  found
}

test "it finds just what a search of every start and period finds" (
  loops: List<Loop>,
  max_period: Period,
  piece: Period,
) {
  frames =
    loops.flat_map(part => List.filled_by(part.length, at => part.block[at % part.period].frame))
  for shorter_period in 0..max_period {
    expect find(frames, shorter_period, max_period, piece * piece)
      == plain_find(frames, shorter_period, max_period)
  }
}

test "it agrees with that search on every short input of two tones" {
  for bits in 0..1 << 13 {
    frames = List.filled_by(13, at => if ((bits >> at) & 1) == 1 {
      Tone.left.frame
    } else {
      Tone.zero.frame
    })

    for max_period in 2..=4 {
      expect find(frames, 0, max_period, 5) == plain_find(frames, 0, max_period)
    }
  }
}
