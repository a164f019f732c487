// Listens to the recording once, from start to end, and collects what it finds.
import ./pcm { Frame, Rate }

pub data Findings {
  length: Size,       // in frames
  stray_bytes: Size,  // of an incomplete last frame
}

pub type Scanner { cutter: pcm.Cutter, position: Size = 0 }

pub fn Scanner.new(rate: Rate) -> Scanner { Scanner { cutter: pcm.Cutter(pcm.window_size(rate)) } }

// Takes the next bytes of the recording, which may end anywhere.
pub fn Scanner.add(edit self, chunk: [u8]) {
  windows = @cutter.add(chunk)
  for window in windows.chunks(@cutter.window_bytes) { @listen(pcm.decode(window)) }
}

fn Scanner.listen(edit self, window: [Frame]) { @position += window.size }

pub fn Scanner.finish(take self) -> Findings {
  last_window = pcm.decode(@cutter.pending)
  if not last_window.is_empty() { @listen(last_window) }

  Findings { length: @position, stray_bytes: @cutter.pending.size % pcm.frame_bytes }
}
