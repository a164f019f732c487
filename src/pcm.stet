// Turns raw bytes, which arrive in chunks of any size, into stereo frames.

// Frames in a second.
pub type Rate = Int where 100 <= it <= 384_000, "must be from 100 to 384000"

// One sample of each channel. A position in the recording is a count of frames.
pub data Frame { left: i16, right: i16 }

pub const frame_bytes = 4

// The recording is measured in windows of a tenth of a second.
pub const windows_per_second = 10
pub const max_window_frames = 38_400
pub type WindowSize = Int where 1 <= it <= max_window_frames

pub fn window_size(rate: Rate) -> WindowSize { rate.ceil_div(windows_per_second) }

pub fn windows_in(seconds: Size) -> Size { seconds * windows_per_second }

// The signed little-endian number in two bytes.
spec fn sample_of(low: u8, high: u8) -> Int {
  Int(low) + 256 * (if high < 128 { Int(high) } else { Int(high) - 256 })
}

// Whether `frames` are all the whole frames in `bytes`.
pub spec fn encodes(bytes: [u8], frames: [Frame]) -> Bool {
  frames.size == bytes.size / 4 and begins_with(bytes, frames)
}

pub spec fn begins_with(bytes: [u8], frames: [Frame]) -> Bool {
  frames.size <= bytes.size / 4 and every i in 0..frames.size {
    frames[i].left == sample_of(bytes[4 * i], bytes[4 * i + 1])
      and frames[i].right == sample_of(bytes[4 * i + 2], bytes[4 * i + 3])
  }
}

// Reads interleaved signed 16-bit little-endian samples, and leaves out an incomplete last frame.
pub fn decode(bytes: [u8]) -> List<Frame> {
  claim encodes(bytes, result)

  List.filled_by(bytes.size / frame_bytes, i => Frame {
    left: i16.wrap(bytes.load_le16(frame_bytes * i)),
    right: i16.wrap(bytes.load_le16(frame_bytes * i + 2)),
  })
}

// Cuts the input into windows at fixed positions, so that nothing after it sees the chunks.
pub type Cutter { pub readonly window_bytes: Size, pub readonly pending: List<u8> }
  claim @pending.size < @window_bytes

pub fn Cutter.new(window: WindowSize) -> Cutter {
  Cutter { window_bytes: window * frame_bytes, pending: [] }
}

// Returns the bytes of the windows that this chunk completes, and keeps the rest for later.
pub fn Cutter.add(edit self, chunk: [u8]) -> List<u8> {
  claim result + @pending == old @pending + chunk
  claim result.size % @window_bytes == 0

  var whole = replace(edit @pending, [])
  whole.extend(chunk)
  @pending = whole.split_off(whole.size - whole.size % @window_bytes)
  whole
}
