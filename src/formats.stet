// Recognizes the common kinds of audio file, so that they're refused. Compressed sound would be
// read as healthy noise, whatever was in it.

// Returns the format's name if the input starts as a common kind of audio file does.
pub fn recognize(start: [u8]) -> Str? {
  // Each version of ID3v2 marks an MP3, whatever the tag's length and whatever follows it.
  claim if start.size >= 4 and start.starts_with("ID3") and 2 <= start[3] <= 4 { result == "MP3" }

  if signatures.first_where(((magic, _)) => start.starts_with(magic)) is some((_, format)) {
    return format
  }

  if start.slice(4, 8) == "ftyp".bytes { return "M4A" }
  if has_mp3_frames(start) { "MP3" } else { none }
}

const signatures: List<(Text, Text)> = [
  ("RIFF", "WAV"),
  ("RF64", "WAV"),
  ("FORM", "AIFF"),
  ("fLaC", "FLAC"),
  ("OggS", "Ogg"),
  ("ID3\u{2}", "MP3"),
  ("ID3\u{3}", "MP3"),
  ("ID3\u{4}", "MP3"),
]

// MP3 that has no tag is known by its frames, since each one's header says where the next starts. A
// capture can begin in the middle of a frame, so the first may start anywhere in this many bytes.
const search_bytes = 4096

const header_bytes = 4
const max_frame_bytes = 1441

// This many bytes are enough to tell any of the formats.
pub const signature_bytes = search_bytes + 2 * max_frame_bytes + header_bytes

// A header has indexes into `bitrates` and `rates`. Its bitrate 0 gives no length, and 15 is
// invalid.
type Version {
  samples: Int,         // in a frame
  bitrates: [Int; 14],  // in kbit/s, from index 1
  rates: [Int; 3],
}

const mpeg1 = Version {
  samples: 1152,
  bitrates: [32, 40, 48, 56, 64, 80, 96, 112, 128, 160, 192, 224, 256, 320],
  rates: [44_100, 48_000, 32_000],
}

const mpeg2 = Version {
  samples: 576,
  bitrates: [8, 16, 24, 32, 40, 48, 56, 64, 80, 96, 112, 128, 144, 160],
  rates: [22_050, 24_000, 16_000],
}

// It takes three frames in a row, since raw samples often look like one header.
fn has_mp3_frames(bytes: [u8]) -> Bool {
  for first in 0..search_bytes {
    second = frame_end(bytes, first) else continue
    third = frame_end(bytes, second) else continue
    if frame_end(bytes, third) is not none { return true }
  }

  false
}

// Where the frame ends, if a header of MPEG-1 or MPEG-2 Layer III is at `start`.
fn frame_end(bytes: [u8], start: Int) -> Int? {
  header = Int(try bytes.be32(start))

  // These are the sync bits, the version and the layer, and then a bit for a checksum.
  version = match header >> 16 {
    0xfffa | 0xfffb => mpeg1
    0xfff2 | 0xfff3 => mpeg2
    else => return none
  }

  bitrate = try version.bitrates.get(((header >> 12) & 15) - 1)
  rate = try version.rates.get((header >> 10) & 3)
  padding = (header >> 9) & 1
  start + version.samples / 8 * 1000 * bitrate / rate + padding
}
