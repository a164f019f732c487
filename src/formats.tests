test recognize {
  "RIFF"     => "WAV"
  "RF64"     => "WAV"
  "FORM"     => "AIFF"
  "fLaC"     => "FLAC"
  "OggS"     => "Ogg"
  "ID3\u{3}" => "MP3"
  "ID3\u{4}" => "MP3"
  "RIF"      => none
  "ID3x"     => none
}

// A longer one would be noticed only if the first read happened to be long enough.
expect signatures.all(((magic, _)) => magic.size <= signature_bytes)

test "it's M4A if the fifth to eighth bytes are ftyp" (size: [u8; 4], rest: List<u8>) {
  expect recognize(concat([[0], size[1..], "ftyp", rest])) == "M4A"
  expect recognize(concat([each("", "123", "12345"), "ftyp", "M4A "])) is none
}

type BitrateCode = Int where 1 <= it <= 14
type RateCode = Int where 0 <= it <= 2

// The header of a Layer III frame. `flags` are the bits that have no bearing on its length.
data Header { is_mpeg1: Bool, bitrate: BitrateCode, rate: RateCode, is_padded: Bool, flags: u16 }

// A frame plays 1152 samples in MPEG-1 and 576 in MPEG-2, and has the bits that they take.
fn Header.frame(self) -> List<u8> {
  (samples, rates, kilobits) = if @is_mpeg1 {
    (
      1152,
      [44_100, 48_000, 32_000],
      [32, 40, 48, 56, 64, 80, 96, 112, 128, 160, 192, 224, 256, 320],
    )
  } else {
    (576, [22_050, 24_000, 16_000], [8, 16, 24, 32, 40, 48, 56, 64, 80, 96, 112, 128, 144, 160])
  }

  length = samples * 1000 * kilobits[@bitrate - 1] / (8 * rates[@rate]) + Int(@is_padded)
  var frame: List<u8> = [
    0xff,
    u8(0xf2 + 8 * Int(@is_mpeg1) + Int(@flags) / 512 % 2),
    u8(16 * @bitrate + 4 * @rate + 2 * Int(@is_padded) + Int(@flags) / 256 % 2),
    u8.wrap(@flags),
  ]
  frame.grow_to(length, 0x55)
  frame
}

type Offset = Int where 0 <= it < 4096

// The pieces one after another, between bytes that have no header of their own.
fn amid_samples(offset: Size, pieces: [List<u8>]) -> List<u8> {
  samples = List.filled(5000, u8(0x55))
  concat([samples[..offset], pieces.flat_map(piece => piece), samples])
}

test "it's MP3 if three frames follow each other, and not if only two do" (
  offset: Offset,
  headers: [Header; 3],
) {
  [a, b, c] = headers.map(header => header.frame()) else panic("there are three")
  expect recognize(amid_samples(offset, [a, b, c])) == "MP3"
  expect recognize(amid_samples(offset, [a, b])) is none
  expect recognize(amid_samples(offset, [a, b, [0], c])) is none
  expect recognize(amid_samples(offset, [a, [0], b, c])) is none
}

const longest = Header { is_mpeg1: true, bitrate: 14, rate: 2, is_padded: true, flags: 0 }

test "the first frame has to start in the first 4096 bytes" {
  frame = longest.frame()
  expect frame.size == 1441
  expect recognize(amid_samples(4095, [frame, frame, frame])[..].first_items(signature_bytes))
    == "MP3"
  expect recognize(amid_samples(4096, [frame, frame, frame])) is none
}

test "each of the three has to be a whole header of MPEG-1 or MPEG-2 Layer III" {
  var frames = List.filled(3, longest.frame())
  expect recognize(frames.flat_map(frame => frame)[..2 * 1441 + each(0..4)]) is none

  // No sync, MPEG-2.5, no version, other layers, and a bitrate or a rate that gives no length.
  (at, byte) = each(
    (0, 0xfe),
    (1, 0xda),
    (1, 0xe2),
    (1, 0xea),
    (1, 0xf8),
    (1, 0xfc),
    (1, 0xfe),
    (2, 0x0a),
    (2, 0xfa),
    (2, 0xee),
  )
  frames[each(0..3)][at] = u8(byte)
  expect recognize(amid_samples(0, frames)) is none
}
