// The header that turns raw 16-bit mono samples into a WAV file.
import ./audio { Rate }
import ./runs { sample_bytes }

pub const header_bytes = 44

// A player takes just this many samples from after the header, as 16-bit mono at this rate.
pub spec fn describes(bytes: [u8], sample_count: Int, rate: Rate) -> Bool {
  bytes.size == 44
    and bytes[..4] == "RIFF"
    and bytes.le32(4) == 36 + 2 * sample_count
    and bytes[8..16] == "WAVEfmt "
    and bytes.le32(16) == 16
    and bytes.le16(20) == 1
    and bytes.le16(22) == 1
    and bytes.le32(24) == rate
    and bytes.le32(28) == 2 * rate
    and bytes.le16(32) == 2
    and bytes.le16(34) == 16
    and bytes[36..40] == "data"
    and bytes.le32(40) == 2 * sample_count
}

// Returns none if there are more samples than a WAV file can hold.
pub fn header(sample_count: Size, rate: Rate) -> List<u8>? {
  claim (result is none) == (36 + 2 * sample_count >= 1 << 32)
  claim if result is some(bytes) { describes(bytes, sample_count, rate) }

  data_bytes = sample_count * sample_bytes
  var out = copy "RIFF".bytes
  out.put_le32(try u32.of(header_bytes - 8 + data_bytes))
  out.extend("WAVEfmt ")
  out.put_le32(16)  // the size of this chunk
  out.put_le16(1)   // PCM
  out.put_le16(1)   // channels
  out.put_le32(u32(rate))
  out.put_le32(u32(rate * sample_bytes))
  out.put_le16(sample_bytes)
  out.put_le16(sample_bytes * 8)
  out.extend("data")
  out.put_le32(u32(data_bytes))
  out
}

pub fn has_header(bytes: [u8]) -> Bool {
  ["RIFF", "RIFX", "RF64", "BW64"].any(kind => bytes.starts_with(kind))
    and bytes.size >= 12
    and bytes[8..].starts_with("WAVE")
}

expect header(3, 48_000) is some(bytes) and bytes.size == header_bytes and has_header(bytes)
expect header(2_147_483_629, 48_000) is not none
expect header(2_147_483_630, 48_000) is none

test "every kind of WAV file is recognized" {
  expect has_header("{each("RIFF", "RIFX", "RF64", "BW64")}sizeWAVE")
}
