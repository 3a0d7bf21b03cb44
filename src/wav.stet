// The header that turns raw 16-bit mono samples into a WAV file.
import ./audio { Rate }
import ./runs { sample_bytes }

pub const header_bytes = 44

// Returns none if there are more samples than a WAV file can hold.
pub fn header(sample_count: Size, rate: Rate) -> List<u8>? {
  data_bytes = sample_count * sample_bytes
  var out = copy "RIFF".bytes
  out.put_le32(try u32.of(header_bytes - 8 + data_bytes))
  out.extend("WAVEfmt ")
  out.put_le32(16)  // the size of this chunk
  out.put_le16(1)   // PCM
  out.put_le16(1)   // channels
  out.put_le32(u32(rate))
  out.put_le32(u32(rate * sample_bytes))
  out.put_le16(sample_bytes)
  out.put_le16(sample_bytes * 8)
  out.extend("data")
  out.put_le32(u32(data_bytes))
  out
}

pub fn has_header(bytes: [u8]) -> Bool {
  bytes.starts_with("RIFF") and bytes.size >= 12 and bytes[8..].starts_with("WAVE")
}

expect header(3, 48_000) is some(bytes) and bytes.size == header_bytes and has_header(bytes)
expect header(2_147_483_629, 48_000) is not none
expect header(2_147_483_630, 48_000) is none
