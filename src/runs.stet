// Finds the loud runs in a recording, 64 samples at a time.
//
// A sample is loud if it's further from zero than the quiet level. Even a shout passes through zero
// in every cycle, so a loud run only ends at `min_quiet` quiet samples in a row. Such a run is a
// *sound*, and what lies between two sounds is a quiet run.
import masks

pub const sample_bytes = 2
const block_samples = 64
const block_bytes = block_samples * sample_bytes

// A sample's distance from zero. Full scale is 32,768.
pub type Level = u16

// A quiet run can't fit between two loud samples of one block, so they belong to the same sound.
pub type MinQuiet = Int where it >= block_samples

// Positions count samples from the start of the recording.
pub data Sound {
  start: Size,  // the first loud sample
  end: Size,    // just after the last loud sample
  peak: Level,
  peak_at: Size,  // the first sample that reaches the peak
}

pub fn Sound.length(self) -> Int { @end - @start }

pub type Scanner {
  quiet_level: Level,
  min_quiet: MinQuiet,
  pub readonly sounds: List<Sound> = [],
  pub readonly sample_count: Size = 0,
}

pub fn Scanner.new(quiet_level: Level, min_quiet: MinQuiet) -> Scanner {
  Scanner { quiet_level, min_quiet }
}

// Scans the next piece of the recording, which may have any number of whole samples.
pub simd fn Scanner.add(edit self, bytes: [u8]) {
  require bytes.size % sample_bytes == 0

  var at: Size = 0
  while at + block_bytes <= bytes.size {
    @add_block(bytes[at..at + block_bytes], block_samples)
    at += block_bytes
  }

  // Zeros are quiet at any level, so the padding adds no sound.
  var padded = [u8(0); block_bytes]
  padded[..bytes.size - at].copy_from(bytes[at..])
  @add_block(padded, (bytes.size - at) / sample_bytes)
}

inline fn Scanner.add_block(edit self, block: [u8], count: Size) {
  require block.size == block_bytes

  var levels = [Level(0); block_samples]
  for k in 0..block_samples { levels[k] = level_of(block.load_le16(k * sample_bytes)) }

  loud = masks.bitmask_x64(k => levels[k] > @quiet_level)
  if loud != 0 {
    var peak: Level = 0
    for k in 0..block_samples { peak = max(peak, levels[k]) }

    at_peak = masks.bitmask_x64(k => levels[k] == peak)
    @add_sound(Sound {
      start: @sample_count + masks.first_set_bit(loud),
      end: @sample_count + loud.bit_width(),
      peak,
      peak_at: @sample_count + masks.first_set_bit(at_peak),
    })
  }

  @sample_count += count
}

// Extends the last sound, unless a quiet run has ended it.
inline fn Scanner.add_sound(edit self, sound: Sound) {
  if edit @sounds.last() is some(last) and sound.start - last.end < @min_quiet {
    last.end = sound.end
    if sound.peak > last.peak { (last.peak, last.peak_at) = (sound.peak, sound.peak_at) }
  } else {
    @sounds.push(sound)
  }
}

// The absolute value of a two's complement sample. It stays in 16 bits, even for -32,768.
inline fn level_of(bits: u16) -> Level {
  claim result == if bits < 32_768 { Int(bits) } else { 65_536 - Int(bits) }

  min(bits, 0 -% bits)
}
