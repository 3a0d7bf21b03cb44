// Finds the loud runs in a recording, a block of samples at a time.
//
// A sample is loud if it's further from zero than the quiet level. Even a shout passes through zero
// in every cycle, so a loud run only ends at `min_quiet` quiet samples in a row. Such a run is a
// *sound*, and what lies between two sounds is a quiet run.
import masks

pub const sample_bytes = 2
const mask_samples = 64  // One mask has a bit for each of these.
const mask_bytes = mask_samples * sample_bytes

// A sample's distance from zero. Full scale is 32,768.
pub type Level = u16

pub type MinQuiet = Int where it >= mask_samples

// Positions count samples from the start of the recording.
pub data Sound {
  start: Size,  // the first loud sample
  end: Size,    // just after the last loud sample
  peak: Level,
  peak_at: Size,  // the first sample that reaches the peak
}

pub fn Sound.length(self) -> Int { @end - @start }

// The runs at two levels: sounds at the quiet level, and spikes at another.
pub data Scan { sounds: List<Sound> = [], spikes: List<Sound> = [], sample_count: Size = 0 }

pub data Scanner { quiet_level: Level, spike_level: Level, min_quiet: MinQuiet }

// Adds the next piece of the recording, which may have any number of whole samples.
pub fn Scanner.add(self, edit scan: Scan, bytes: [u8]) {
  require bytes.size % sample_bytes == 0

  rest = bytes.size % mask_bytes
  @add_masks(edit scan, bytes[..bytes.size - rest])
  scan.sample_count += (bytes.size - rest) / sample_bytes

  // Zeros are quiet at any level, so the padding adds no sound.
  var padded = [u8(0); mask_bytes]
  padded[..rest].copy_from(bytes[bytes.size - rest..])
  @add_masks(edit scan, padded)
  scan.sample_count += rest / sample_bytes
}

// Adds the next stretch of the recording, which was scanned by itself.
pub fn Scanner.append(self, edit scan: Scan, later: Scan) {
  for sound in later.sounds { @add_run(edit scan.sounds, sound.delayed(scan.sample_count)) }
  for spike in later.spikes { @add_run(edit scan.spikes, spike.delayed(scan.sample_count)) }
  scan.sample_count += later.sample_count
}

fn Sound.delayed(self, by: Size) -> Sound {
  Sound { start: @start + by, end: @end + by, peak: @peak, peak_at: @peak_at + by }
}

// A quiet run can't fit between two loud samples of one block, so only its first, last and loudest
// matter. One pass finds its peak for both levels, and masks are made only to find those three.
simd fn Scanner.add_masks(self, edit scan: Scan, bytes: [u8]) {
  require bytes.size % mask_bytes == 0

  block_bytes = @min_quiet / mask_samples * mask_bytes
  for at in 0..bytes.size by block_bytes {
    block = bytes[at..min(at + block_bytes, bytes.size)]
    peak = peak_of(block)
    offset = scan.sample_count + at / sample_bytes
    if peak > @quiet_level {
      @add_block(edit scan.sounds, block, offset, @quiet_level, peak)
    }

    if peak > @spike_level {
      @add_block(edit scan.spikes, block, offset, @spike_level, peak)
    }
  }
}

inline fn Scanner.add_block(
  self,
  edit runs: List<Sound>,
  block: [u8],
  offset: Size,
  level: Level,
  peak: Level,
) {
  start = offset + first_above(block, level)
  end = offset + after_last_above(block, level)
  if edit runs.last() is some(last) and start - last.end < @min_quiet and peak <= last.peak {
    last.end = end
  } else {
    @add_run(edit runs, Sound { start, end, peak, peak_at: offset + first_above(block, peak - 1) })
  }
}

// Extends the last run, unless a quiet one has ended it.
inline fn Scanner.add_run(self, edit runs: List<Sound>, run: Sound) {
  if edit runs.last() is some(last) and run.start - last.end < @min_quiet {
    last.end = run.end
    if run.peak > last.peak { (last.peak, last.peak_at) = (run.peak, run.peak_at) }
  } else {
    runs.push(run)
  }
}

inline fn peak_of(block: [u8]) -> Level {
  var peaks = [Level(0); mask_samples], at: Size = 0
  while at + mask_bytes <= block.size {
    for k in 0..mask_samples {
      peaks[k] = max(peaks[k], level_of(block.load_le16(at + k * sample_bytes)))
    }

    at += mask_bytes
  }

  var peak: Level = 0
  for k in 0..mask_samples { peak = max(peak, peaks[k]) }
  peak
}

inline fn first_above(block: [u8], level: Level) -> Size {
  for at in 0..block.size by mask_bytes {
    loud = loud_mask(block[at..at + mask_bytes], level)
    if loud != 0 { return at / sample_bytes + masks.first_set_bit(loud) }
  }

  panic("the block's peak is above the level")
}

inline fn after_last_above(block: [u8], level: Level) -> Size {
  for index in reverse 0..block.size / mask_bytes {
    loud = loud_mask(block[index * mask_bytes..(index + 1) * mask_bytes], level)
    if loud != 0 { return index * mask_samples + loud.bit_width() }
  }

  panic("the block's peak is above the level")
}

inline fn loud_mask(bytes: [u8], level: Level) -> u64 {
  require bytes.size == mask_bytes

  var levels = [Level(0); mask_samples]
  for k in 0..mask_samples { levels[k] = level_of(bytes.load_le16(k * sample_bytes)) }
  masks.bitmask_x64(k => levels[k] > level)
}

// The absolute value of a two's complement sample. It stays in 16 bits, even for -32,768.
inline fn level_of(bits: u16) -> Level {
  claim result == if bits < 32_768 { Int(bits) } else { 65_536 - Int(bits) }

  min(bits, 0 -% bits)
}
