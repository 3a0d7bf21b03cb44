// Finds the loud runs in a recording, a block of samples at a time.
//
// A sample is loud if it's further from zero than the quiet level. Even a shout passes through zero
// in every cycle, so a loud run only ends at `min_quiet` quiet samples in a row. Such a run is a
// *sound*, and what lies between two sounds is a quiet run.
//
// The recording is also divided into *frames* of one length, and the scan keeps the peak of each.
part proofs/runs

import masks
import ./plain_scan {
  Rule, Run, all_joined, is_first_above, is_last_above, joined, levels_add_up, levels_in,
  levels_of_part,
}
import ./tuning { Settings }

pub const sample_bytes = 2
const mask_samples = 64  // One mask has a bit for each of these.
const mask_bytes = mask_samples * sample_bytes

// This is longer than a cycle of the deepest voice, and shorter than the quiet in a double click.
pub const min_quiet_length = 20ms

pub const frame_length = 5ms

// A sample's distance from zero. Full scale is 32,768.
pub type Level = u16

pub type MinQuiet = Int where it >= mask_samples

// Positions count samples from the start of the scan.
pub data Sound {
  start: Size,  // the first loud sample
  end: Size,    // just after the last loud sample
  peak: Level,
  peak_at: Size,  // the first sample that reaches the peak
}

pub fn Sound.length(self) -> Int { @end - @start }

// What a Scanner has found in the recording, or in the stretch of it that begins at `start`.
pub data Scan {
  sounds: List<Sound> = [],
  swells: List<Sound> = [],  // the parts of sounds that are loud enough for speech
  spikes: List<Sound> = [],  // the parts that are nearly as loud as a click
  peaks: List<Level> = [],   // for each of the recording's frames that it has samples of
  start: Size = 0,
  sample_count: Size = 0,
}

// Returns the recording's next sample.
pub fn Scan.end(self) -> Size { @start + @sample_count }

pub data Scanner {
  quiet_level: Level,
  swell_level: Level,
  spike_level: Level,
  min_quiet: MinQuiet,
  frame_size: Size,
}

pub fn Scanner.new(settings: Settings) -> Scanner {
  Scanner {
    quiet_level: settings.quiet_level,
    swell_level: settings.swell_level(),
    spike_level: settings.spike_level(),
    min_quiet: settings.samples_in(min_quiet_length),
    frame_size: settings.samples_in(frame_length),
  }
}

pub spec fn as_runs(sounds: [Sound]) -> [Run] { sounds.map(sound => sound.as_run()) }

pub spec fn Sound.as_run(self) -> Run {
  Run { start: @start, end: @end, peak: @peak, peak_at: @peak_at }
}

spec fn Scanner.rule(self, level: Level) -> Rule { Rule { level, min_quiet: @min_quiet } }

// The scan has just the runs that the plain scan finds in these samples, at each level.
pub spec fn Scanner.matches_plain(self, scan: Scan, raw: [u8]) -> Bool {
  scan.sample_count * sample_bytes == raw.size
    and as_runs(scan.sounds) == @rule(@quiet_level).runs_in(levels_in(raw))
    and as_runs(scan.swells) == @rule(@swell_level).runs_in(levels_in(raw))
    and as_runs(scan.spikes) == @rule(@spike_level).runs_in(levels_in(raw))
}

// The sounds lie in order within `count` samples, with at least `gap` between them.
pub spec fn are_apart(sounds: [Sound], count: Int, gap: Int) -> Bool {
  every at, sound in sounds {
    sound.start < sound.end <= count and (at == 0 or sounds[at - 1].end + gap <= sound.start)
  }
}

pub spec fn Scanner.is_spaced(self, scan: Scan) -> Bool {
  are_apart(scan.sounds, scan.sample_count, @min_quiet)
}

// The plain scan would go on from the runs of `before` to those of `after`, given these samples.
spec fn Scanner.continues(self, before: Scan, raw: [u8], after: Scan) -> Bool {
  (levels, offset) = (levels_in(raw), before.sample_count)
  as_runs(after.sounds) == @rule(@quiet_level).continued(as_runs(before.sounds), levels, offset)
    and as_runs(after.swells)
      == @rule(@swell_level).continued(as_runs(before.swells), levels, offset)
    and as_runs(after.spikes)
      == @rule(@spike_level).continued(as_runs(before.spikes), levels, offset)
}

// A sample that's in none of the sounds is quiet.
pub proof fn Scanner.rest_is_quiet(self, scan: Scan, raw: [u8], at: Int) {
  require @matches_plain(scan, raw), 0 <= at < scan.sample_count
  claim if every sound in scan.sounds { at < sound.start or sound.end <= at } {
    plain_scan.sample_level(raw, at) <= @quiet_level
  }

  @rule(@quiet_level).rest_is_quiet(levels_in(raw), at)
}

// Adds the next chunk of the recording, which may have any number of whole samples.
pub fn Scanner.add(self, edit scan: Scan, bytes: [u8]) {
  require bytes.size % sample_bytes == 0
  claim scan.sample_count == old scan.sample_count + bytes.size / sample_bytes
  claim if @is_spaced(old scan) { @is_spaced(scan) }
  claim every earlier: List<u8> {
    if @matches_plain(old scan, earlier) { @matches_plain(scan, earlier + bytes) }
  }

  @add_frames(edit scan.peaks, bytes, scan.end())
  rest = bytes.size % mask_bytes
  @add_masks(edit scan, bytes[..bytes.size - rest])
  scan.sample_count += (bytes.size - rest) / sample_bytes
  spec middle = scan

  // Zeros are quiet at any level, so the padding adds no sound.
  var padded = [u8(0); mask_bytes]
  padded[..rest].copy_from(bytes[bytes.size - rest..])
  @add_masks(edit scan, padded)
  scan.sample_count += rest / sample_bytes
  spec tail = bytes[bytes.size - rest..]
  proof @padding_adds_nothing(middle, tail, padded[rest..])
  proof @chunks_add_up(old scan, bytes[..bytes.size - rest], tail)
  proof @still_matches(old scan, bytes, scan)
}

// Adds the next stretch of the recording, which was scanned by itself.
pub fn Scanner.append(self, edit scan: Scan, later: Scan) {
  require later.start == scan.end()
  claim scan.sample_count == old scan.sample_count + later.sample_count
  claim if @is_spaced(old scan) and @is_spaced(later) { @is_spaced(scan) }
  claim every earlier: List<u8> {
    every raw: List<u8> {
      if @matches_plain(old scan, earlier) and @matches_plain(later, raw) {
        @matches_plain(scan, earlier + raw)
      }
    }
  }

  @add_peaks(edit scan.peaks, later.peaks, later.start)
  @add_runs(edit scan.sounds, later.sounds, scan.sample_count)
  @add_runs(edit scan.swells, later.swells, scan.sample_count)
  @add_runs(edit scan.spikes, later.spikes, scan.sample_count)
  scan.sample_count += later.sample_count
  proof @stretches_join(old scan, later, scan)
}

fn Scanner.add_runs(self, edit runs: List<Sound>, later: [Sound], offset: Size) {
  claim as_runs(runs) == all_joined(as_runs(old runs), as_runs(later), offset, @min_quiet)

  for run in later { @add_run(edit runs, run.delayed(offset)) }
}

fn Sound.delayed(self, by: Size) -> Sound {
  Sound { start: @start + by, end: @end + by, peak: @peak, peak_at: @peak_at + by }
}

// A quiet run can't fit between two loud samples of one block, so only its first, last and loudest
// matter. One pass finds its peak for every level, and masks are made only to find those three.
simd fn Scanner.add_masks(self, edit scan: Scan, bytes: [u8]) {
  require bytes.size % mask_bytes == 0
  claim @continues(old scan, bytes, scan) and scan.sample_count == old scan.sample_count

  block_bytes = @min_quiet / mask_samples * mask_bytes
  for at in 0..bytes.size by block_bytes {
    invariant at % mask_bytes == 0
    invariant @continues(old scan, bytes[..min(at, bytes.size)], scan)

    block = bytes[at..min(at + block_bytes, bytes.size)]
    peak = peak_of(block)
    offset = scan.sample_count + at / sample_bytes
    proof @chunks_add_up(old scan, bytes[..at], block)
    prove bytes[..at] + block == bytes[..min(at + block_bytes, bytes.size)]
    if peak > @quiet_level {
      @add_block(edit scan.sounds, block, offset, @quiet_level, peak)
    }

    if peak > @swell_level {
      @add_block(edit scan.swells, block, offset, @swell_level, peak)
    }

    if peak > @spike_level {
      @add_block(edit scan.spikes, block, offset, @spike_level, peak)
    }
  }
}

inline fn Scanner.add_block(
  self,
  edit runs: List<Sound>,
  block: [u8],
  offset: Size,
  level: Level,
  peak: Level,
) {
  proved require block.size % mask_bytes == 0, block.size <= @min_quiet * sample_bytes
  proved require is_peak(peak, levels_in(block)), peak > level
  claim as_runs(runs) == @rule(level).continued(as_runs(old runs), levels_in(block), offset)

  start = offset + first_above(block, level)
  end = offset + after_last_above(block, level)
  spec peak_at = levels_in(block).find_where(each => each >= peak) else 0
  spec run = Run { start: start - offset, end: end - offset, peak, peak_at }
  proof @rule(level).block_joins(as_runs(runs), levels_in(block), offset, run)
  if edit runs.last() is some(last) and start - last.end < @min_quiet and peak <= last.peak {
    last.end = end
  } else {
    @add_run(edit runs, Sound { start, end, peak, peak_at: offset + first_above(block, peak - 1) })
  }
}

// Extends the last run, unless a quiet one has ended it.
inline fn Scanner.add_run(self, edit runs: List<Sound>, run: Sound) {
  claim as_runs(runs) == joined(as_runs(old runs), run.as_run(), @min_quiet)

  if edit runs.last() is some(last) and run.start - last.end < @min_quiet {
    last.end = run.end
    if run.peak > last.peak { (last.peak, last.peak_at) = (run.peak, run.peak_at) }
  } else {
    runs.push(run)
  }
}

spec fn is_peak(peak: Int, levels: [Int]) -> Bool {
  (every at in 0..levels.size { levels[at] <= peak }) and (peak == 0 or levels.has(peak))
}

inline fn peak_of(block: [u8]) -> Level {
  proved require block.size % mask_bytes == 0
  claim is_peak(result, levels_in(block))

  spec levels = levels_in(block)
  var peaks = [Level(0); mask_samples], at: Size = 0
  while at + mask_bytes <= block.size {
    invariant at % mask_bytes == 0 and at <= block.size
    invariant every i in 0..at / sample_bytes { levels[i] <= peaks[i % mask_samples] }
    invariant every j in 0..mask_samples { peaks[j] == 0 or levels.has(peaks[j]) }

    for k in 0..mask_samples {
      peaks[k] = max(peaks[k], level_of(block.load_le16(at + k * sample_bytes)))
    }

    at += mask_bytes
  }

  var peak: Level = 0
  for k in 0..mask_samples { peak = max(peak, peaks[k]) }
  peak
}

inline fn first_above(block: [u8], level: Level) -> Size {
  claim is_first_above(result, levels_in(block), level)

  for at in 0..block.size by mask_bytes {
    invariant every i in 0..at / sample_bytes { levels_in(block)[i] <= level }

    proof levels_of_part(block, at, at + mask_bytes)
    loud = loud_mask(block[at..at + mask_bytes], level)
    if loud != 0 { return at / sample_bytes + masks.first_set_bit(loud) }
  }

  panic("the block's peak is above the level")
}

inline fn after_last_above(block: [u8], level: Level) -> Size {
  proved require block.size % mask_bytes == 0
  claim is_last_above(result - 1, levels_in(block), level)

  for index in reverse 0..block.size / mask_bytes {
    invariant every i in index * mask_samples..block.size / sample_bytes {
      levels_in(block)[i] <= level
    }

    proof levels_of_part(block, index * mask_bytes, (index + 1) * mask_bytes)
    loud = loud_mask(block[index * mask_bytes..(index + 1) * mask_bytes], level)
    if loud != 0 { return index * mask_samples + loud.bit_width() }
  }

  panic("the block's peak is above the level")
}

inline fn loud_mask(bytes: [u8], level: Level) -> u64 {
  require bytes.size == mask_bytes
  claim every k in 0..mask_samples { has_bit(result, k) == (levels_in(bytes)[k] > level) }

  var levels = [Level(0); mask_samples]
  for k in 0..mask_samples { levels[k] = level_of(bytes.load_le16(k * sample_bytes)) }
  masks.bitmask_x64(k => levels[k] > level)
}

// The absolute value of a two's complement sample. It stays in 16 bits, even for -32,768.
pub inline fn level_of(bits: u16) -> Level {
  claim result == if bits < 32_768 { Int(bits) } else { 65_536 - Int(bits) }

  min(bits, 0 -% bits)
}

// Adds the peaks of the next samples, of which the first is at `offset` in the whole recording.
simd fn Scanner.add_frames(self, edit peaks: List<Level>, bytes: [u8], offset: Size) {
  frame_bytes = @frame_size * sample_bytes
  first_end = min(frame_bytes - offset * sample_bytes % frame_bytes, bytes.size)
  if first_end > 0 {
    @add_peaks(edit peaks, [peak_of_frame(bytes[..first_end])], offset)
  }

  for at in first_end..bytes.size by frame_bytes {
    peaks.push(peak_of_frame(bytes[at..min(at + frame_bytes, bytes.size)]))
  }
}

// Adds the peaks of the stretch that starts at `offset`, which may be in the middle of a frame.
fn Scanner.add_peaks(self, edit peaks: List<Level>, later: [Level], offset: Size) {
  if offset % @frame_size != 0
      and later.first() is some(first)
      and edit peaks.last() is some(last) {
    last = max(last, first)
    peaks.extend(later[1..])
  } else {
    peaks.extend(later)
  }
}

// Unlike a block, a frame needn't be a whole number of masks.
inline fn peak_of_frame(bytes: [u8]) -> Level {
  var peak: Level = 0
  for at in 0..bytes.size / sample_bytes {
    peak = max(peak, level_of(bytes.load_le16(at * sample_bytes)))
  }

  peak
}
