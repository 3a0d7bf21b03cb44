import random
import ./sketch

// The plain scan looks at one sample at a time, and counts the quiet ones in a row.
fn plain_scan(samples: [i16], quiet_level: Int, min_quiet: Int) -> List<Sound> {
  var sounds = List<Sound>(), quiet_count = min_quiet
  for at, sample in samples {
    level = u16(Int(sample).abs())
    if level <= quiet_level {
      quiet_count += 1
      continue
    }

    if quiet_count >= min_quiet {
      sounds.push(Sound { start: at, end: at, peak: 0, peak_at: at })
    }

    edit sound = sounds[sounds.size - 1]
    sound.end = at + 1
    if level > sound.peak { (sound.peak, sound.peak_at) = (level, at) }
    quiet_count = 0
  }

  sounds
}

// Gives the scanner chunks of these sizes, and then the rest. Those of an odd size are scanned by
// themselves, and appended.
fn scan_in_chunks(scanner: Scanner, samples: [i16], chunk_sizes: [u8]) -> Scan {
  var bytes = List<u8>()
  for sample in samples { bytes.put_le16(u16.wrap(sample)) }

  var scan = Scan {}
  for size in chunk_sizes {
    chunk = bytes[2 * scan.end()..].first_items(2 * Int(size))
    if size % 2 == 0 {
      scanner.add(edit scan, chunk)
    } else {
      var alone = Scan { start: scan.end() }
      scanner.add(edit alone, chunk)
      scanner.append(edit scan, alone)
    }
  }

  scanner.add(edit scan, bytes[2 * scan.end()..])
  scan
}

// Returns the sounds, and checks the other runs.
fn fast_scan(
  samples: [i16],
  quiet_level: Level,
  min_quiet: MinQuiet,
  chunk_sizes: [u8] = [],
  swell_level: Level = 299,
  spike_level: Level = 390,
) -> List<Sound> {
  scanner = Scanner { quiet_level, swell_level, spike_level, min_quiet, frame_size: 40 }
  scan = scan_in_chunks(scanner, samples, chunk_sizes)
  expect scan.sample_count == samples.size
  expect scan.swells == plain_scan(samples, swell_level, min_quiet)
  expect scan.spikes == plain_scan(samples, spike_level, min_quiet)
  scan.sounds
}

test "the runs match a plain scan, on any samples" (
  samples: List<i16>,
  level: Level,
  swell_level: Level,
  spike_level: Level,
  chunk_sizes: List<u8>,
) {
  expect fast_scan(samples, level, 64, chunk_sizes, swell_level, spike_level)
    == plain_scan(samples, level, 64)
}

test "the runs match a plain scan, near both limits" (seed: u32, extra: u8, chunk_sizes: List<u8>) {
  min_quiet = 64 + Int(extra)
  var rng = random.new(seed), samples = List<i16>()
  for _ in 0..8 {
    for _ in 0..rng.below(100) { samples.push(i16(rng.below(801) - 400)) }
    for _ in 0..min_quiet - 2 + rng.below(4) { samples.push(i16(rng.below(201) - 100)) }
  }

  expect fast_scan(samples, 100, min_quiet, chunk_sizes) == plain_scan(samples, 100, min_quiet)
}

test "a quiet run of just the minimum ends a sound, wherever it falls in a block" {
  first = each(0..64)
  quiet_count = each(63, 64)
  var samples = List.filled(200, i16(0))
  samples[first] = 101
  samples[first + quiet_count + 1] = -101
  expect fast_scan(samples, 100, 64).size == if quiet_count == 64 { 2 } else { 1 }
}

test "the same holds of a block of many masks, as at 48 kHz" {
  first = each(0, 1, 63, 64, 500, 958, 959)
  quiet_count = each(958, 959, 960, 961)
  var samples = List.filled(3_000, i16(0))
  samples[first] = 400
  samples[first + quiet_count + 1] = -400
  expect fast_scan(samples, 100, 960) == plain_scan(samples, 100, 960)
}

test "the most negative sample is the loudest" {
  expect fast_scan([0, 32_767, -32_768], 100, 64)
    == [Sound { start: 1, end: 3, peak: 32_768, peak_at: 2 }]
}

expect fast_scan([], 100, 64).is_empty()
expect fast_scan([100, -100], 100, 64).is_empty()

type LowRate = Int where 8_000 <= it <= 12_000

test "the peaks are each frame's, however the samples are divided" (
  pattern: List<i16>,
  rate: LowRate,
  chunk_sizes: List<u8>,
) {
  samples = pattern.flat_map(sample => [sample] + List.filled(16, i16(0)))
  scanner = Scanner(Settings { ..sketch.settings, rate })
  expect scan_in_chunks(scanner, samples, chunk_sizes).peaks.map(peak => Int(peak))
    == samples.chunks(rate / 200).map(frame => frame.map(sample => Int(sample).abs()).max() else 0)
}
