// The plain scan, which looks at one sample at a time. It's only for claims, and runs.stet is
// proved to find the same runs.
part proofs/plain_scan

// A sample's distance from zero, in raw signed 16-bit little-endian samples.
pub spec fn sample_level(raw: [u8], at: Int) -> Int {
  require 0 <= at < raw.size / 2

  bits = raw[2 * at] + 256 * raw[2 * at + 1]
  if bits < 32_768 { bits } else { 65_536 - bits }
}

pub spec fn levels_in(raw: [u8]) -> [Int] {
  opaque

  claim result.size == raw.size / 2
  claim every at in 0..result.size { result[at] == sample_level(raw, at) }

  range_list(0, raw.size / 2).map(at => sample_level(raw, at))
}

// A loud run. Its fields are those of a Sound.
pub spec data Run { start: Int, end: Int, peak: Int, peak_at: Int }

// A sample above `level` is loud, and `min_quiet` others in a row end a run.
pub spec data Rule { level: Int, min_quiet: Int }

pub spec fn Rule.runs_in(self, levels: [Int]) -> [Run] { @continued([], levels, 0) }

// The runs lie in order within `count` samples, with at least `gap` between them.
pub spec fn are_apart(runs: [Run], count: Int, gap: Int) -> Bool {
  every at, run in runs {
    0 <= run.start < run.end <= count and (at == 0 or runs[at - 1].end + gap <= run.start)
  }
}

// No loud sample is left out of the runs.
pub proof fn Rule.rest_is_quiet(self, levels: [Int], at: Int) {
  require 0 <= at < levels.size, @min_quiet >= 0
  claim if every run in @runs_in(levels) { at < run.start or run.end <= at } {
    levels[at] <= @level
  }

  earlier = levels[..levels.size - 1]
  @stay_apart([], earlier, 0)
  if at < earlier.size { @rest_is_quiet(earlier, at) }
}

// Goes on from `runs` with more samples, of which the first is at `offset`.
pub spec fn Rule.continued(self, runs: [Run], levels: [Int], offset: Int) -> [Run] {
  last = levels.last() else return runs
  earlier = @continued(runs, levels[..levels.size - 1], offset)
  if last <= @level { return earlier }

  at = offset + levels.size - 1
  joined(earlier, Run { start: at, end: at + 1, peak: last, peak_at: at }, @min_quiet)
}

// Makes `run` part of the last one, unless there's enough quiet between them.
pub spec fn joined(runs: [Run], run: Run, min_quiet: Int) -> [Run] {
  if runs.last() is some(last) and run.start - last.end < min_quiet {
    loudest = if run.peak > last.peak { run } else { last }
    runs[..runs.size - 1] + [Run { ..loudest, start: last.start, end: run.end }]
  } else {
    runs + [run]
  }
}
