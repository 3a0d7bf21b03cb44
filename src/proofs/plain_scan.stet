// Why samples can be scanned in chunks, in blocks and in stretches.
part of plain_scan

pub proof fn levels_add_up(first: [u8], second: [u8]) {
  require first.size % 2 == 0
  claim levels_in(first + second) == levels_in(first) + levels_in(second)
}

pub proof fn levels_of_part(raw: [u8], from: Int, to: Int) {
  require 0 <= from <= to, from % 2 == 0, to % 2 == 0
  claim if to <= raw.size { levels_in(raw[from..to]) == levels_in(raw)[from / 2..to / 2] }
}

pub proof fn Rule.chunks_add_up(self, runs: [Run], first: [Int], second: [Int], offset: Int) {
  claim @continued(runs, first + second, offset)
    == @continued(@continued(runs, first, offset), second, offset + first.size)

  if second.size > 0 {
    @chunks_add_up(runs, first, second[..second.size - 1], offset)
  }
}

pub proof fn Rule.quiet_adds_nothing(self, runs: [Run], levels: [Int], offset: Int) {
  require every level in levels { level <= @level }
  claim @continued(runs, levels, offset) == runs

  if levels.size > 0 { @quiet_adds_nothing(runs, levels[..levels.size - 1], offset) }
}

pub spec fn Run.delayed(self, by: Int) -> Run {
  Run { start: @start + by, end: @end + by, peak: @peak, peak_at: @peak_at + by }
}

pub spec fn all_joined(runs: [Run], later: [Run], offset: Int, min_quiet: Int) -> [Run] {
  last = later.last() else return runs
  earlier = all_joined(runs, later[..later.size - 1], offset, min_quiet)
  joined(earlier, last.delayed(offset), min_quiet)
}

// A stretch can be scanned by itself, and its runs joined on afterward.
pub proof fn Rule.stretches_join(self, runs: [Run], levels: [Int], offset: Int) {
  claim @continued(runs, levels, offset) == all_joined(runs, @runs_in(levels), offset, @min_quiet)

  if levels.last() is some(peak) {
    (at, earlier) = (levels.size - 1, levels[..levels.size - 1])
    @stretches_join(runs, earlier, offset)
  }
}

pub spec fn is_first_above(at: Int, levels: [Int], level: Int) -> Bool {
  0 <= at < levels.size and levels[at] > level and every i in 0..at { levels[i] <= level }
}

pub spec fn is_last_above(at: Int, levels: [Int], level: Int) -> Bool {
  0 <= at < levels.size
    and levels[at] > level
    and every i in at + 1..levels.size { levels[i] <= level }
}

// The run goes from the first loud sample to the last, and has the loudest.
pub spec fn Run.sums_up(self, levels: [Int], level: Int) -> Bool {
  is_first_above(@start, levels, level)
    and is_last_above(@end - 1, levels, level)
    and is_first_above(@peak_at, levels, @peak - 1)
    and every i in 0..levels.size { levels[i] <= @peak }
}

proof fn Rule.block_has_one_run(self, levels: [Int]) {
  require levels.size <= @min_quiet
  claim @runs_in(levels).size <= 1
  claim if @runs_in(levels).size == 0 {
    every i in 0..levels.size { levels[i] <= @level }
  } else {
    @runs_in(levels)[0].sums_up(levels, @level)
  }

  if levels.size > 0 { @block_has_one_run(levels[..levels.size - 1]) }
}

// A block that's too short to hold a quiet run can be added all at once.
pub proof fn Rule.block_joins(self, runs: [Run], levels: [Int], offset: Int, run: Run) {
  require levels.size <= @min_quiet, run.sums_up(levels, @level)
  claim @continued(runs, levels, offset) == joined(runs, run.delayed(offset), @min_quiet)

  @block_has_one_run(levels)
  @stretches_join(runs, levels, offset)
}

pub proof fn Rule.stay_apart(self, runs: [Run], levels: [Int], offset: Int) {
  require offset >= 0
  claim if are_apart(runs, offset, @min_quiet) {
    are_apart(@continued(runs, levels, offset), offset + levels.size, @min_quiet)
  }

  if levels.size > 0 { @stay_apart(runs, levels[..levels.size - 1], offset) }
}

pub proof fn joined_stay_apart(runs: [Run], later: [Run], offset: Int, count: Int, gap: Int) {
  require offset >= 0, count >= 0, gap >= 0
  claim if are_apart(runs, offset, gap) and are_apart(later, count, gap) {
    are_apart(all_joined(runs, later, offset, gap), offset + count, gap)
  }

  if later.last() is some(last) and are_apart(later, count, gap) {
    earlier = later[..later.size - 1]

    joined_stay_apart(runs, earlier, offset, last.start, gap)
  }
}
