// What's true of a sweep's rows as it adds one.
part of align

spec fn Band.has(self, line: Int) -> Bool { @low <= line < @high }

spec fn Band.fits(self, width: Int) -> Bool {
  @low % block_lines == 0 and @high % block_lines == 0 and @low <= @high <= width - block_lines
}

spec fn Band.covers(self, other: Band) -> Bool {
  other.low >= other.high or @low <= other.low and other.high <= @high
}

// The row is impossible outside its band.
spec fn Goal.encloses(self, band: Band, row: [F64]) -> Bool {
  every line in 0..row.size {
    if @costs.is_ordinary() and not band.has(line) { identical(row[line], impossible) }
  }
}

// The row is right at `from` and above. Below that, it only has the moves to later rows.
spec fn Goal.has_row(self, row: [F64], band: Band, from: Place) -> Bool {
  opaque

  @encloses(band, row) and every line in 0..row.size {
    at = Place { ..from, line }
    if line >= from.line { @is_right(at, row[line]) } else { @is_filled(at, row[line]) }
  }
}

spec fn Goal.has_rows(self, on: [F64], off: [F64], band: Band, piece: Int, from: Int) -> Bool {
  @has_row(on, band, on_script(piece, from)) and @has_row(off, band, off_script(piece, from))
}

// A sweep may drop both of these states.
spec fn Goal.can_spare(self, piece: Int, line: Int) -> Bool {
  @is_right(on_script(piece, line), impossible) and @is_right(off_script(piece, line), impossible)
}

spec fn Goal.leads_nowhere(self, piece: Int, line: Int) -> Bool {
  @is_filled(on_script(piece, line), impossible) and @is_filled(off_script(piece, line), impossible)
}

spec fn Sweep.suits(self, costs: Costs) -> Bool {
  @line_count == costs.targets.size and costs.is_laid_out(@targets, @longest_target, @on.size)
}

spec fn Costs.is_laid_out(self, padded: [F64], longest_target: F64, depth: Int) -> Bool {
  opaque

  (every line in 0..padded.size { identical(padded[line], @targets.get(line) else 0.0) })
    and (every target in @targets {
      if @is_ordinary() { target <= longest_target <= 1.0e3 }
    })
    and every piece in 0..@speech.piece_count() { @speech.ending_count(piece) < depth }
}

// The rows that a take or a discard leads to are right.
spec fn Sweep.has_later_rows(self, goal: Goal, piece: Int) -> Bool {
  @suits(goal.costs) and @has_ring(goal, piece) and @has_mark(goal, piece)
}

spec fn Sweep.has_ring(self, goal: Goal, piece: Int) -> Bool {
  every slot in 0..@on.size {
    ahead = if slot > @slot { slot - @slot } else { slot + @on.size - @slot }
    slot == @slot or goal.has_row(@on[slot], @bands[slot], on_script(piece + ahead, 0))
  }
}

spec fn Sweep.has_mark(self, goal: Goal, piece: Int) -> Bool {
  goal.has_mark(@mark_on, @mark_off, @mark_band, goal.costs.speech.discard_end(piece))
}

spec fn Goal.has_mark(self, on: [F64], off: [F64], band: Band, piece: Int) -> Bool {
  opaque

  @encloses(band, on) and @encloses(band, off) and (piece < 0 or @has_rows(on, off, band, piece, 0))
}

spec fn Sweep.has_newest(self, goal: Goal, piece: Int, band: Band, from: Int) -> Bool {
  band.fits(@targets.size) and goal.has_rows(@on[@slot], @off, band, piece, from)
}

spec fn Sweep.has_block(self, goal: Goal, piece: Int, line: Int) -> Bool {
  0 <= line <= @targets.size - block_lines and every at in line..line + block_lines {
    goal.is_right(on_script(piece, at), @on[@slot][at])
      and goal.is_right(off_script(piece, at), @off[at])
  }
}

spec fn Sweep.has_added(self, goal: Goal, piece: Int) -> Bool {
  @has_later_rows(goal, piece) and @has_newest(goal, piece, @bands[@slot], 0)
}

// The newest row on the script is blank, and the one off it is still that of the next piece.
spec fn Sweep.has_begun(self, goal: Goal, piece: Int) -> Bool {
  @has_later_rows(goal, piece)
    and goal.encloses(Band {}, @on[@slot])
    and goal.has_row(@off, @bands[@slot_after(1)], off_script(piece + 1, 0))
    and if piece < goal.costs.speech.piece_count() and goal.costs.speech.ending_count(piece) == 0 {
      @mark_band == @bands[@slot_after(1)]
    }
}

spec fn Sweep.keeps_later_rows(self, before: Sweep) -> Bool {
  @on.size == before.on.size
    and every slot in 0..@on.size { slot == @slot or identical(@on[slot], before.on[slot]) }
}

spec fn Sweep.skips_at(self, goal: Goal, line: Int, by_skipping: F64) -> Bool {
  0 <= line < @targets.size
    and if goal.costs.is_ordinary() { by_skipping == skip_to(@on[@slot][line], @off[line]) }
}

spec fn is_stored(row: [F64], before: [F64], line: Int, block: Block) -> Bool {
  row.size == before.size and 0 <= line <= row.size - block_lines and every at in 0..row.size {
    identical(row[at], if line <= at < line + block_lines { block[at - line] } else { before[at] })
  }
}

spec fn is_loaded(block: Block, row: [F64], line: Int) -> Bool {
  0 <= line <= row.size - block_lines
    and every k in 0..block_lines { identical(block[k], row[line + k]) }
}

// No line has a take of more than `count` pieces.
spec fn Costs.takes_at_most(self, piece: Int, count: Int) -> Bool {
  0 <= count <= @speech.ending_count(piece)
    and (count == 0) == (@speech.ending_count(piece) == 0)
    and every line in 0..@targets.size {
      if @is_ordinary() { not @can_take(piece, line, count) }
    }
}

proof fn Sweep.too_long_for_any(self, costs: Costs, piece: Int, index: Int) {
  require @suits(costs), 0 < index < costs.speech.ending_count(piece)
  require costs.speech.ending(piece, index).log_length - @longest_target > log_max_stretch
  claim costs.takes_at_most(piece, index)

  prove every line in 0..costs.targets.size {
    if costs.is_ordinary() { not costs.can_take(piece, line, index) }
  }
}

proof fn Goal.no_longer_takes(self, at: Place, found: F64, count: Int) {
  require not at.is_off_script, 0 <= count <= @costs.speech.ending_count(at.piece)
  require @is_onward(at, found, count)
  require if @costs.is_ordinary() { not @costs.can_take(at.piece, at.line, count) }
  claim @is_filled(at, found)

  if @costs.is_ordinary() {
    @costs.onward_stays(at, count, @costs.speech.ending_count(at.piece))
  }
}

proof fn Costs.onward_stays(self, at: Place, count: Int, longest: Int) {
  require @is_ordinary(), not at.is_off_script
  require 0 <= count <= longest, not @can_take(at.piece, at.line, count)
  claim identical(@onward(at, longest), @onward(at, count))

  if longest > count {
    @onward_stays(at, count, longest - 1)
    if @can_take(at.piece, at.line, longest - 1) {
      @shorter_takes_fit(at.piece, at.line, longest - 1)
    }
  }
}

// The band has every line that's possible in the rows that these moves lead to.
spec fn Sweep.is_covered(self, costs: Costs, piece: Int, count: Int, band: Band) -> Bool {
  band.fits(@targets.size)
    and count < @on.size
    and (costs.speech.discard_end(piece) < 0 or band.covers(@mark_band))
    and every index in 0..count { band.covers(@bands[@slot_after(index + 1)]) }
}

proof fn Sweep.outside_leads_nowhere(self, goal: Goal, piece: Int, count: Int, band: Band) {
  require @has_begun(goal, piece), 0 <= piece < goal.costs.speech.piece_count()
  require goal.costs.takes_at_most(piece, count), @is_covered(goal.costs, piece, count, band)
  claim goal.encloses(band, @off)
  claim every line in 0..@targets.size {
    if not band.has(line) and not band.has(line + 1) { goal.leads_nowhere(piece, line) }
  } by {
    @no_move_from(goal, piece, count, band, line)
  }
}

proof fn Sweep.no_move_from(self, goal: Goal, piece: Int, count: Int, band: Band, line: Int) {
  require @has_begun(goal, piece), 0 <= piece < goal.costs.speech.piece_count()
  require goal.costs.takes_at_most(piece, count), @is_covered(goal.costs, piece, count, band)
  require line >= 0, not band.has(line), not band.has(line + 1)
  claim goal.leads_nowhere(piece, line)

  @no_discard_from(goal, on_script(piece, line), band)
  @no_discard_from(goal, off_script(piece, line), band)
  @no_take_from(goal, piece, count, band, line)
  goal.no_longer_takes(on_script(piece, line), impossible, count)
  if count > 0 {
    goal.extras_are_near(piece, line, impossible, impossible, impossible)
  }
}

proof fn Sweep.no_discard_from(self, goal: Goal, at: Place, band: Band) {
  require @has_mark(goal, at.piece),
    @suits(goal.costs),
    0 <= at.piece < goal.costs.speech.piece_count()
  require goal.costs.speech.discard_end(at.piece) < 0 or band.covers(@mark_band)
  require at.line >= 0, not band.has(at.line), not band.has(at.line + 1)
  claim goal.is_onward(at, impossible, 0)

  if goal.costs.speech.discards[at.piece] is some(Discard { end, cost }) {
    goal.discards_are_near(at, end, cost, impossible, impossible)
  }
}

proof fn Sweep.no_take_from(self, goal: Goal, piece: Int, count: Int, band: Band, line: Int) {
  require @has_ring(goal, piece),
    @suits(goal.costs),
    0 <= count <= goal.costs.speech.ending_count(piece)
  require @is_covered(goal.costs, piece, count, band),
    goal.is_onward(on_script(piece, line), impossible, 0)
  require line >= 0, not band.has(line + 1)
  claim goal.is_onward(on_script(piece, line), impossible, count)

  if count > 0 {
    @no_take_from(goal, piece, count - 1, band, line)
    prove band.covers(@bands[@slot_after(count - 1 + 1)])
    goal.take_is_near(piece, line, count - 1, impossible, impossible)
    if goal.costs.is_ordinary() {
      goal.costs.dead_end_adds_nothing(piece, line, count - 1, impossible)
    }
  }
}

// A state that only leads to spare ones is spare too.
proof fn Goal.dead_ends_are_spare(self, piece: Int, low: Int, high: Int) {
  require 0 <= low <= high, @can_spare(piece, high)
  require every line in low..high { @leads_nowhere(piece, line) }
  decreases high - low
  claim every line in low..high + 1 { @can_spare(piece, line) }

  if low < high and @costs.is_ordinary() {
    neither = (impossible, impossible)
    @dead_ends_are_spare(piece, low + 1, high)
    @skips_are_right(piece, low, impossible, impossible, neither, neither)
  }
}

proof fn Sweep.outside_is_right(self, goal: Goal, piece: Int, band: Band, low: Int, high: Int) {
  require @has_newest(goal, piece, band, high), goal.can_spare(piece, high)
  require 0 <= low <= high <= @targets.size, high <= band.low or band.high <= low
  claim @has_newest(goal, piece, band, low)

  if goal.costs.is_ordinary() {
    prove every line in low..high {
      identical(@on[@slot][line], impossible)
        and identical(@off[line], impossible)
        and goal.leads_nowhere(piece, line)
    }

    goal.dead_ends_are_spare(piece, low, high)
  }
}

proof fn Goal.block_is_right(
  self,
  piece: Int,
  line: Int,
  on: Block,
  off: Block,
  next: (F64, F64),
  by_skipping: F64,
  best: (Block, Block),
  lane: Int,
) {
  require @costs.is_ordinary(),
    line >= 0,
    0 <= lane < block_lines,
    by_skipping == skip_to(next.0, next.1)
  require @has_filled(piece, line, on, off)
  require @is_right(on_script(piece, line + block_lines), next.0),
    @is_right(off_script(piece, line + block_lines), next.1)
  require has_skipped(on, off, by_skipping, @costs.cost_to_leave(piece), best.0, best.1)
  decreases block_lines - lane
  claim every k in lane..block_lines {
    @is_right(on_script(piece, line + k), best.0[k])
      and @is_right(off_script(piece, line + k), best.1[k])
  }

  here = (best.0[lane], best.1[lane])
  if lane == block_lines - 1 {
    @skips_are_right(piece, line + lane, on[lane], off[lane], next, here)
  } else {
    @block_is_right(piece, line, on, off, next, by_skipping, best, lane + 1)
    @skips_are_right(
      piece,
      line + lane,
      on[lane],
      off[lane],
      (best.0[lane + 1], best.1[lane + 1]),
      here,
    )
  }
}

spec fn Goal.has_filled(self, piece: Int, line: Int, on: Block, off: Block) -> Bool {
  every k in 0..block_lines {
    @is_filled(on_script(piece, line + k), on[k])
      and @is_filled(off_script(piece, line + k), off[k])
  }
}

// A state may be dropped if its outlook is above this limit.
spec fn Goal.allows(self, limit: F64) -> Bool {
  if @cutoff is :above(most) { identical(limit, @costs.with_rounding(most)) }
}

proof fn Goal.poor_outlook_is_spare(
  self,
  at: Place,
  found: F64,
  best: F64,
  reach: F64,
  limit: F64,
) {
  require @costs.is_ordinary(), @allows(limit), @is_right(at, found), 0.0 <= best <= found
  require 0 <= at.piece < @costs.bounds.size,
    is_reach(reach, @costs.bounds[at.piece], at.line),
    not (reach + best <= limit)
  claim @is_right(at, impossible)

  least = @costs.least(at)
  if @costs.can_afford(@budget(), at, least) {
    @costs.affordable_is_kept(@budget(), at, least)
    prove 0.0 <= least <= @budget()
    @budget_is_allowed(limit)
    sums_keep_order(reach, best, least)
    prove reach + least <= @costs.with_rounding(@budget())
  }
}

proof fn Goal.budget_is_allowed(self, limit: F64) {
  require @costs.is_ordinary(), @allows(limit), @budget() >= 0.0
  claim @budget() <= @costs.with_rounding(@budget()) <= limit

  prove 1.0 <= @costs.size() <= 1.0e6

  if @cutoff is :above(most) {
    prove most >= 0.0
    prove rounding_share * (most + @costs.size()) >= 0.0
    prove most <= limit
    prove @costs.with_rounding(highest_limit / 2.0) <= highest_limit
  }
}

proof fn Goal.blank_rows_are_right(self, row: [F64], depth: Int) {
  require depth > 0, every cost in row { identical(cost, impossible) }

  spec end = @costs.speech.piece_count() + 1
  claim @has_mark(row, row, Band {}, -1)
  claim every piece in end..end + depth { @has_rows(row, row, Band {}, piece, 0) }
}

proof fn Goal.only_the_finish_is_free(self, off: [F64], band: Band) {
  spec piece = @costs.speech.piece_count()

  require @has_row(off, band, off_script(piece + 1, 0))

  claim @encloses(Band {}, off)
  claim every line in 0..off.size {
    @is_filled(on_script(piece, line), if line == @costs.targets.size { 0.0 } else { impossible })
      and @is_filled(off_script(piece, line), impossible)
  }
}

proof fn Sweep.discards_are_right(self, goal: Goal, piece: Int, line: Int) {
  require 0 <= piece < goal.costs.speech.piece_count(), @has_mark(goal, piece), line >= 0
  claim if goal.costs.speech.discards[piece] is some(Discard { cost, .. }) {
    if line + 1 < @mark_on.size {
      skipped = cost + no_retake_cost + @mark_on[line + 1]
      goal.is_onward(on_script(piece, line), lesser(skipped, cost + @mark_on[line]), 0)
        and goal.is_onward(off_script(piece, line), lesser(skipped, cost + @mark_off[line]), 0)
    }
  } else {
    goal.is_onward(on_script(piece, line), impossible, 0)
      and goal.is_onward(off_script(piece, line), impossible, 0)
  }

  if goal.costs.speech.discards[piece] is some(Discard { end, cost }) {
    if line + 1 < @mark_on.size {
      goal.discards_are_near(on_script(piece, line), end, cost, @mark_on[line + 1], @mark_on[line])
      goal.discards_are_near(
        off_script(piece, line),
        end,
        cost,
        @mark_on[line + 1],
        @mark_off[line],
      )
    }
  }
}
