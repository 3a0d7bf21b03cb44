// Finds the cost of finishing from each state that matters. The table has a row for each piece and
// a column for each line. A *sweep* goes from the last row to the first, and drops all but a *band*
// of each. Costs are summed in the same order as in a full table, so where a state's cheapest way
// to finish wasn't dropped, its cost is exactly the same, and so is how a tie is broken.
part of align

const impossible = F64.infinity()

const block_lines = 8
const lane_numbers: Block = [0.0, 1.0, 2.0, 3.0, 4.0, 5.0, 6.0, 7.0]
const no_moves: Block = [impossible; block_lines]

type Block = [F64; block_lines]

// The lines `low..high`, in whole blocks.
data Band { low: Size = 0, high: Size = 0 }

inline fn Band.is_empty(self) -> Bool { @low >= @high }

inline fn Band.join(self, other: Band) -> Band {
  if @is_empty() { return other }
  if other.is_empty() { return self }
  Band { low: min(@low, other.low), high: max(@high, other.high) }
}

inline fn Band.overlap(self, other: Band) -> Band {
  low = min(max(@low, other.low), @high)
  Band { low, high: max(low, min(@high, other.high)) }
}

inline fn Band.width(self) -> Size { @high - @low }

// Which states a sweep keeps, by their *outlook*: the cost to finish plus the least cost to reach.
type Cutoff = above_best(F64) | above(F64)

data Goal { costs: read Costs, cutoff: Cutoff }

// The sweep has to be exact for readings that cost up to this. A scout owes nothing.
spec fn Goal.budget(self) -> F64 {
  opaque

  :above(limit) = @cutoff else return -1.0
  if limit > highest_limit { highest_limit / 2.0 } else { limit }
}

// The cost that was found is never below the plain table's, and is the same if a reading within the
// budget could pass through there.
spec fn Goal.is_right(self, at: Place, found: F64) -> Bool { @is_near(at, found, @costs.least(at)) }

spec fn Goal.is_near(self, at: Place, found: F64, least: F64) -> Bool {
  opaque

  if @costs.is_ordinary() {
    0.0 <= least <= found and if @costs.can_afford(@budget(), at, least) { found <= least }
  }
}

// Passes on each row's band, with its costs on and off the script, and returns the cost from the
// start.
inline fn Goal.sweep(self, visit: fn(Size, Band, [F64], [F64])) -> F64 {
  claim @is_right(on_script(0, 0), result)

  var sweep = Sweep(self)
  for piece in reverse 0..@costs.speech.piece_count() + 1 {
    // Each row that a move can still lead to is right.
    invariant sweep.has_added(self, piece)

    sweep.add_row(self, piece)
    visit(piece, sweep.bands[sweep.slot], sweep.on[sweep.slot], sweep.off)
  }

  sweep.on[sweep.slot][0]
}

// The rows that a move can still lead to. Each is impossible outside its band, and has a block to
// spare at its end.
type Sweep {
  line_count: Size,
  targets: List<F64>,
  longest_target: F64,

  // On the script, a ring of as many rows as a take can span, with the newest at `slot`.
  on: List<List<F64>>,
  bands: List<Band>,
  slot: Size = 0,

  // Off the script, only the newest row.
  off: List<F64>,

  // The row after the next marked piece, where a discard leads.
  mark_on: List<F64>,
  mark_off: List<F64>,
  mark_band: Band = Band {},
}
  claim @targets.size == @line_count - @line_count % block_lines + 2 * block_lines
  claim @on.size == @bands.size and @on.size >= 2 and @slot < @on.size
  claim every row in @on { row.size == @targets.size }
  claim @off.size == @targets.size
    and @mark_on.size == @targets.size
    and @mark_off.size == @targets.size
  claim @mark_band.fits(@targets.size) and every band in @bands { band.fits(@targets.size) }

fn Sweep.new(goal: Goal) -> Sweep {
  claim result.has_added(goal, goal.costs.speech.piece_count() + 1)

  costs = goal.costs
  var depth = 2
  for piece in 0..costs.speech.piece_count() {
    invariant depth >= 2
      and every earlier in 0..piece { costs.speech.ending_count(earlier) < depth }

    depth = max(depth, costs.speech.endings_from(piece).size + 1)
  }

  width = (costs.targets.size + 1).round_up(block_lines) + block_lines
  row = List.filled(width, impossible)
  proof goal.blank_rows_are_right(row, depth)
  Sweep {
    line_count: costs.targets.size,
    targets: costs.targets + List.filled(width - costs.targets.size, 0.0),
    longest_target: costs.targets.max() else 0.0,
    on: List.filled(depth, row),
    bands: List.filled(depth, Band {}),
    off: row,
    mark_on: row,
    mark_off: row,
  }
}

// Returns the slot of the row that's this many pieces after the newest.
inline fn Sweep.slot_after(self, count: Size) -> Size {
  if @slot + count < @on.size { @slot + count } else { @slot + count - @on.size }
}

simd fn Sweep.add_row(edit self, goal: Goal, piece: Size) {
  proved require piece <= goal.costs.speech.piece_count(), @has_added(goal, piece + 1)
  claim @has_added(goal, piece)

  @begin_row(goal, piece)
  is_last = piece == goal.costs.speech.piece_count()
  var band = if is_last { @fill_last(goal) } else { @fill(goal, piece) }
  by_skipping = @skip_within(goal, piece, band)
  limit = match goal.cutoff {
    :above_best(margin) => @best_outlook(band, goal.costs.bounds[piece]) + margin
    :above(limit) => goal.costs.with_rounding(limit)
  }

  @widen(goal, piece, edit band, by_skipping, limit)
  @trim(goal, piece, edit band, limit)
  @bands[@slot] = band
}

inline fn Sweep.begin_row(edit self, goal: Goal, piece: Size) {
  proved require piece <= goal.costs.speech.piece_count(), @has_added(goal, piece + 1)
  claim @has_begun(goal, piece)

  speech = goal.costs.speech
  if piece < speech.piece_count() and speech.is_marked(piece) { @remember_mark(goal, piece + 1) }

  @slot = @slot_after(@on.size - 1)
  stale = @bands[@slot]
  @on[@slot][stale.low..stale.high].fill(impossible)
}

fn Sweep.remember_mark(edit self, goal: Goal, piece: Size) {
  proved require @has_added(goal, piece)
  claim goal.has_mark(@mark_on, @mark_off, @mark_band, piece) and @mark_band == @bands[@slot]

  Band { low, high } = @mark_band.join(@bands[@slot])
  @mark_on[low..high].copy_from(@on[@slot][low..high])
  @mark_off[low..high].copy_from(@off[low..high])
  @mark_band = @bands[@slot]
}

fn Sweep.fill_last(edit self, goal: Goal) -> Band {
  spec piece = goal.costs.speech.piece_count()
  proved require @has_begun(goal, piece)
  claim @has_newest(goal, piece, result, @targets.size) and @keeps_later_rows(old self)

  proof goal.only_the_finish_is_free(@off, @bands[@slot_after(1)])
  @on[@slot][@line_count] = 0.0
  low = @line_count - @line_count % block_lines
  Band { low, high: low + block_lines }
}

// Fills the newest row with the costs of the moves that lead to a later one, and returns the band
// that has any.
inline fn Sweep.fill(edit self, goal: Goal, piece: Size) -> Band {
  proved require piece < goal.costs.speech.piece_count(), @has_begun(goal, piece)
  claim @has_newest(goal, piece, result, @targets.size) and @keeps_later_rows(old self)

  speech = goal.costs.speech
  count = @longest_take(goal.costs, piece)
  var band = if speech.discards[piece] is none { Band {} } else { @mark_band }
  for index in 0..count { band = band.join(@bands[@slot_after(index + 1)]) }

  proof @outside_leads_nowhere(goal, piece, count, band)
  if band.is_empty() { return band }
  if band.low > 0 { band.low -= block_lines }

  @fill_band(goal, piece, count, band)
  band
}

// Returns the most pieces that any line's take can have.
inline fn Sweep.longest_take(self, costs: Costs, piece: Size) -> Size {
  proved require piece < costs.speech.piece_count(), @suits(costs)
  claim costs.takes_at_most(piece, result)

  endings = costs.speech.endings_from(piece)
  var count = endings.size
  while count > 1 and endings[count - 1].log_length - @longest_target > log_max_stretch {
    count -= 1
    proof @too_long_for_any(costs, piece, count)
  }

  count
}

inline fn Sweep.fill_band(edit self, goal: Goal, piece: Size, count: Size, band: Band) {
  proved require piece < goal.costs.speech.piece_count(), @has_begun(goal, piece)
  proved require goal.costs.takes_at_most(piece, count), count < @on.size
  proved require band.fits(@targets.size), goal.encloses(band, @off)
  proved require every line in 0..@targets.size {
    band.has(line) or goal.leads_nowhere(piece, line)
  }

  claim @has_newest(goal, piece, band, @targets.size) and @keeps_later_rows(old self)

  for line in band.low..band.high by block_lines {
    invariant line % block_lines == 0 and @keeps_later_rows(old self)
    invariant every at in 0..@targets.size {
      if band.low <= at < line {
        goal.is_filled(on_script(piece, at), @on[@slot][at])
          and goal.is_filled(off_script(piece, at), @off[at])
      } else {
        identical(@on[@slot][at], (old @on)[@slot][at]) and identical(@off[at], (old @off)[at])
      }
    }

    var (on, off) = @by_discarding(goal, piece, line)
    if count > 0 { @add_extras(goal, piece, line, edit off) }
    @add_takes(goal, piece, line, count, edit on)
    @store_block(line, on, off)
  }
}

// Returns a block's costs on and off the script.
inline fn Sweep.by_discarding(self, goal: Goal, piece: Size, line: Size) -> (Block, Block) {
  proved require piece < goal.costs.speech.piece_count(), @has_mark(goal, piece)
  claim every k in 0..block_lines {
    goal.is_onward(on_script(piece, line + k), result.0[k], 0)
      and goal.is_onward(off_script(piece, line + k), result.1[k], 0)
  } by {
    @discards_are_right(goal, piece, line + k)
  }

  var on = copy no_moves, off = copy no_moves
  if goal.costs.speech.discards[piece] is some(Discard { cost, .. }) {
    improve(edit on, cost + no_retake_cost, @mark_on, line + 1)
    off = copy on
    improve(edit on, cost, @mark_on, line)
    improve(edit off, cost, @mark_off, line)
  }

  (on, off)
}

inline fn Sweep.add_extras(self, goal: Goal, piece: Size, line: Size, edit off: Block) {
  proved require goal.costs.speech.ending_count(piece) > 0, @has_ring(goal, piece)
  proved require line + block_lines <= @off.size,
    every k in 0..block_lines {
      goal.is_onward(off_script(piece, line + k), off[k], 0)
        and goal.is_right(off_script(piece + 1, line + k), @off[line + k])
    }

  claim every k in 0..block_lines { goal.is_filled(off_script(piece, line + k), off[k]) } by {
    goal.extras_are_near(
      piece,
      line + k,
      (old off)[k],
      @on[@slot_after(1)][line + k],
      @off[line + k],
    )
  }

  cost_to_return = extra_piece_cost + goal.costs.speech.cuts[piece + 1]
  improve(edit off, cost_to_return, @on[@slot_after(1)], line)
  improve(edit off, extra_piece_cost, @off, line)
}

inline fn Sweep.add_takes(self, goal: Goal, piece: Size, line: Size, count: Size, edit on: Block) {
  proved require goal.costs.takes_at_most(piece, count), count < @on.size
  proved require piece < goal.costs.speech.piece_count(), @suits(goal.costs), @has_ring(goal, piece)
  proved require every k in 0..block_lines { goal.is_onward(on_script(piece, line + k), on[k], 0) }
  claim every k in 0..block_lines { goal.is_filled(on_script(piece, line + k), on[k]) }

  targets = load(@targets, line)
  endings = goal.costs.speech.endings_from(piece)[..count]
  fitting = count_that_fit(endings, targets)
  for index, ending in endings[..fitting] {
    invariant every k in 0..block_lines { goal.is_onward(on_script(piece, line + k), on[k], index) }

    slot = @slot_after(index + 1)
    after = load(@on[slot], line + 1)
    spec shorter = on
    add_take(edit on, ending, index, targets, after)
    prove every k in 0..block_lines {
      goal.is_onward(on_script(piece, line + k), on[k], index + 1)
    } by {
      goal.take_is_near(piece, line + k, index, shorter[k], after[k])
    }
  }

  prove every k in 0..block_lines { goal.is_filled(on_script(piece, line + k), on[k]) } by {
    goal.no_longer_takes(on_script(piece, line + k), on[k], fitting)
  }
}

// Counts the endings before the first that's too long for every line of a block. So one long line
// only makes work for its own block.
inline fn count_that_fit(endings: [Ending], targets: Block) -> Size {
  claim result <= endings.size
  claim if result < endings.size {
    result > 0
      and every k in 0..block_lines { endings[result].log_length - targets[k] > log_max_stretch }
  }

  for index in 1..endings.size {
    if targets.all(target => endings[index].log_length - target > log_max_stretch) { return index }
  }

  endings.size
}

inline fn add_take(edit on: Block, ending: Ending, index: Size, targets: Block, after: Block) {
  claim every k in 0..block_lines {
    identical(on[k], with_take((old on)[k], ending, index, targets[k], after[k]))
  }

  max_log_ratio = if index == 0 { impossible } else { log_max_stretch }
  for k in 0..block_lines {
    log_ratio = ending.log_length - targets[k]
    cost = plus_misfit(ending.pause_cost, log_ratio) + after[k]
    on[k] = if log_ratio > max_log_ratio { on[k] } else { lesser(on[k], cost) }
  }
}

// This is exactly `cost + misfit(log_ratio)` in fewer steps, since doubling and halving don't
// round.
inline fn plus_misfit(cost: F64, log_ratio: F64) -> F64 {
  half = log_ratio.abs() * (0.5 / length_spread)
  (if half < 1.0 { half * half } else { half.mul_add(2.0, -1.0) }).mul_add(2.0, cost)
}

// Adds to a band the moves that stay in the newest row, which leave the script and skip lines.
// Returns the cost of finishing by a skip from the line before the band.
inline fn Sweep.skip_within(edit self, goal: Goal, piece: Size, band: Band) -> F64 {
  proved require @suits(goal.costs), @has_newest(goal, piece, band, @targets.size)
  claim @has_newest(goal, piece, band, band.low) and @skips_at(goal, band.low, result)
  claim @keeps_later_rows(old self)

  proof goal.impossible_is_near(on_script(piece, @targets.size))
  proof goal.impossible_is_near(off_script(piece, @targets.size))
  proof @outside_is_right(goal, piece, band, band.high, @targets.size)
  prove goal.encloses(band, @on[@slot]) and goal.encloses(band, @off)
  var by_skipping = impossible
  for block in reverse band.low / block_lines..band.high / block_lines {
    invariant @has_newest(goal, piece, band, block * block_lines)
    invariant @skips_at(goal, block * block_lines, by_skipping) and @keeps_later_rows(old self)

    by_skipping = @skip_lines(goal, piece, band, block * block_lines, by_skipping)
  }

  by_skipping
}

// Skipping lines is the only move from below the band.
inline fn Sweep.widen(
  edit self,
  goal: Goal,
  piece: Size,
  edit band: Band,
  first_skip: F64,
  limit: F64,
) {
  proved require goal.allows(limit), @suits(goal.costs)
  proved require @has_newest(goal, piece, band, band.low), @skips_at(goal, band.low, first_skip)
  claim @has_newest(goal, piece, band, 0) and @keeps_later_rows(old self)

  var by_skipping = first_skip
  while band.low > 0 and @is_worth_keeping(goal, piece, band.low, limit) {
    band.low -= block_lines
    by_skipping = @skip_lines(goal, piece, band, band.low, by_skipping)
  }

  proof if band.low > 0 { @outside_is_right(goal, piece, band, 0, band.low) }
}

inline fn Sweep.trim(edit self, goal: Goal, piece: Size, edit band: Band, limit: F64) {
  proved require goal.allows(limit), @suits(goal.costs), @has_newest(goal, piece, band, 0)
  claim @has_newest(goal, piece, band, 0) and @keeps_later_rows(old self)

  while not band.is_empty() and not @is_worth_keeping(goal, piece, band.low, limit) {
    prove @has_block(goal, piece, band.low)
    @store_block(band.low, no_moves, no_moves)
    band.low += block_lines
  }

  while not band.is_empty() and not @is_worth_keeping(goal, piece, band.high - block_lines, limit) {
    invariant @has_newest(goal, piece, band, 0) and @keeps_later_rows(old self)

    band.high -= block_lines
    prove @has_block(goal, piece, band.high)
    @store_block(band.high, no_moves, no_moves)
  }
}

// Adds those moves to one block. `by_skipping` is the cost of finishing by a skip from its last
// line. Returns that for the line before the block.
inline fn Sweep.skip_lines(
  edit self,
  goal: Goal,
  piece: Size,
  band: Band,
  line: Size,
  by_skipping: F64,
) -> F64 {
  proved require band.low <= line <= band.high - block_lines
  proved require @has_newest(goal, piece, band, line + block_lines),
    @skips_at(goal, line + block_lines, by_skipping)
  claim @has_newest(goal, piece, band, line) and @skips_at(goal, line, result)
  claim @keeps_later_rows(old self)

  cost_to_leave = if piece < goal.costs.speech.piece_count() {
    leave_script_cost
  } else {
    stop_early_cost
  }

  (on, off) = (load(@on[@slot], line), load(@off, line))
  (best_on, best_off, before) = skip_in_block(on, off, by_skipping, cost_to_leave)
  proof if goal.costs.is_ordinary() {
    next = (@on[@slot][line + block_lines], @off[line + block_lines])
    prove goal.has_filled(piece, line, on, off)
    prove goal.is_right(on_script(piece, line + block_lines), next.0)
    prove goal.is_right(off_script(piece, line + block_lines), next.1)
    prove next.0 >= 0.0 and next.1 >= 0.0
    prove by_skipping > 0.0
    goal.block_is_right(piece, line, on, off, next, by_skipping, (best_on, best_off), 0)
  }

  prove every at in line..line + block_lines {
    goal.is_right(on_script(piece, at), best_on[at - line])
      and goal.is_right(off_script(piece, at), best_off[at - line])
  }

  @store_block(line, best_on, best_off)
  before
}

inline fn skip_in_block(
  on: Block,
  off: Block,
  by_skipping: F64,
  cost_to_leave: F64,
) -> (Block, Block, F64) {
  spec has_costs = are_costs(on) and are_costs(off) and by_skipping > 0.0 and cost_to_leave >= 0.0
  claim if has_costs {
    has_skipped(on, off, by_skipping, cost_to_leave, result.0, result.1)
      and result.2 == skip_to(result.0[0], result.1[0])
  }

  // The cost to finish from the line before each, by skipping no further than this block's end.
  var within = copy no_moves
  for k in 0..block_lines { within[k] = missing_line_cost + lesser(on[k], off[k]) }
  spec costs = within
  prove if has_costs { looks_ahead(within, costs, 1) }
  within = or_skipping(or_skipping(or_skipping(within, 1), 2), 4)
  prove if has_costs { looks_ahead(within, costs, 8) }

  beyond = skipping_past(by_skipping)
  var best_on = copy no_moves, best_off = shifted(within, 1)
  for k in 0..block_lines {
    best_off[k] = lesser(lesser(off[k], best_off[k]), beyond[k])
    best_on[k] = lesser(on[k], cost_to_leave + best_off[k])
  }

  proof if has_costs {
    block_skips(on, off, by_skipping, cost_to_leave, costs, best_on, best_off)
  }

  (best_on, best_off, lesser(within[0], missing_line_cost + beyond[0]))
}

// Returns the cost to finish from each line by skipping the rest of its block. Skips are paid for
// one at a time, since their total could round differently.
inline fn skipping_past(by_skipping: F64) -> Block {
  claim if by_skipping > 0.0 {
    every k in 0..block_lines {
      identical(result[k], after_skipping(by_skipping, block_lines - 1 - k))
    }
  }

  var beyond = [by_skipping; block_lines]
  for count in 1..block_lines {
    invariant if by_skipping > 0.0 {
      every k in 0..block_lines {
        identical(beyond[k], after_skipping(by_skipping, count - 1 - k))
      }
    }

    for k in 0..block_lines {
      beyond[k] += if k < count { missing_line_cost } else { 0.0 }
    }
  }

  beyond
}

// Lets each line take the cost from `count` lines later, by skipping those.
inline fn or_skipping(costs: Block, count: Size) -> Block {
  claim every first: Block {
    if looks_ahead(costs, first, count) { looks_ahead(result, first, 2 * count) }
  }

  var later = shifted(costs, count)
  for done in 0..count {
    invariant every k in 0..block_lines {
      identical(later[k], after_skipping(costs.get(k + count) else impossible, done))
    }

    for k in 0..block_lines { later[k] += missing_line_cost }
  }

  for k in 0..block_lines { later[k] = lesser(costs[k], later[k]) }
  proof reach_doubles(costs, count, later)
  later
}

inline fn shifted(block: Block, count: Size) -> Block {
  claim every k in 0..block_lines { identical(result[k], block.get(k + count) else impossible) }

  var later = copy no_moves
  for k in 0..block_lines {
    later[k] = if k + count < block_lines { block[k + count] } else { impossible }
  }

  later
}

inline fn Sweep.outlooks(self, line: Size, reaches: Block) -> Block {
  claim line + block_lines <= @off.size and every k in 0..block_lines {
    identical(result[k], reaches[k] + lesser(@on[@slot][line + k], @off[line + k]))
  }

  (on, off) = (load(@on[@slot], line), load(@off, line))
  var outlooks = copy reaches
  for k in 0..block_lines { outlooks[k] += lesser(on[k], off[k]) }
  outlooks
}

inline fn Sweep.best_outlook(self, band: Band, bound: Bound) -> F64 {
  var best = [impossible; block_lines]
  for line in band.low..band.high by block_lines {
    outlooks = @outlooks(line, least_to_reach(bound, line))
    for k in 0..block_lines { best[k] = lesser(best[k], outlooks[k]) }
  }

  least_of(best)
}

inline fn Sweep.is_worth_keeping(self, goal: Goal, piece: Size, line: Size, limit: F64) -> Bool {
  proved require goal.allows(limit), @suits(goal.costs)
  claim if not result and @has_block(goal, piece, line) {
    every at in line..line + block_lines { goal.can_spare(piece, at) }
  }

  reaches = least_to_reach(goal.costs.bounds[piece], line)
  outlooks = @outlooks(line, reaches)
  best = least_of(outlooks)
  proof if goal.costs.is_ordinary() and @has_block(goal, piece, line) and not (best <= limit) {
    prove are_numbers([goal.costs.bounds[piece]]) and line <= 2_000_000
    prove every k in 0..block_lines {
      reaches[k] >= 0.0 and @on[@slot][line + k] >= 0.0 and @off[line + k] >= 0.0
    }

    prove are_costs(outlooks)
    prove every at in line..line + block_lines { goal.can_spare(piece, at) } by {
      (on, off) = (@on[@slot][at], @off[at])
      goal.poor_outlook_is_spare(
        on_script(piece, at),
        on,
        lesser(on, off),
        reaches[at - line],
        limit,
      )
      goal.poor_outlook_is_spare(
        off_script(piece, at),
        off,
        lesser(on, off),
        reaches[at - line],
        limit,
      )
    }
  }

  best <= limit
}

inline fn Sweep.store_block(edit self, line: Size, on: Block, off: Block) {
  claim @keeps_later_rows(old self)
  claim is_stored(@on[@slot], (old @on)[@slot], line, on) and is_stored(@off, old @off, line, off)

  store(edit @on[@slot], line, on)
  store(edit @off, line, off)
}

// Takes a move of this cost to each state in a block of `row`, where that's cheaper.
inline fn improve(edit best: Block, cost: F64, row: [F64], line: Size) {
  claim line + block_lines <= row.size and every k in 0..block_lines {
    identical(best[k], lesser((old best)[k], cost + row[line + k]))
  }

  after = load(row, line)
  for k in 0..block_lines { best[k] = lesser(best[k], cost + after[k]) }
}

inline fn least_of(block: Block) -> F64 {
  claim if are_costs(block) {
    result >= 0.0 and every k in 0..block_lines { result <= block[k] }
  }

  var half = [0.0; 4]
  for k in 0..4 { half[k] = lesser(block[k], block[k + 4]) }
  lesser(lesser(half[0], half[2]), lesser(half[1], half[3]))
}

inline fn load(row: [F64], line: Size) -> Block {
  claim is_loaded(result, row, line)

  from = row[line..line + block_lines]
  var block = [0.0; block_lines]
  for k in 0..block_lines { block[k] = from[k] }
  block
}

inline fn store(edit row: [F64], line: Size, block: Block) {
  claim is_stored(row, old row, line, block)

  edit to = row[line..line + block_lines]
  for k in 0..block_lines { to[k] = block[k] }
}
