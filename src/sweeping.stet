// Finds the cost of finishing from each state that matters. The table has a row for each phrase and
// a column for each line. A *sweep* goes from the last row to the first, and drops all but a *band*
// of each. Costs are summed in the same order as in a full table, so where a state's cheapest way
// to finish wasn't dropped, its cost is exactly the same, and so is how a tie is broken.
part of align

const impossible = F64.infinity()

const block_lines = 8
const lane_numbers: Block = [0.0, 1.0, 2.0, 3.0, 4.0, 5.0, 6.0, 7.0]
const no_moves: Block = [impossible; block_lines]

type Block = [F64; block_lines]

// The lines `low..high`, in whole blocks.
data Band { low: Size = 0, high: Size = 0 }

inline fn Band.is_empty(self) -> Bool { @low >= @high }

inline fn Band.join(self, other: Band) -> Band {
  if @is_empty() { return other }
  if other.is_empty() { return self }
  Band { low: min(@low, other.low), high: max(@high, other.high) }
}

inline fn Band.overlap(self, other: Band) -> Band {
  low = min(max(@low, other.low), @high)
  Band { low, high: max(low, min(@high, other.high)) }
}

inline fn Band.width(self) -> Size { @high - @low }

// Which states a sweep keeps, by their *outlook*: the cost to finish plus the least cost to reach.
type Cutoff = above_best(F64) | above(F64)

data Goal { costs: read Costs, cutoff: Cutoff }

// The sweep has to be exact for readings that cost up to this. A scout owes nothing.
spec fn Goal.budget(self) -> F64 {
  opaque

  :above(limit) = @cutoff else return -1.0
  if limit > highest_limit { highest_limit / 2.0 } else { limit }
}

// The cost that was found is never below the plain table's, and is the same if a reading within the
// budget could pass through there.
spec fn Goal.is_right(self, at: Place, found: F64) -> Bool { @is_near(at, found, @costs.least(at)) }

spec fn Goal.is_near(self, at: Place, found: F64, least: F64) -> Bool {
  opaque

  if @costs.is_ordinary() {
    0.0 <= least <= found and if @costs.can_afford(@budget(), at, least) { found <= least }
  }
}

// Passes on each row's band, with its costs on and off the script, and returns the cost from the
// start.
inline fn Costs.sweep(self, cutoff: Cutoff, visit: fn(Size, Band, [F64], [F64])) -> F64 {
  var sweep = Sweep(self)
  for phrase in reverse 0..@speech.phrase_count() + 1 {
    sweep.add_row(@speech, phrase, @bounds[phrase], cutoff)
    visit(phrase, sweep.bands[sweep.slot], sweep.on[sweep.slot], sweep.off)
  }

  sweep.on[sweep.slot][0]
}

// The rows that a move can still lead to. Each is impossible outside its band, and has a block to
// spare at its end.
type Sweep {
  line_count: Size,
  targets: List<F64>,
  longest_target: F64,

  // On the script, a ring of as many rows as a take can span, with the newest at `slot`.
  on: List<List<F64>>,
  bands: List<Band>,
  slot: Size = 0,

  // Off the script, only the newest row.
  off: List<F64>,

  // The row after the next marked phrase, where a discard leads.
  mark_on: List<F64>,
  mark_off: List<F64>,
  mark_band: Band = Band {},
}

fn Sweep.new(costs: Costs) -> Sweep {
  var depth = 2
  for phrase in 0..costs.speech.phrase_count() {
    depth = max(depth, costs.speech.endings_from(phrase).size + 1)
  }

  width = (costs.targets.size + 1).round_up(block_lines) + block_lines
  row = List.filled(width, impossible)
  Sweep {
    line_count: costs.targets.size,
    targets: costs.targets + List.filled(width - costs.targets.size, 0.0),
    longest_target: costs.targets.max() else 0.0,
    on: List.filled(depth, row),
    bands: List.filled(depth, Band {}),
    off: row,
    mark_on: row,
    mark_off: row,
  }
}

// Returns the slot of the row that's this many phrases after the newest.
inline fn Sweep.slot_after(self, count: Size) -> Size {
  if @slot + count < @on.size { @slot + count } else { @slot + count - @on.size }
}

simd fn Sweep.add_row(edit self, speech: Speech, phrase: Size, bound: Bound, cutoff: Cutoff) {
  is_last = phrase == speech.phrase_count()
  if not is_last and speech.is_marked(phrase) { @remember_mark() }

  @slot = @slot_after(@on.size - 1)
  stale = @bands[@slot]
  @on[@slot][stale.low..stale.high].fill(impossible)

  var band = if is_last { @fill_last() } else { @fill(speech, phrase) }
  cost_to_leave = if is_last { stop_early_cost } else { leave_script_cost }
  var by_skipping = impossible
  for block in reverse band.low / block_lines..band.high / block_lines {
    by_skipping = @skip_lines(block * block_lines, by_skipping, cost_to_leave)
  }

  limit = match cutoff {
    :above_best(margin) => @best_outlook(band, bound) + margin
    :above(limit) => limit
  }

  // Skipping lines is the only move from below the band.
  while band.low > 0 and @is_worth_keeping(band.low, bound, limit) {
    band.low -= block_lines
    by_skipping = @skip_lines(band.low, by_skipping, cost_to_leave)
  }

  while not band.is_empty() and not @is_worth_keeping(band.low, bound, limit) {
    @drop_block(band.low)
    band.low += block_lines
  }

  while not band.is_empty() and not @is_worth_keeping(band.high - block_lines, bound, limit) {
    band.high -= block_lines
    @drop_block(band.high)
  }

  @bands[@slot] = band
}

fn Sweep.remember_mark(edit self) {
  Band { low, high } = @mark_band.join(@bands[@slot])
  @mark_on[low..high].copy_from(@on[@slot][low..high])
  @mark_off[low..high].copy_from(@off[low..high])
  @mark_band = @bands[@slot]
}

fn Sweep.fill_last(edit self) -> Band {
  @on[@slot][@line_count] = 0.0
  low = @line_count - @line_count % block_lines
  Band { low, high: low + block_lines }
}

// Fills the newest row with the costs of the moves that lead to a later one, and returns the band
// that has any.
inline fn Sweep.fill(edit self, speech: Speech, phrase: Size) -> Band {
  var endings = speech.endings_from(phrase)
  while endings.size > 1
      and endings[endings.size - 1].log_length - @longest_target > log_max_stretch {
    endings = endings[..endings.size - 1]
  }

  discard = speech.discards[phrase]
  var band = if discard is none { Band {} } else { @mark_band }
  for index in 0..endings.size { band = band.join(@bands[@slot_after(index + 1)]) }
  if band.is_empty() { return band }
  if band.low > 0 { band.low -= block_lines }

  cost_to_return = extra_phrase_cost + speech.cuts[phrase + 1]
  for line in band.low..band.high by block_lines {
    var on = copy no_moves, off = copy no_moves
    if discard is some(Discard { cost, .. }) {
      improve(edit on, cost + no_retake_cost, @mark_on, line + 1)
      off = copy on
      improve(edit on, cost, @mark_on, line)
      improve(edit off, cost, @mark_off, line)
    }

    if not endings.is_empty() {
      improve(edit off, cost_to_return, @on[@slot_after(1)], line)
      improve(edit off, extra_phrase_cost, @off, line)
    }

    targets = load(@targets, line)
    for index, ending in endings {
      after = load(@on[@slot_after(index + 1)], line + 1)
      max_log_ratio = if index == 0 { impossible } else { log_max_stretch }
      for k in 0..block_lines {
        log_ratio = ending.log_length - targets[k]
        cost = plus_misfit(ending.pause_cost, log_ratio) + after[k]
        on[k] = if log_ratio > max_log_ratio { on[k] } else { lesser(on[k], cost) }
      }
    }

    store(edit @on[@slot], line, on)
    store(edit @off, line, off)
  }

  band
}

// This is exactly `cost + misfit(log_ratio)` in fewer steps, since doubling and halving don't
// round.
inline fn plus_misfit(cost: F64, log_ratio: F64) -> F64 {
  half = log_ratio.abs() * (0.5 / length_spread)
  (if half < 1.0 { half * half } else { half.mul_add(2.0, -1.0) }).mul_add(2.0, cost)
}

// Adds to a block the moves that stay in the newest row, which leave the script and skip lines.
// `by_skipping` is the cost of finishing by a skip from the block's last line. Returns that for the
// line before the block.
inline fn Sweep.skip_lines(edit self, line: Size, by_skipping: F64, cost_to_leave: F64) -> F64 {
  (on, off, before) =
    skip_in_block(load(@on[@slot], line), load(@off, line), by_skipping, cost_to_leave)
  store(edit @on[@slot], line, on)
  store(edit @off, line, off)
  before
}

inline fn skip_in_block(
  on: Block,
  off: Block,
  by_skipping: F64,
  cost_to_leave: F64,
) -> (Block, Block, F64) {
  spec has_costs = are_costs(on) and are_costs(off) and by_skipping > 0.0 and cost_to_leave >= 0.0
  claim if has_costs {
    has_skipped(on, off, by_skipping, cost_to_leave, result.0, result.1)
      and result.2 == skip_to(result.0[0], result.1[0])
  }

  // The cost to finish from the line before each, by skipping no further than this block's end.
  var within = copy no_moves
  for k in 0..block_lines { within[k] = missing_line_cost + lesser(on[k], off[k]) }
  spec costs = within
  prove if has_costs { looks_ahead(within, costs, 1) }
  within = or_skipping(or_skipping(or_skipping(within, 1), 2), 4)
  prove if has_costs { looks_ahead(within, costs, 8) }

  beyond = skipping_past(by_skipping)
  var best_on = copy no_moves, best_off = shifted(within, 1)
  for k in 0..block_lines {
    best_off[k] = lesser(lesser(off[k], best_off[k]), beyond[k])
    best_on[k] = lesser(on[k], cost_to_leave + best_off[k])
  }

  proof if has_costs {
    block_skips(on, off, by_skipping, cost_to_leave, costs, best_on, best_off)
  }

  (best_on, best_off, lesser(within[0], missing_line_cost + beyond[0]))
}

// Returns the cost to finish from each line by skipping the rest of its block. Skips are paid for
// one at a time, since their total could round differently.
inline fn skipping_past(by_skipping: F64) -> Block {
  claim if by_skipping > 0.0 {
    every k in 0..block_lines {
      identical(result[k], after_skipping(by_skipping, block_lines - 1 - k))
    }
  }

  var beyond = [by_skipping; block_lines]
  for count in 1..block_lines {
    invariant if by_skipping > 0.0 {
      every k in 0..block_lines {
        identical(beyond[k], after_skipping(by_skipping, count - 1 - k))
      }
    }

    for k in 0..block_lines {
      beyond[k] += if k < count { missing_line_cost } else { 0.0 }
    }
  }

  beyond
}

// Lets each line take the cost from `count` lines later, by skipping those.
inline fn or_skipping(costs: Block, count: Size) -> Block {
  claim every first: Block {
    if looks_ahead(costs, first, count) { looks_ahead(result, first, 2 * count) }
  }

  var later = shifted(costs, count)
  for done in 0..count {
    invariant every k in 0..block_lines {
      identical(later[k], after_skipping(costs.get(k + count) else impossible, done))
    }

    for k in 0..block_lines { later[k] += missing_line_cost }
  }

  for k in 0..block_lines { later[k] = lesser(costs[k], later[k]) }
  proof reach_doubles(costs, count, later)
  later
}

inline fn shifted(block: Block, count: Size) -> Block {
  claim every k in 0..block_lines { identical(result[k], block.get(k + count) else impossible) }

  var later = copy no_moves
  for k in 0..block_lines {
    later[k] = if k + count < block_lines { block[k + count] } else { impossible }
  }

  later
}

inline fn Sweep.outlooks(self, line: Size, bound: Bound) -> Block {
  (on, off) = (load(@on[@slot], line), load(@off, line))
  var outlooks = least_to_reach(bound, line)
  for k in 0..block_lines { outlooks[k] += lesser(on[k], off[k]) }
  outlooks
}

inline fn Sweep.best_outlook(self, band: Band, bound: Bound) -> F64 {
  var best = [impossible; block_lines]
  for line in band.low..band.high by block_lines {
    outlooks = @outlooks(line, bound)
    for k in 0..block_lines { best[k] = lesser(best[k], outlooks[k]) }
  }

  least_of(best)
}

inline fn Sweep.is_worth_keeping(self, line: Size, bound: Bound, limit: F64) -> Bool {
  least_of(@outlooks(line, bound)) <= limit
}

inline fn Sweep.drop_block(edit self, line: Size) {
  store(edit @on[@slot], line, no_moves)
  store(edit @off, line, no_moves)
}

// Takes a move of this cost to each state in a block of `row`, where that's cheaper.
inline fn improve(edit best: Block, cost: F64, row: [F64], line: Size) {
  after = load(row, line)
  for k in 0..block_lines { best[k] = lesser(best[k], cost + after[k]) }
}

inline fn least_of(block: Block) -> F64 {
  var half = [0.0; 4]
  for k in 0..4 { half[k] = lesser(block[k], block[k + 4]) }
  lesser(lesser(half[0], half[2]), lesser(half[1], half[3]))
}

inline fn load(row: [F64], line: Size) -> Block {
  from = row[line..line + block_lines]
  var block = [0.0; block_lines]
  for k in 0..block_lines { block[k] = from[k] }
  block
}

inline fn store(edit row: [F64], line: Size, block: Block) {
  edit to = row[line..line + block_lines]
  for k in 0..block_lines { to[k] = block[k] }
}
