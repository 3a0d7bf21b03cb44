// Works out the least that it can cost to reach a state, so that a search from the other end can
// leave out the states that no cheap reading passes through.
//
// Pretend that every take fits its line perfectly, and that there are as many lines as we like, at
// some *price* each. The cheapest way to reach each piece is then found in one pass. A real
// reading that gets there with n lines would cost no less if it paid the price too, so it costs at
// least that amount less n times the price. That holds for any price, and the highest bound is
// used.
part of align

const price_count = 8

// No price may be so low that it pays to skip a line. The highest is about what it costs to save a
// line by joining two takes across a long gap.
const prices: [F64; price_count] = [-missing_line_cost, -0.5, 0.0, 0.75, 1.5, 2.25, 3.0, 4.5]

// The cost of reaching a piece, at each price.
type Bound = [F64; price_count]

// The prover can't follow logarithms, so it's told that they come out as ordinary numbers.
spec fn is_cost(cost: F64) -> Bool { 0.0 <= cost <= 1.0e12 }
spec fn is_logarithm(number: F64) -> Bool { -1.0e3 <= number <= 1.0e3 }

spec fn Speech.has_ordinary_costs(self) -> Bool {
  (every cut in @cuts { is_cost(cut) })
    and (every ending in @endings {
      is_cost(ending.pause_cost) and is_logarithm(ending.log_length)
    })
    and every discard in @discards {
      if discard is some(Discard { cost, .. }) { is_cost(cost) }
    }
}

// At no price is `bound` higher than `so_far` and then a move of this cost that passes `lines`.
spec fn is_within(bound: Bound, so_far: Bound, cost: F64, lines: F64) -> Bool {
  every k in 0..price_count { bound[k] <= so_far[k] + (cost + lines * prices[k]) }
}

// The bounds start at 0, and rise by no more than the cheapest move of each kind.
spec fn Speech.is_bounded_by(self, bounds: [Bound]) -> Bool {
  bounds.size == @discards.size + 1
    and (every k in 0..price_count { bounds[0][k] == 0.0 })
    and are_numbers(bounds)
    and every piece in 0..@discards.size { @has_followed(bounds, piece) }
}

spec fn are_numbers(bounds: [Bound]) -> Bool {
  every bound in bounds {
    every k in 0..price_count { not bound[k].is_nan() }
  }
}

spec fn Speech.has_followed(self, bounds: [Bound], piece: Int) -> Bool {
  require bounds.size == @discards.size + 1, 0 <= piece < @discards.size

  so_far = bounds[piece]
  (if @discards[piece] is some(Discard { end, cost }) { is_within(bounds[end], so_far, cost, 0.0) })
    and (if @ending_count(piece) > 0 {
      is_within(bounds[piece + 1], so_far, extra_piece_cost, 0.0)
    })
    and @has_followed_takes(bounds, piece, @ending_count(piece))
}

spec fn Speech.has_followed_takes(self, bounds: [Bound], piece: Int, count: Int) -> Bool {
  require bounds.size == @discards.size + 1,
    0 <= piece < @discards.size,
    count <= @ending_count(piece)

  every index in 0..count {
    @endings.get(@first_ending[piece] + index) is some(ending)
      and is_within(bounds[piece + index + 1], bounds[piece], ending.pause_cost, 1.0)
  }
}

simd fn Speech.bounds(self) -> List<Bound> {
  claim if @has_ordinary_costs() { @is_bounded_by(result) }

  var bounds = List.filled(@piece_count() + 1, [impossible; price_count])
  bounds[0] = [0.0; price_count]
  for piece in 0..@piece_count() {
    invariant if @has_ordinary_costs() {
      are_numbers(bounds) and every earlier in 0..piece { @has_followed(bounds, earlier) }
    }

    spec before = bounds
    so_far = copy bounds[piece]
    if @discards[piece] is some(Discard { end, cost }) {
      lower(edit bounds[end], so_far, cost, 0.0)
    }

    if not @is_marked(piece) { lower(edit bounds[piece + 1], so_far, extra_piece_cost, 0.0) }

    spec halfway = bounds
    for index, ending in @endings_from(piece) {
      invariant bounds.size == halfway.size
        and every at in 0..piece + 1 { identical(bounds[at], before[at]) }
      invariant if @has_ordinary_costs() {
        are_numbers(bounds)
          and are_no_higher(bounds, halfway)
          and @has_followed_takes(bounds, piece, index)
      }

      lower(edit bounds[piece + index + 1], so_far, ending.pause_cost, 1.0)
    }

    prove if @has_ordinary_costs() {
      are_no_higher(bounds, before) and @has_followed(bounds, piece)
    }
  }

  bounds
}

spec fn are_no_higher(bounds: [Bound], others: [Bound]) -> Bool {
  bounds.size == others.size and every at in 0..bounds.size {
    every k in 0..price_count { bounds[at][k] <= others[at][k] }
  }
}

inline fn lower(edit bound: Bound, so_far: Bound, cost: F64, lines: F64) {
  claim if is_cost(cost) and (lines == 0.0 or lines == 1.0) and are_numbers([old bound, so_far]) {
    is_within(bound, so_far, cost, lines)
      and every k in 0..price_count { bound[k] <= (old bound)[k] }
  }

  for k in 0..price_count {
    invariant every j in 0..k {
      identical(bound[j], lesser((old bound)[j], so_far[j] + (cost + lines * prices[j])))
    }

    bound[k] = lesser(bound[k], so_far[k] + (cost + lines * prices[k]))
  }

  proof prices_are_modest()
  prove if is_cost(cost) and (lines == 0.0 or lines == 1.0) and are_numbers([old bound, so_far]) {
    every k in 0..price_count {
      not (old bound)[k].is_nan()
        and not so_far[k].is_nan()
        and -2.0 <= cost + lines * prices[k] <= 2.0e12
    }
  }
}

// It's 0, or the bound on this line at one of the prices.
spec fn is_reach(reach: F64, bound: Bound, line: Int) -> Bool {
  opaque

  0 <= line <= 3_000_000
    and reach >= 0.0
    and (reach == 0.0
      or any k in 0..price_count { identical(reach, bound[k] - prices[k] * F64(line)) })
}

// Returns the least cost of reaching the bound's piece at each line of a block.
inline fn least_to_reach(bound: Bound, first_line: Size) -> Block {
  spec is_modest = are_numbers([bound]) and first_line <= 2_000_000
  claim if is_modest {
    every k in 0..block_lines { is_reach(result[k], bound, first_line + k) }
  }

  var lines = [F64(first_line); block_lines], least = [0.0; block_lines]
  for k in 0..block_lines { lines[k] += lane_numbers[k] }
  prove every k in 0..block_lines {
    if is_modest { identical(lines[k], F64(first_line + k)) }
  } by {
    counting_is_exact(first_line, k)
  }

  for p in 0..price_count {
    invariant if is_modest {
      every k in 0..block_lines { is_reach(least[k], bound, first_line + k) }
    }

    prove every k in 0..block_lines {
      if is_modest {
        is_reach(greater(least[k], bound[p] - prices[p] * lines[k]), bound, first_line + k)
      }
    } by {
      greater_is_reach(least[k], bound, first_line + k, p)
    }

    for k in 0..block_lines {
      least[k] = greater(least[k], bound[p] - prices[p] * lines[k])
    }
  }

  least
}

// No cost is a NaN, so these don't have to look for one, as `min` and `max` do.
inline fn lesser(a: F64, b: F64) -> F64 {
  if a < b { a } else { b }
}

inline fn greater(a: F64, b: F64) -> F64 {
  if a > b { a } else { b }
}

spec fn Costs.has_ordinary_costs(self) -> Bool {
  @speech.has_ordinary_costs() and every target in @targets { is_logarithm(target) }
}

// The claims about whole readings suppose this. Rounding could add up to more in a larger session.
spec fn Costs.is_ordinary(self) -> Bool {
  opaque

  @has_ordinary_costs()
    and 1 <= @speech.piece_count() + @targets.size <= 1_000_000
    and every piece in 0..@speech.piece_count() {
      every line in 0..@targets.size {
        every index in 0..@speech.ending_count(piece) { @has_regular_take(piece, line, index) }
      }
    }
}

// The move goes forward within the table, and the bound rises by no more than it costs, with the
// price of a line if it passes one.
spec fn Costs.is_step(self, from: Place, cost: F64, to: Place) -> Bool {
  opaque

  lines = if to.line == from.line { 0.0 } else { 1.0 }
  @has(from)
    and @has(to)
    and from.rank() < to.rank()
    and from.line <= to.line <= from.line + 1
    and 0.0 <= cost <= 1.0e13
    and is_within(@bounds[to.piece], @bounds[from.piece], cost, lines)
}

pub proof fn Costs.moves_are_steps(self, from: State) {
  require @has_ordinary_costs(), @has(from.place())
  claim every move in @moves_from(from) { @is_step(from.place(), move.cost, move.to.place()) }

  @others_are_steps(from.place())
  if not from.is_off_script {
    prove every index in 0..@take_count(from.piece, from.line, 0) {
      @is_step(from.place(), @take_from(from, index).cost, @take_from(from, index).to.place())
    } by {
      @take_is_a_step(from.piece, from.line, index)
    }
  }
}

// Rounding is only followed up to this cost.
const highest_limit = 1.0e30

// At no price does the bound rule out a place, if it costs `rest` to finish from there.
spec fn Costs.is_kept(self, limit: F64, at: Place, rest: F64) -> Bool {
  @has(at) and every k in 0..price_count {
    @bounds[at.piece][k] - prices[k] * F64(at.line) + rest <= @with_rounding(limit)
  }
}

spec fn place_after(moves: [Move], count: Int) -> Place {
  if moves.get(count - 1) is some(last) { last.to.place() } else { on_script(0, 0) }
}

spec fn cost_after(moves: [Move], count: Int) -> F64 {
  decreases moves.size - count
  claim if every move in moves { move.cost >= 0.0 } { result >= 0.0 }

  if moves.get(count) is some(next) { next.cost + cost_after(moves, count + 1) } else { 0.0 }
}

// The bounds are never too high: they rule out no part of a reading that's within the limit.
pub proof fn Costs.bounds_are_low(self, moves: [Move], limit: F64, count: Int) {
  require @is_ordinary(), 0 <= count <= moves.size, cost_after(moves, 0) <= limit <= highest_limit
  require every at, move in moves { @is_step(place_after(moves, at), move.cost, move.to.place()) }
  claim @is_kept(limit, place_after(moves, count), cost_after(moves, count))

  @reading_is_affordable(moves, limit, count)
  @affordable_is_kept(limit, place_after(moves, count), cost_after(moves, count))
}
