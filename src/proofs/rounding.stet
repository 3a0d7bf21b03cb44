// Why the bounds hold over a whole reading, although each of its sums is rounded.
part of align

// A reading that costs at most `limit` could be at this place with `rest` still to pay, as far as
// the bounds can tell.
spec fn Costs.can_afford(self, limit: F64, at: Place, rest: F64) -> Bool {
  opaque

  @has(at) and 0.0 <= rest <= limit <= highest_limit and every k in 0..price_count {
    @bounds[at.piece][k] <= ceiling(limit, rest, prices[k], F64(at.line), @slack(limit, at))
  }
}

spec fn ceiling(limit: F64, rest: F64, price: F64, line: F64, slack: F64) -> F64 {
  limit - rest + price * line + slack
}

// What rounding may have added to a bound on the way to a place.
spec fn Costs.slack(self, limit: F64, at: Place) -> F64 {
  require @has(at)

  F64(at.rank()) * (1.0e-13 * (limit + @size()))
}

proof fn Costs.reading_is_affordable(self, moves: [Move], limit: F64, count: Int) {
  require @is_ordinary(), 0 <= count <= moves.size, cost_after(moves, 0) <= limit <= highest_limit
  require every at, move in moves { @is_step(place_after(moves, at), move.cost, move.to.place()) }
  claim @can_afford(limit, place_after(moves, count), cost_after(moves, count))

  if count == 0 {
    @start_is_affordable(limit, cost_after(moves, 0))
  } else {
    (from, rest) = (place_after(moves, count - 1), cost_after(moves, count - 1))
    Move { to, cost, .. } = moves[count - 1]
    @reading_is_affordable(moves, limit, count - 1)
    @step_is_affordable(limit, from, rest, cost, to.place(), cost_after(moves, count))
  }
}

proof fn Costs.start_is_affordable(self, limit: F64, rest: F64) {
  require @is_ordinary(), 0.0 <= rest <= limit <= highest_limit
  claim @can_afford(limit, on_script(0, 0), rest)

  prove every k in 0..price_count {
    0.0 <= ceiling(limit, rest, prices[k], 0.0, @slack(limit, on_script(0, 0)))
  }
}

proof fn Costs.step_is_affordable(
  self,
  limit: F64,
  from: Place,
  rest: F64,
  cost: F64,
  to: Place,
  later: F64,
) {
  require @is_ordinary(), @can_afford(limit, from, rest), @is_step(from, cost, to)
  require 0.0 <= later, cost + later <= rest
  claim @can_afford(limit, to, later)

  lines = if to.line == from.line { 0.0 } else { 1.0 }
  (line, slack, more) = (F64(from.line), @slack(limit, from), @slack(limit, to))
  prove 0.0 <= rest <= limit <= highest_limit
  prove later <= rest and cost <= rest
  counting_is_exact(from.line, 1)
  slack_grows(limit + @size(), from.rank(), to.rank())
  prove every k in 0..price_count {
    @bounds[to.piece][k] <= ceiling(limit, later, prices[k], F64(to.line), more)
  } by {
    ceiling_keeps_up(limit, rest, later, cost, prices[k], line, lines, @size(), slack, more)
    sum_keeps_order(
      @bounds[from.piece][k],
      ceiling(limit, rest, prices[k], line, slack),
      cost + lines * prices[k],
    )
  }
}

proof fn counting_is_exact(count: Int, more: Int) {
  require 0 <= count <= 2_000_000, 0 <= more < block_lines
  claim identical(F64(count) + F64(more), F64(count + more))
  claim identical(F64(count) + 0.0, F64(count))
}

proof fn sum_keeps_order(low: F64, high: F64, added: F64) {
  require low <= high, -1.0e50 <= added <= 1.0e50
  claim low + added <= high + added and low - added <= high - added
}

proof fn slack_grows(scale: F64, rank: Int, next_rank: Int) {
  require 1.0 <= scale <= 1.0e31, 0 <= rank < next_rank <= 2_000_001
  claim F64(rank) * (1.0e-13 * scale) + 5.0e-14 * scale <= F64(next_rank) * (1.0e-13 * scale)
  claim 0.0 <= F64(rank) * (1.0e-13 * scale) <= scale
  claim F64(next_rank) * (1.0e-13 * scale) <= scale
}

proof fn ceiling_keeps_up(
  limit: F64,
  rest: F64,
  later: F64,
  cost: F64,
  price: F64,
  line: F64,
  lines: F64,
  size: F64,
  slack: F64,
  more: F64,
) {
  require 0.0 <= rest <= limit <= highest_limit
  require 0.0 <= later <= rest, 0.0 <= cost <= rest, cost + later <= rest
  require -1.0 <= price <= 5.0, lines == 0.0 or lines == 1.0
  require 0.0 <= line <= size, 1.0 <= size <= 1.0e6
  require 0.0 <= slack <= limit + size, slack + 5.0e-14 * (limit + size) <= more <= limit + size
  claim ceiling(limit, rest, price, line, slack) + (cost + lines * price)
    <= ceiling(limit, later, price, line + lines, more)
}

proof fn Costs.affordable_is_kept(self, limit: F64, at: Place, rest: F64) {
  require @is_ordinary(), @can_afford(limit, at, rest)
  claim @is_kept(limit, at, rest)

  prove @has(at) and 0.0 <= rest <= limit <= highest_limit

  prove every k in 0..price_count {
    @bounds[at.piece][k] - prices[k] * F64(at.line) + rest <= @with_rounding(limit)
  } by {
    slack_is_covered(@bounds[at.piece][k], limit, rest, prices[k], F64(at.line), @size(), at.rank())
  }
}

proof fn slack_is_covered(
  bound: F64,
  limit: F64,
  rest: F64,
  price: F64,
  line: F64,
  size: F64,
  rank: Int,
) {
  require 0.0 <= rest <= limit <= highest_limit, -1.0 <= price <= 5.0
  require 0.0 <= line <= size, 1.0 <= size <= 1.0e6, 0 <= rank <= 2_000_001
  require bound <= ceiling(limit, rest, price, line, F64(rank) * (1.0e-13 * (limit + size)))
  claim bound - price * line + rest <= limit + rounding_share * (limit + size)

  slack = F64(rank) * (1.0e-13 * (limit + size))
  highest = ceiling(limit, rest, price, line, slack)
  prove highest - price * line + rest <= limit + rounding_share * (limit + size)
  sum_keeps_order(bound, highest, price * line)
  sum_keeps_order(bound - price * line, highest - price * line, rest)
}
