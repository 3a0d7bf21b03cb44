// Why skipping lines by doubling costs the same as skipping them one at a time.
part of align

spec fn are_costs(block: Block) -> Bool {
  every k in 0..block_lines { block[k] >= 0.0 }
}

spec fn after_skipping(cost: F64, count: Int) -> F64 {
  claim if cost > 0.0 { result > 0.0 }
  claim if cost == impossible { result == impossible }

  if count <= 0 { cost } else { missing_line_cost + after_skipping(cost, count - 1) }
}

// The least cost of going on from one of the `count` lines that begin at `lane`.
spec fn least_among(costs: Block, lane: Int, count: Int) -> F64 {
  claim if every k in 0..block_lines { costs[k] > 0.0 } { result > 0.0 }

  if count <= 0 or not (0 <= lane < block_lines) { return impossible }
  lesser(costs[lane], missing_line_cost + least_among(costs, lane + 1, count - 1))
}

spec fn looks_ahead(found: Block, costs: Block, count: Int) -> Bool {
  every k in 0..block_lines {
    costs[k] > 0.0 and identical(found[k], least_among(costs, k, count))
  }
}

proof fn reach_doubles(found: Block, count: Size, doubled: Block) {
  require every k in 0..block_lines {
    identical(
      doubled[k],
      lesser(found[k], after_skipping(found.get(k + count) else impossible, count)),
    )
  }

  claim every costs: Block {
    if looks_ahead(found, costs, count) { looks_ahead(doubled, costs, 2 * count) }
  } by {
    prove every k in 0..block_lines { identical(doubled[k], least_among(costs, k, 2 * count)) } by {
      reaches_add_up(costs, k, count, count)
    }
  }
}

proof fn reaches_add_up(costs: Block, lane: Int, near: Int, far: Int) {
  require every k in 0..block_lines { costs[k] > 0.0 }
  require lane >= 0, near >= 0, far >= 0
  decreases near
  claim identical(
    least_among(costs, lane, near + far),
    lesser(
      least_among(costs, lane, near),
      after_skipping(least_among(costs, lane + near, far), near),
    ),
  )

  if near > 0 and lane < block_lines {
    reaches_add_up(costs, lane + 1, near - 1, far)
    skips_regroup(
      costs[lane],
      least_among(costs, lane + 1, near - 1),
      after_skipping(least_among(costs, lane + near, far), near - 1),
    )
  }
}

proof fn skips_regroup(here: F64, near: F64, far: F64) {
  require here > 0.0, near > 0.0, far > 0.0
  claim identical(
    lesser(here, missing_line_cost + lesser(near, far)),
    lesser(lesser(here, missing_line_cost + near), missing_line_cost + far),
  )

  adds_to_both(missing_line_cost, near, far)
}

proof fn reach_ends_with_block(costs: Block, lane: Int, count: Int) {
  require lane >= 0, count >= 0, lane + count >= block_lines
  decreases count
  claim identical(least_among(costs, lane, count), least_among(costs, lane, count + 1))

  if lane < block_lines { reach_ends_with_block(costs, lane + 1, count - 1) }
}

// Each line off the script may skip to the next, and each on it may leave.
spec fn has_skipped(
  on: Block,
  off: Block,
  by_skipping: F64,
  cost_to_leave: F64,
  best_on: Block,
  best_off: Block,
) -> Bool {
  every k in 0..block_lines {
    next = if k == block_lines - 1 { by_skipping } else { skip_to(best_on[k + 1], best_off[k + 1]) }
    best_off[k] == lesser(off[k], next)
      and identical(best_on[k], lesser(on[k], cost_to_leave + best_off[k]))
  }
}

spec fn skip_to(on: F64, off: F64) -> F64 { missing_line_cost + lesser(on, off) }

proof fn lane_skips(on: F64, off: F64, within: F64, beyond: F64, cost_to_leave: F64) {
  require on >= 0.0, off >= 0.0, within >= 0.0, beyond >= 0.0, cost_to_leave >= 0.0

  spec best_off = lesser(lesser(off, within), beyond)
  claim skip_to(lesser(on, cost_to_leave + best_off), best_off)
    == lesser(lesser(skip_to(on, off), missing_line_cost + within), missing_line_cost + beyond)

  prove best_off <= cost_to_leave + best_off
  adds_to_both(missing_line_cost, lesser(lesser(on, off), within), beyond)
  adds_to_both(missing_line_cost, lesser(on, off), within)
}

proof fn block_skips(
  on: Block,
  off: Block,
  by_skipping: F64,
  cost_to_leave: F64,
  costs: Block,
  best_on: Block,
  best_off: Block,
) {
  require are_costs(on), are_costs(off), by_skipping > 0.0, cost_to_leave >= 0.0
  require every k in 0..block_lines {
    costs[k] > 0.0
      and identical(costs[k], skip_to(on[k], off[k]))
      and identical(
        best_off[k],
        lesser(lesser(off[k], least_among(costs, k + 1, 8)), after_skipping(by_skipping, 7 - k)),
      )
      and identical(best_on[k], lesser(on[k], cost_to_leave + best_off[k]))
  }

  claim has_skipped(on, off, by_skipping, cost_to_leave, best_on, best_off)
  claim skip_to(best_on[0], best_off[0])
    == lesser(least_among(costs, 0, 8), missing_line_cost + after_skipping(by_skipping, 7))

  prove every k in 0..block_lines {
    skip_to(best_on[k], best_off[k])
      == lesser(least_among(costs, k, 8), after_skipping(by_skipping, 8 - k))
  } by {
    reach_ends_with_block(costs, k + 1, 7)
    lane_skips(
      on[k],
      off[k],
      least_among(costs, k + 1, 8),
      after_skipping(by_skipping, 7 - k),
      cost_to_leave,
    )
  }
}
