// Why the bounds hold for the real moves, which cost no less than those that they were made from.
part of align

proof fn prices_are_modest() {
  claim every k in 0..price_count { -missing_line_cost <= prices[k] <= 5.0 }
}

proof fn dearer_is_within(bound: Bound, so_far: Bound, cheap: F64, lines: F64, dear: F64) {
  require is_within(bound, so_far, cheap, lines), lines == 0.0 or lines == 1.0
  require 0.0 <= cheap <= dear <= 1.0e13
  claim is_within(bound, so_far, dear, lines)

  prices_are_modest()
  prove every k in 0..price_count { bound[k] <= so_far[k] + (dear + lines * prices[k]) } by {
    sum_grows(bound[k], so_far[k], cheap + lines * prices[k], dear + lines * prices[k])
  }
}

proof fn skipping_is_within(bound: Bound, so_far: Bound, cost: F64) {
  require is_within(bound, so_far, cost, 0.0), is_cost(cost)
  claim is_within(bound, so_far, cost + no_retake_cost, 1.0)

  prices_are_modest()
  prove every k in 0..price_count {
    bound[k] <= so_far[k] + (cost + no_retake_cost + 1.0 * prices[k])
  } by {
    sum_grows(bound[k], so_far[k], cost + 0.0 * prices[k], cost + no_retake_cost + 1.0 * prices[k])
  }
}

proof fn staying_is_within(bound: Bound) {
  require are_numbers([bound])
  claim is_within(bound, bound, missing_line_cost, 1.0)
  claim is_within(bound, bound, leave_script_cost, 0.0)
    and is_within(bound, bound, stop_early_cost, 0.0)

  prices_are_modest()
  prove every k in 0..price_count {
    not bound[k].is_nan() and 0.0 <= missing_line_cost + 1.0 * prices[k] <= 200.0
  }
}

proof fn Costs.take_is_a_step(self, piece: Int, line: Int, index: Int) {
  require @has_ordinary_costs(), @can_take(piece, line, index)
  claim @take_cost(piece, line, index) >= 0.0
  claim @is_step(
    on_script(piece, line),
    @take_cost(piece, line, index),
    on_script(piece + index + 1, line + 1),
  )

  ending = @speech.ending(piece, index)
  prove is_cost(ending.pause_cost)
    and is_logarithm(ending.log_length)
    and is_logarithm(@targets[line])
  prove @speech.has_followed(@bounds, piece)
  cost = @take_cost(piece, line, index)
  dearer_is_within(@bounds[piece + index + 1], @bounds[piece], ending.pause_cost, 1.0, cost)
}

proof fn Costs.others_are_steps(self, at: Place) {
  require @has_ordinary_costs(), @has(at)
  claim if @speech.discards.get(at.piece) is some(some(Discard { end, cost })) {
    @is_step(at, cost, Place { ..at, piece: end })
      and if at.line < @targets.size {
        @is_step(at, cost + no_retake_cost, on_script(end, at.line + 1))
      }
  }

  claim if at.is_off_script and @speech.ending_count(at.piece) > 0 {
    @is_step(at, @cost_to_return(at.piece), on_script(at.piece + 1, at.line))
      and @is_step(at, extra_piece_cost, off_script(at.piece + 1, at.line))
  }

  claim if at.is_off_script and at.line < @targets.size {
    @is_step(at, missing_line_cost, on_script(at.piece, at.line + 1))
      and @is_step(at, missing_line_cost, off_script(at.piece, at.line + 1))
  }

  claim at.is_off_script or @is_step(at, @cost_to_leave(at.piece), off_script(at.piece, at.line))

  (piece, here) = (at.piece, @bounds[at.piece])
  staying_is_within(here)
  if piece < @speech.piece_count() {
    if @speech.discards[piece] is some(Discard { end, cost }) {
      skipping_is_within(@bounds[end], here, cost)
    }

    if @speech.ending_count(piece) > 0 {
      dearer_is_within(@bounds[piece + 1], here, extra_piece_cost, 0.0, @cost_to_return(piece))
    }
  }
}

proof fn sum_grows(bound: F64, so_far: F64, cheap: F64, dear: F64) {
  require bound <= so_far + cheap, -1.0e15 <= cheap <= dear <= 1.0e15
  claim bound <= so_far + dear
}

proof fn greater_is_reach(reach: F64, bound: Bound, line: Int, k: Int) {
  require is_reach(reach, bound, line), are_numbers([bound]), 0 <= k < price_count
  claim is_reach(greater(reach, bound[k] - prices[k] * F64(line)), bound, line)

  prices_are_modest()
  prove -1.0e8 <= prices[k] * F64(line) <= 1.0e8
  prove not (bound[k] - prices[k] * F64(line)).is_nan()
}
