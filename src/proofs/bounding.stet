// Why the bounds hold for the real moves, which cost no less than those that they were made from.
part of align

proof fn prices_are_modest() {
  claim every k in 0..price_count { -missing_line_cost <= prices[k] <= 5.0 }
}

proof fn dearer_is_within(bound: Bound, so_far: Bound, cheap: F64, lines: F64, dear: F64) {
  require is_within(bound, so_far, cheap, lines), lines == 0.0 or lines == 1.0
  require 0.0 <= cheap <= dear <= 1.0e13
  claim is_within(bound, so_far, dear, lines)

  prices_are_modest()
  prove every k in 0..price_count { bound[k] <= so_far[k] + (dear + lines * prices[k]) } by {
    sum_grows(bound[k], so_far[k], cheap + lines * prices[k], dear + lines * prices[k])
  }
}

proof fn skipping_is_within(bound: Bound, so_far: Bound, cost: F64) {
  require is_within(bound, so_far, cost, 0.0), is_cost(cost)
  claim is_within(bound, so_far, cost + no_retake_cost, 1.0)

  prices_are_modest()
  prove every k in 0..price_count {
    bound[k] <= so_far[k] + (cost + no_retake_cost + 1.0 * prices[k])
  } by {
    sum_grows(bound[k], so_far[k], cost + 0.0 * prices[k], cost + no_retake_cost + 1.0 * prices[k])
  }
}

proof fn staying_is_within(bound: Bound) {
  require are_numbers([bound])
  claim is_within(bound, bound, missing_line_cost, 1.0)
  claim is_within(bound, bound, leave_script_cost, 0.0)
    and is_within(bound, bound, stop_early_cost, 0.0)

  prices_are_modest()
  prove every k in 0..price_count {
    not bound[k].is_nan() and 0.0 <= missing_line_cost + 1.0 * prices[k] <= 200.0
  }
}

proof fn Costs.take_is_a_step(self, phrase: Int, line: Int, index: Int) {
  require @has_ordinary_costs(), @can_take(phrase, line, index)
  claim @take_cost(phrase, line, index) >= 0.0
  claim @is_step(
    on_script(phrase, line),
    @take_cost(phrase, line, index),
    on_script(phrase + index + 1, line + 1),
  )

  ending = @speech.ending(phrase, index)
  prove is_cost(ending.pause_cost)
    and is_logarithm(ending.log_length)
    and is_logarithm(@targets[line])
  prove @speech.has_followed(@bounds, phrase)
  cost = @take_cost(phrase, line, index)
  dearer_is_within(@bounds[phrase + index + 1], @bounds[phrase], ending.pause_cost, 1.0, cost)
}

proof fn Costs.others_are_steps(self, at: Place) {
  require @has_ordinary_costs(), @has(at)
  claim if @speech.discards.get(at.phrase) is some(some(Discard { end, cost })) {
    @is_step(at, cost, Place { ..at, phrase: end })
      and if at.line < @targets.size {
        @is_step(at, cost + no_retake_cost, on_script(end, at.line + 1))
      }
  }

  claim if at.is_off_script and @speech.ending_count(at.phrase) > 0 {
    @is_step(at, @cost_to_return(at.phrase), on_script(at.phrase + 1, at.line))
      and @is_step(at, extra_phrase_cost, off_script(at.phrase + 1, at.line))
  }

  claim if at.is_off_script and at.line < @targets.size {
    @is_step(at, missing_line_cost, on_script(at.phrase, at.line + 1))
      and @is_step(at, missing_line_cost, off_script(at.phrase, at.line + 1))
  }

  claim at.is_off_script or @is_step(at, @cost_to_leave(at.phrase), off_script(at.phrase, at.line))

  (phrase, here) = (at.phrase, @bounds[at.phrase])
  staying_is_within(here)
  if phrase < @speech.phrase_count() {
    if @speech.discards[phrase] is some(Discard { end, cost }) {
      skipping_is_within(@bounds[end], here, cost)
    }

    if @speech.ending_count(phrase) > 0 {
      dearer_is_within(@bounds[phrase + 1], here, extra_phrase_cost, 0.0, @cost_to_return(phrase))
    }
  }
}

proof fn sum_grows(bound: F64, so_far: F64, cheap: F64, dear: F64) {
  require bound <= so_far + cheap, -1.0e15 <= cheap <= dear <= 1.0e15
  claim bound <= so_far + dear
}

proof fn greater_is_reach(reach: F64, bound: Bound, line: Int, k: Int) {
  require is_reach(reach, bound, line), are_numbers([bound]), 0 <= k < price_count
  claim is_reach(greater(reach, bound[k] - prices[k] * F64(line)), bound, line)

  prices_are_modest()
  prove -1.0e8 <= prices[k] * F64(line) <= 1.0e8
  prove not (bound[k] - prices[k] * F64(line)).is_nan()
}
