// Why the bounds hold for the real moves, which cost no less than those that they were made from.
part of align

proof fn prices_are_modest() {
  claim every k in 0..price_count { -missing_line_cost <= prices[k] <= 5.0 }
}

proof fn dearer_is_within(bound: Bound, so_far: Bound, cheap: F64, lines: F64, dear: F64) {
  require is_within(bound, so_far, cheap, lines), lines == 0.0 or lines == 1.0
  require 0.0 <= cheap <= dear <= 1.0e13
  claim is_within(bound, so_far, dear, lines)

  prices_are_modest()
  prove every k in 0..price_count { bound[k] <= so_far[k] + (dear + lines * prices[k]) } by {
    sum_grows(bound[k], so_far[k], cheap + lines * prices[k], dear + lines * prices[k])
  }
}

proof fn skipping_is_within(bound: Bound, so_far: Bound, cost: F64) {
  require is_within(bound, so_far, cost, 0.0), is_cost(cost)
  claim is_within(bound, so_far, cost + no_retake_cost, 1.0)

  prices_are_modest()
  prove every k in 0..price_count {
    bound[k] <= so_far[k] + (cost + no_retake_cost + 1.0 * prices[k])
  } by {
    sum_grows(bound[k], so_far[k], cost + 0.0 * prices[k], cost + no_retake_cost + 1.0 * prices[k])
  }
}

proof fn staying_is_within(bound: Bound) {
  require are_numbers([bound])
  claim is_within(bound, bound, missing_line_cost, 1.0)
  claim is_within(bound, bound, leave_script_cost, 0.0)
    and is_within(bound, bound, stop_early_cost, 0.0)

  prices_are_modest()
  prove every k in 0..price_count {
    not bound[k].is_nan() and 0.0 <= missing_line_cost + 1.0 * prices[k] <= 200.0
  }
}

proof fn Costs.takes_are_within(self, phrase: Size, line: Size) {
  require @has_ordinary_costs(), phrase < @speech.phrase_count(), line < @targets.size
  claim every index in 0..@speech.ending_count(phrase) {
    @speech.endings.get(@speech.first_ending[phrase] + index) is some(ending)
      and 0.0 <= ending.pause_cost + misfit(ending.log_length - @targets[line]) <= 1.0e13
      and is_within(
        @bounds[phrase + index + 1],
        @bounds[phrase],
        ending.pause_cost + misfit(ending.log_length - @targets[line]),
        1.0,
      )
  }

  prove @speech.has_followed(@bounds, phrase)
  prove every index in 0..@speech.ending_count(phrase) {
    @speech.endings.get(@speech.first_ending[phrase] + index) is some(ending)
      and 0.0 <= ending.pause_cost + misfit(ending.log_length - @targets[line]) <= 1.0e13
      and is_within(
        @bounds[phrase + index + 1],
        @bounds[phrase],
        ending.pause_cost + misfit(ending.log_length - @targets[line]),
        1.0,
      )
  } by {
    if @speech.endings.get(@speech.first_ending[phrase] + index) is some(ending) {
      extra = misfit(ending.log_length - @targets[line])
      prove 0.0 <= extra <= 1.0e6
      dearer_is_within(
        @bounds[phrase + index + 1],
        @bounds[phrase],
        ending.pause_cost,
        1.0,
        ending.pause_cost + extra,
      )
    }
  }
}

proof fn Costs.moves_are_within(self, from: State) {
  claim if @has_ordinary_costs() and from.phrase <= @speech.phrase_count() {
    (phrase, here) = (from.phrase, @bounds[from.phrase])
    is_within(here, here, missing_line_cost, 1.0)
      and is_within(here, here, leave_script_cost, 0.0)
      and is_within(here, here, stop_early_cost, 0.0)
      and if phrase < @speech.phrase_count() {
        @speech.has_followed(@bounds, phrase)
          and (if @speech.discards[phrase] is some(Discard { end, cost }) {
            is_within(@bounds[end], here, cost + no_retake_cost, 1.0)
          })
          and (if @speech.ending_count(phrase) > 0 and @speech.cuts.get(phrase + 1) is some(cut) {
            is_within(@bounds[phrase + 1], here, extra_phrase_cost + cut, 0.0)
          })
      }
  }

  phrase = from.phrase
  if @has_ordinary_costs() and phrase <= @speech.phrase_count() {
    staying_is_within(@bounds[phrase])
    if phrase < @speech.phrase_count() {
      prove @speech.has_followed(@bounds, phrase)
      if @speech.discards[phrase] is some(Discard { end, cost }) {
        skipping_is_within(@bounds[end], @bounds[phrase], cost)
      }

      if @speech.ending_count(phrase) > 0 and @speech.cuts.get(phrase + 1) is some(cut) {
        dearer_is_within(
          @bounds[phrase + 1],
          @bounds[phrase],
          extra_phrase_cost,
          0.0,
          extra_phrase_cost + cut,
        )
      }
    }
  }
}

proof fn sum_grows(bound: F64, so_far: F64, cheap: F64, dear: F64) {
  require bound <= so_far + cheap, -1.0e15 <= cheap <= dear <= 1.0e15
  claim bound <= so_far + dear

  prove not so_far.is_nan()
  prove so_far + cheap <= so_far + dear
}
