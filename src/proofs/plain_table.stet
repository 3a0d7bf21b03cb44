// Builds the plain table in the order that a sweep does, and shows that this makes no difference.
part of align

// The least cost of finishing from a place.
spec fn Costs.least(self, at: Place) -> F64 {
  opaque

  decreases (@ranks_after(at), 2, 0)

  if not @has(at) { return impossible }

  lesser(@onward(at, @speech.ending_count(at.phrase)), @within_row(at))
}

// The same by a move that stays in its row.
spec fn Costs.within_row(self, at: Place) -> F64 {
  opaque

  decreases (@ranks_after(at), 1, 0)

  if not @has(at) { return impossible }

  Place { phrase, line, .. } = at
  if not at.is_off_script {
    return @cost_to_leave(phrase) + @least(off_script(phrase, line))
  }

  missing_line_cost
    + lesser(@least(on_script(phrase, line + 1)), @least(off_script(phrase, line + 1)))
}

// The same by a move to a later row, leaving out takes of more than `longest` phrases.
spec fn Costs.onward(self, at: Place, longest: Int) -> F64 {
  opaque

  decreases (@ranks_after(at), 1, max(longest, 0))

  if not @has(at) { return impossible }
  if at == @finish().place() { return 0.0 }

  Place { phrase, line, .. } = at
  if longest <= 0 {
    some(some(Discard { end, cost })) = @speech.discards.get(phrase) else return impossible
    return lesser(
      cost + no_retake_cost + @least(on_script(end, line + 1)),
      cost + @least(Place { ..at, phrase: end }),
    )
  }

  if at.is_off_script {
    returning = @cost_to_return(phrase) + @least(on_script(phrase + 1, line))
    staying = extra_phrase_cost + @least(off_script(phrase + 1, line))
    return lesser(lesser(@onward(at, 0), returning), staying)
  }

  shorter = @onward(at, longest - 1)
  if not @can_take(phrase, line, longest - 1) { return shorter }

  after = @least(on_script(phrase + longest, line + 1))
  lesser(shorter, @take_cost(phrase, line, longest - 1) + after)
}

spec fn Costs.ranks_after(self, at: Place) -> Int {
  max(2 * (@speech.phrase_count() + @targets.size + 1) - at.rank(), 0)
}

proof fn Costs.least_is_a_cost(self, at: Place) {
  require @is_ordinary()
  decreases (@ranks_after(at), 2, 0)
  claim @least(at) >= 0.0

  if @has(at) {
    @onward_is_a_cost(at, @speech.ending_count(at.phrase))
    @least_is_a_cost(on_script(at.phrase, at.line + 1))
    @least_is_a_cost(off_script(at.phrase, at.line + 1))
    if not at.is_off_script { @least_is_a_cost(off_script(at.phrase, at.line)) }
  }
}

proof fn Costs.onward_is_a_cost(self, at: Place, longest: Int) {
  require @is_ordinary(), 0 <= longest <= @speech.ending_count(at.phrase)
  decreases (@ranks_after(at), 1, longest)
  claim @onward(at, longest) >= 0.0

  Place { phrase, line, .. } = at
  if @has(at) {
    if longest == 0 {
      if @speech.discards.get(phrase) is some(some(Discard { end, cost })) {
        prove is_cost(cost)
        @least_is_a_cost(on_script(end, line + 1))
        @least_is_a_cost(Place { ..at, phrase: end })
      }
    } else if at.is_off_script {
      prove @cost_to_return(phrase) >= 0.0
      @onward_is_a_cost(at, 0)
      @least_is_a_cost(on_script(phrase + 1, line))
      @least_is_a_cost(off_script(phrase + 1, line))
    } else {
      @onward_is_a_cost(at, longest - 1)
      @least_is_a_cost(on_script(phrase + longest, line + 1))
      if @can_take(phrase, line, longest - 1) { @take_is_a_step(phrase, line, longest - 1) }
    }
  }
}

proof fn Costs.shorter_takes_fit(self, phrase: Int, line: Int, index: Int) {
  require @is_ordinary(), @can_take(phrase, line, index)
  claim every earlier in 0..index + 1 { @can_take(phrase, line, earlier) }

  if index > 0 {
    prove @has_regular_take(phrase, line, index)
    sum_keeps_order(
      @speech.ending(phrase, index - 1).log_length,
      @speech.ending(phrase, index).log_length,
      @targets[line],
    )
    @shorter_takes_fit(phrase, line, index - 1)
  }
}

proof fn Costs.least_of_both(self, first: F64, moves: [Move], second: F64, others: [Move]) {
  require @is_least_of(first, moves), @is_least_of(second, others)
  claim @is_least_of(lesser(first, second), moves + others)
  claim @is_least_of(lesser(second, first), moves + others)
}

proof fn Costs.least_of_discards(self, from: State) {
  require @is_ordinary(), @has(from.place()), from != @finish()
  claim @is_least_of(@onward(from.place(), 0), @discards_from(from))

  if @speech.discards.get(from.phrase) is some(some(Discard { end, cost })) {
    prove is_cost(cost)
    @least_is_a_cost(on_script(end, from.line + 1))
    @least_is_a_cost(Place { ..from.place(), phrase: end })
    prove @through(@discards_from(from)[0]) >= 0.0
    if from.line < @targets.size {
      prove @through(@discards_from(from)[1]) >= 0.0
    } else {
      prove @least(on_script(end, from.line + 1)) == impossible
    }
  }
}

proof fn Costs.least_of_takes(self, from: State, leave: Move, count: Int) {
  require @is_ordinary(), @has(from.place()), from != @finish(), not from.is_off_script
  require 0 <= count <= @speech.ending_count(from.phrase), @through(leave) >= 0.0
  claim @is_least_of(
    lesser(@onward(from.place(), count), @through(leave)),
    @discards_from(from)
      + [leave]
      + @takes_from(from, min(count, @take_count(from.phrase, from.line, 0))),
  )

  @onward_is_a_cost(from.place(), count)
  if count == 0 {
    @least_of_discards(from)
  } else {
    @least_of_takes(from, leave, count - 1)
    @onward_is_a_cost(from.place(), count - 1)
    if @can_take(from.phrase, from.line, count - 1) {
      @shorter_takes_fit(from.phrase, from.line, count - 1)
      prove count <= @take_count(from.phrase, from.line, 0)
      last = @take_from(from, count - 1)
      earlier = @discards_from(from) + [leave] + @takes_from(from, count - 1)
      prove @through(last) >= 0.0
      prove identical(earlier + [last], @discards_from(from) + [leave] + @takes_from(from, count))
      prove identical(
        @onward(from.place(), count),
        lesser(@onward(from.place(), count - 1), @through(last)),
      )
    }
  }
}

proof fn Costs.least_of_skips(self, from: State) {
  require @is_ordinary(), @has(from.place()), from.is_off_script
  claim @is_least_of(@least(from.place()), @discards_from(from) + @skips_from(from))

  @least_of_phrase_skips(from)
  @least_of_line_skips(from)
}

proof fn Costs.least_of_phrase_skips(self, from: State) {
  require @is_ordinary(), @has(from.place()), from.is_off_script
  claim @is_least_of(
    @onward(from.place(), @speech.ending_count(from.phrase)),
    @discards_from(from) + @phrase_skips_from(from),
  )

  @least_of_discards(from)
  if @phrase_skips_from(from) is [returning, staying] {
    (discarding, discards) = (@onward(from.place(), 0), @discards_from(from))
    prove @cost_to_return(from.phrase) >= 0.0
    @least_of_one(returning)
    so_far = lesser(discarding, @through(returning))
    @least_of_both(so_far, discards + [returning], @through(staying), [staying])
    prove identical(discards + [returning] + [staying], discards + @phrase_skips_from(from))
    prove identical(
      @onward(from.place(), @speech.ending_count(from.phrase)),
      lesser(so_far, @through(staying)),
    )
  }
}

proof fn Costs.least_of_line_skips(self, from: State) {
  require @is_ordinary(), @has(from.place()), from.is_off_script
  claim @is_least_of(@within_row(from.place()), @line_skips_from(from))

  (on, off) = (on_script(from.phrase, from.line + 1), off_script(from.phrase, from.line + 1))
  prove identical(@within_row(from.place()), missing_line_cost + lesser(@least(on), @least(off)))
  if @line_skips_from(from) is [returning, staying] {
    @least_is_a_cost(on)
    adds_to_both(missing_line_cost, @least(on), @least(off))
    @least_of_one(returning)
    @least_of_one(staying)
  }
}

proof fn Costs.least_of_one(self, move: Move) {
  require @is_ordinary(), move.cost >= 0.0
  claim @is_least_of(@through(move), [move])

  @least_is_a_cost(move.to.place())
  prove @through(move) >= 0.0
}

proof fn adds_to_both(cost: F64, a: F64, b: F64) {
  require cost >= 0.0, a >= 0.0, b >= 0.0
  claim cost + lesser(a, b) == lesser(cost + a, cost + b)
}
