// Builds the plain table in the order that a sweep does, and shows that this makes no difference.
part of align

// The least cost of finishing from a place.
spec fn Costs.least(self, at: Place) -> F64 {
  opaque

  decreases (@ranks_after(at), 2, 0)

  if not @has(at) { return impossible }

  lesser(@onward(at, @speech.ending_count(at.piece)), @within_row(at))
}

// The same by a move that stays in its row.
spec fn Costs.within_row(self, at: Place) -> F64 {
  opaque

  decreases (@ranks_after(at), 1, 0)

  if not @has(at) { return impossible }

  Place { piece, line, .. } = at
  if not at.is_off_script {
    return @cost_to_leave(piece) + @least(off_script(piece, line))
  }

  missing_line_cost
    + lesser(@least(on_script(piece, line + 1)), @least(off_script(piece, line + 1)))
}

// The same by a move to a later row, leaving out takes of more than `longest` pieces.
spec fn Costs.onward(self, at: Place, longest: Int) -> F64 {
  opaque

  decreases (@ranks_after(at), 1, max(longest, 0))

  if not @has(at) { return impossible }
  if at == @finish().place() { return 0.0 }

  Place { piece, line, .. } = at
  if longest <= 0 {
    some(some(Discard { end, cost })) = @speech.discards.get(piece) else return impossible
    return lesser(
      cost + no_retake_cost + @least(on_script(end, line + 1)),
      cost + @least(Place { ..at, piece: end }),
    )
  }

  if at.is_off_script {
    returning = @cost_to_return(piece) + @least(on_script(piece + 1, line))
    staying = extra_piece_cost + @least(off_script(piece + 1, line))
    return lesser(lesser(@onward(at, 0), returning), staying)
  }

  shorter = @onward(at, longest - 1)
  if not @can_take(piece, line, longest - 1) { return shorter }

  after = @least(on_script(piece + longest, line + 1))
  lesser(shorter, @take_cost(piece, line, longest - 1) + after)
}

spec fn Costs.ranks_after(self, at: Place) -> Int {
  max(2 * (@speech.piece_count() + @targets.size + 1) - at.rank(), 0)
}

proof fn Costs.least_is_a_cost(self, at: Place) {
  require @is_ordinary()
  decreases (@ranks_after(at), 2, 0)
  claim @least(at) >= 0.0

  if @has(at) {
    @onward_is_a_cost(at, @speech.ending_count(at.piece))
    @least_is_a_cost(on_script(at.piece, at.line + 1))
    @least_is_a_cost(off_script(at.piece, at.line + 1))
    if not at.is_off_script { @least_is_a_cost(off_script(at.piece, at.line)) }
  }
}

proof fn Costs.onward_is_a_cost(self, at: Place, longest: Int) {
  require @is_ordinary(), 0 <= longest <= @speech.ending_count(at.piece)
  decreases (@ranks_after(at), 1, longest)
  claim @onward(at, longest) >= 0.0

  Place { piece, line, .. } = at
  if @has(at) {
    if longest == 0 {
      if @speech.discards.get(piece) is some(some(Discard { end, cost })) {
        prove is_cost(cost)
        @least_is_a_cost(on_script(end, line + 1))
        @least_is_a_cost(Place { ..at, piece: end })
      }
    } else if at.is_off_script {
      prove @cost_to_return(piece) >= 0.0
      @onward_is_a_cost(at, 0)
      @least_is_a_cost(on_script(piece + 1, line))
      @least_is_a_cost(off_script(piece + 1, line))
    } else {
      @onward_is_a_cost(at, longest - 1)
      @least_is_a_cost(on_script(piece + longest, line + 1))
      if @can_take(piece, line, longest - 1) { @take_is_a_step(piece, line, longest - 1) }
    }
  }
}

proof fn Costs.shorter_takes_fit(self, piece: Int, line: Int, index: Int) {
  require @is_ordinary(), @can_take(piece, line, index)
  claim every earlier in 0..index + 1 { @can_take(piece, line, earlier) }

  if index > 0 {
    prove @has_regular_take(piece, line, index)
    sum_keeps_order(
      @speech.ending(piece, index - 1).log_length,
      @speech.ending(piece, index).log_length,
      @targets[line],
    )
    @shorter_takes_fit(piece, line, index - 1)
  }
}

proof fn Costs.least_of_both(self, first: F64, moves: [Move], second: F64, others: [Move]) {
  require @is_least_of(first, moves), @is_least_of(second, others)
  claim @is_least_of(lesser(first, second), moves + others)
  claim @is_least_of(lesser(second, first), moves + others)
}

proof fn Costs.least_of_discards(self, from: State) {
  require @is_ordinary(), @has(from.place()), from != @finish()
  claim @is_least_of(@onward(from.place(), 0), @discards_from(from))

  if @speech.discards.get(from.piece) is some(some(Discard { end, cost })) {
    prove is_cost(cost)
    @least_is_a_cost(on_script(end, from.line + 1))
    @least_is_a_cost(Place { ..from.place(), piece: end })
    prove @through(@discards_from(from)[0]) >= 0.0
    if from.line < @targets.size {
      prove @through(@discards_from(from)[1]) >= 0.0
    } else {
      prove @least(on_script(end, from.line + 1)) == impossible
    }
  }
}

proof fn Costs.least_of_takes(self, from: State, leave: Move, count: Int) {
  require @is_ordinary(), @has(from.place()), from != @finish(), not from.is_off_script
  require 0 <= count <= @speech.ending_count(from.piece), @through(leave) >= 0.0
  claim @is_least_of(
    lesser(@onward(from.place(), count), @through(leave)),
    @discards_from(from)
      + [leave]
      + @takes_from(from, min(count, @take_count(from.piece, from.line, 0))),
  )

  @onward_is_a_cost(from.place(), count)
  if count == 0 {
    @least_of_discards(from)
  } else {
    @least_of_takes(from, leave, count - 1)
    @onward_is_a_cost(from.place(), count - 1)
    if @can_take(from.piece, from.line, count - 1) {
      @shorter_takes_fit(from.piece, from.line, count - 1)
      prove count <= @take_count(from.piece, from.line, 0)
      last = @take_from(from, count - 1)
      earlier = @discards_from(from) + [leave] + @takes_from(from, count - 1)
      prove @through(last) >= 0.0
      prove identical(earlier + [last], @discards_from(from) + [leave] + @takes_from(from, count))
      prove identical(
        @onward(from.place(), count),
        lesser(@onward(from.place(), count - 1), @through(last)),
      )
    }
  }
}

proof fn Costs.least_of_skips(self, from: State) {
  require @is_ordinary(), @has(from.place()), from.is_off_script
  claim @is_least_of(@least(from.place()), @discards_from(from) + @skips_from(from))

  @least_of_piece_skips(from)
  @least_of_line_skips(from)
}

proof fn Costs.least_of_piece_skips(self, from: State) {
  require @is_ordinary(), @has(from.place()), from.is_off_script
  claim @is_least_of(
    @onward(from.place(), @speech.ending_count(from.piece)),
    @discards_from(from) + @piece_skips_from(from),
  )

  @least_of_discards(from)
  if @piece_skips_from(from) is [returning, staying] {
    (discarding, discards) = (@onward(from.place(), 0), @discards_from(from))
    prove @cost_to_return(from.piece) >= 0.0
    @least_of_one(returning)
    so_far = lesser(discarding, @through(returning))
    @least_of_both(so_far, discards + [returning], @through(staying), [staying])
    prove identical(discards + [returning] + [staying], discards + @piece_skips_from(from))
    prove identical(
      @onward(from.place(), @speech.ending_count(from.piece)),
      lesser(so_far, @through(staying)),
    )
  }
}

proof fn Costs.least_of_line_skips(self, from: State) {
  require @is_ordinary(), @has(from.place()), from.is_off_script
  claim @is_least_of(@within_row(from.place()), @line_skips_from(from))

  (on, off) = (on_script(from.piece, from.line + 1), off_script(from.piece, from.line + 1))
  prove identical(@within_row(from.place()), missing_line_cost + lesser(@least(on), @least(off)))
  if @line_skips_from(from) is [returning, staying] {
    @least_is_a_cost(on)
    adds_to_both(missing_line_cost, @least(on), @least(off))
    @least_of_one(returning)
    @least_of_one(staying)
  }
}

proof fn Costs.least_of_one(self, move: Move) {
  require @is_ordinary(), move.cost >= 0.0
  claim @is_least_of(@through(move), [move])

  @least_is_a_cost(move.to.place())
  prove @through(move) >= 0.0
}

proof fn adds_to_both(cost: F64, a: F64, b: F64) {
  require cost >= 0.0, a >= 0.0, b >= 0.0
  claim cost + lesser(a, b) == lesser(cost + a, cost + b)
}
