// The plain matcher's whole table, and the reading that it gives. They're only for claims.
part of align

// The reading has the plain matcher's cost, takes and discards.
spec fn Costs.is_plain(self, reading: Reading) -> Bool {
  reading.cost == @total()
    and reading.takes == @passed(start, :keep)
    and reading.discards == @passed(start, :discard).map(each => each.span)
}

spec fn Costs.total(self) -> F64 { @least(on_script(0, 0)) }

// The pieces that the plain reading from a state passes by this action, and the line that it's at.
spec fn Costs.passed(self, from: State, action: Action) -> [Take] {
  opaque

  decreases @ranks_after(from.place())

  move = @best_move(from) else return []
  if move.to.place().rank() <= from.place().rank() { return [] }

  later = @passed(move.to, action)
  if move.action != action { return later }
  [Take { line: from.line, span: Span { first: from.piece, end: move.to.piece } }] + later
}

// The first of the cheapest moves.
spec fn Costs.best_move(self, from: State) -> Move? {
  if from == @finish() or not @has(from.place()) { return none }

  moves = @moves_from(from)
  moves.get(try moves.find_where(move => @through(move) <= @least(from.place())))
}

// This settles the whole table: it costs nothing to stay at the finish, and any other state costs
// as much as its cheapest move.
pub proof fn Costs.table_is_plain(self, from: State) {
  require @is_ordinary(), @has(from.place())
  claim if from == @finish() {
    @least(from.place()) == 0.0
  } else {
    @is_least_of(@least(from.place()), @moves_from(from))
  }

  @least_is_a_cost(from.off_script().place())
  if from.is_off_script {
    @least_of_skips(from)
  } else if from != @finish() {
    leave = Move { action: :leave_script, to: from.off_script(), cost: @cost_to_leave(from.piece) }
    @least_of_takes(from, leave, @speech.ending_count(from.piece))
  }
}

spec fn Costs.is_least_of(self, least: F64, moves: [Move]) -> Bool {
  least >= 0.0
    and (every move in moves { least <= @through(move) })
    and (least == impossible or any move in moves { least == @through(move) })
}

spec fn Costs.through(self, move: Move) -> F64 { move.cost + @least(move.to.place()) }

// The moves from a state, in the order that breaks a tie.
spec fn Costs.moves_from(self, from: State) -> [Move] {
  require @has(from.place())

  @discards_from(from)
    + if from.is_off_script {
      @skips_from(from)
    } else {
      [Move { action: :leave_script, to: from.off_script(), cost: @cost_to_leave(from.piece) }]
        + @takes_from(from, @take_count(from.piece, from.line, 0))
    }
}

spec fn Costs.discards_from(self, from: State) -> [Move] {
  some(some(Discard { end, cost })) = @speech.discards.get(from.piece) else return []
  retaken = Move { action: :discard, to: State { ..from, piece: end }, cost }
  if from.line >= @targets.size { return [retaken] }

  to = State { piece: end, line: from.line + 1 }
  [retaken, Move { action: :discard, to, cost: cost + no_retake_cost }]
}

spec fn Costs.skips_from(self, from: State) -> [Move] {
  @piece_skips_from(from) + @line_skips_from(from)
}

spec fn Costs.piece_skips_from(self, from: State) -> [Move] {
  if @speech.ending_count(from.piece) <= 0 { return [] }

  to = State { piece: from.piece + 1, line: from.line }
  [
    Move { action: :skip_piece, to, cost: @cost_to_return(from.piece) },
    Move { action: :skip_piece, to: to.off_script(), cost: extra_piece_cost },
  ]
}

spec fn Costs.line_skips_from(self, from: State) -> [Move] {
  if from.line >= @targets.size { return [] }

  to = State { piece: from.piece, line: from.line + 1 }
  [
    Move { action: :skip_line, to, cost: missing_line_cost },
    Move { action: :skip_line, to: to.off_script(), cost: missing_line_cost },
  ]
}

spec fn Costs.takes_from(self, from: State, count: Int) -> [Move] {
  opaque

  require 0 <= count <= @speech.ending_count(from.piece), count == 0 or from.line < @targets.size
  claim result.size == count
  claim every index in 0..count { identical(result[index], @take_from(from, index)) }

  range_list(0, count).map(index => @take_from(from, index))
}

spec fn Costs.take_from(self, from: State, index: Int) -> Move {
  require 0 <= index < @speech.ending_count(from.piece), from.line < @targets.size

  to = State { piece: from.piece + index + 1, line: from.line + 1 }
  Move { action: :keep, to, cost: @take_cost(from.piece, from.line, index) }
}

// Counts on from `index` to the first take that's too long.
spec fn Costs.take_count(self, piece: Int, line: Int, index: Int) -> Int {
  require 0 <= index <= @speech.ending_count(piece)
  decreases @speech.ending_count(piece) - index
  claim index <= result <= @speech.ending_count(piece) and not @can_take(piece, line, result)
  claim result == index or line < @targets.size
  claim every earlier in index..result { @can_take(piece, line, earlier) }

  if @can_take(piece, line, index) { @take_count(piece, line, index + 1) } else { index }
}

spec fn Costs.can_take(self, piece: Int, line: Int, index: Int) -> Bool {
  0 <= index < @speech.ending_count(piece)
    and 0 <= line < @targets.size
    and not (index > 0 and @log_ratio(piece, line, index) > log_max_stretch)
}

spec fn Costs.log_ratio(self, piece: Int, line: Int, index: Int) -> F64 {
  @speech.ending(piece, index).log_length - (@targets.get(line) else 0.0)
}

spec fn Costs.take_cost(self, piece: Int, line: Int, index: Int) -> F64 {
  opaque

  @speech.ending(piece, index).pause_cost + misfit(@log_ratio(piece, line, index))
}

spec fn Costs.cost_to_leave(self, piece: Int) -> F64 {
  if piece < @speech.piece_count() { leave_script_cost } else { stop_early_cost }
}

spec fn Costs.cost_to_return(self, piece: Int) -> F64 {
  extra_piece_cost + (@speech.cuts.get(piece + 1) else 0.0)
}

// The prover can't tell that a logarithm grows, or that doubling doesn't round.
spec fn Costs.has_regular_take(self, piece: Int, line: Int, index: Int) -> Bool {
  opaque

  Ending { log_length: length, pause_cost } = @speech.ending(piece, index)
  (index == 0 or @speech.ending(piece, index - 1).log_length <= length)
    and identical(
      plus_misfit(pause_cost, @log_ratio(piece, line, index)),
      @take_cost(piece, line, index),
    )
}
