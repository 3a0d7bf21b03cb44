// Why the stored part of the table leads to the plain matcher's reading.
part of align

spec fn Goal.has_table(self, table: Table) -> Bool {
  @is_right(on_script(0, 0), table.total)
    and every piece, row in table.rows { @has_stored(row, piece) }
}

spec fn Goal.has_stored(self, row: Row, piece: Int) -> Bool {
  opaque

  every line in 0..@costs.targets.size + 1 {
    @has_cell(row, on_script(piece, line)) and @has_cell(row, off_script(piece, line))
  }
}

spec fn Goal.has_cell(self, row: Row, at: Place) -> Bool {
  Band { low, high } = row.stored
  if not row.stored.has(at.line) { return @is_floor(at, row.floor) }
  row.costs.get(at.line - low + if at.is_off_script { high - low } else { 0 }) is some(found)
    and @is_right(at, found)
}

spec fn Goal.is_floor(self, at: Place, floor: F64) -> Bool {
  opaque

  if @costs.is_ordinary() {
    floor >= 0.0 and if @needs(at) { floor <= @costs.least(at) }
  }
}

spec fn Goal.needs(self, at: Place) -> Bool { @costs.can_afford(@budget(), at, @costs.least(at)) }

spec fn are_all_costs(row: [F64]) -> Bool {
  every cost in row { cost >= 0.0 }
}

spec fn Row.is_part_of(self, on: [F64], off: [F64], band: Band) -> Bool {
  Band { low, high } = @stored
  low <= high <= min(on.size, off.size)
    and identical(@costs[..], on[low..high] + off[low..high])
    and if are_all_costs(on) and are_all_costs(off) and on.size == off.size {
      @floor >= 0.0 and every line in 0..on.size {
        if band.has(line) and not @stored.has(line) { @floor <= on[line] and @floor <= off[line] }
      }
    }
}

proof fn Goal.row_is_stored(self, row: Row, on: [F64], off: [F64], band: Band, piece: Int) {
  require @has_rows(on, off, band, piece, 0), row.is_part_of(on, off, band)
  require on.size == off.size, @costs.targets.size < on.size
  claim @has_stored(row, piece)
}

// Some reading always gets to the finish, by skipping and discarding all that's left.
proof fn Costs.least_is_modest(self, from: State) {
  require @is_ordinary(), @has(from.place()), not from.is_off_script
  decreases @ranks_after(from.place())
  claim @least(from.place()) <= most_for(@ranks_after(from.place()))

  if from != @finish() {
    is_marked = from.piece < @speech.piece_count() and @speech.ending_count(from.piece) == 0
    aside = if is_marked { from } else { from.off_script() }
    index = if is_marked { 0 } else { @discards_from(aside).size }
    move = @moves_from(aside)[index]
    @least_is_modest(move.to)
    @modest_by_move(aside, index)
    if not is_marked { @modest_by_move(from, @discards_from(from).size) }
  }
}

spec fn most_for(moves: Int) -> F64 {
  opaque

  F64(min(max(moves, 0), 2_000_002)) * 2.0e13
}

proof fn most_grows(fewer: Int, more: Int) {
  require 0 <= fewer < more <= 2_000_002
  claim 1.0e13 + most_for(fewer) <= most_for(more) and 0.0 <= most_for(more) <= 1.0e20
}

proof fn Costs.modest_by_move(self, from: State, index: Int) {
  require @is_ordinary(), @has(from.place()), from != @finish()
  require @moves_from(from).get(index) is some(move)
    and @least(move.to.place()) <= most_for(@ranks_after(move.to.place()))
  claim @least(from.place()) <= most_for(@ranks_after(from.place()))

  Move { to, cost, .. } = @moves_from(from)[index]
  @table_is_plain(from)
  @moves_are_steps(from)
  @least_is_a_cost(to.place())
  most = most_for(@ranks_after(to.place()))
  most_grows(@ranks_after(to.place()), @ranks_after(from.place()))
  sums_keep_order(cost, @least(to.place()), most)
  sums_keep_order(most, cost, 1.0e13)
}

proof fn Goal.start_is_needed(self, found: F64) {
  require @costs.is_ordinary(), @cutoff is :above(limit) and @costs.total() <= limit
  require @is_right(on_script(0, 0), found)
  claim @needs(on_script(0, 0)) and found == @costs.total()

  @costs.least_is_modest(start)
  @costs.start_is_affordable(@budget(), @costs.total())
}

// What a move seems to cost in all, by the stored part of the table.
spec fn Table.through(self, move: Move) -> F64 { move.cost + @cost_at(move.to.place()) }

spec fn Table.cost_at(self, at: Place) -> F64 {
  opaque

  row = @rows.get(at.piece) else return 0.0
  Band { low, high } = row.stored
  if not row.stored.has(at.line) { return row.floor }
  row.costs.get(at.line - low + if at.is_off_script { high - low } else { 0 }) else 0.0
}

spec fn Table.favors(self, moves: [Move], chosen: Int) -> Bool {
  0 <= chosen < moves.size
    and if every move in moves { @through(move) >= 0.0 } {
      is_first_least(moves.map(move => @through(move)), chosen)
    }
}

spec fn Table.stores(self, state: State) -> Bool {
  @rows.get(state.piece) is some(row) and row.stored.has(state.line)
}

proof fn Goal.move_is_judged(self, table: Table, from: State, move: Move) {
  require @costs.is_ordinary(), @has_table(table), @needs(from.place())
  require @costs.is_step(from.place(), move.cost, move.to.place())
  claim table.through(move) >= 0.0
  claim if table.stores(move.to) { @costs.through(move) <= table.through(move) }
  claim if @costs.through(move) <= @costs.least(from.place()) {
    @needs(move.to.place()) and table.through(move) <= @costs.through(move)
  }

  (to, least) = (move.to.place(), @costs.least(move.to.place()))
  prove move.cost >= 0.0 and @costs.has(to)
  @costs.least_is_a_cost(to)
  if @costs.through(move) <= @costs.least(from.place()) {
    @costs.step_is_affordable(
      @budget(),
      from.place(),
      @costs.least(from.place()),
      move.cost,
      to,
      least,
    )
  }

  prove if table.rows.get(to.piece) is some(row) {
    @has_stored(row, to.piece) and @has_cell(row, to)
  }

  found = table.cost_at(to)
  prove found >= 0.0
  if table.stores(move.to) { sums_keep_order(move.cost, least, found) }
  if @needs(to) { sums_keep_order(move.cost, found, least) }
}

proof fn Goal.choice_is_plain(self, table: Table, from: State, moves: [Move], chosen: Int) {
  require @costs.is_ordinary(), @has_table(table), @needs(from.place()), from != @costs.finish()
  require @costs.has(from.place()), identical(moves, @costs.moves_from(from))
  require table.favors(moves, chosen), table.stores(moves[chosen].to)
  claim @costs.best_move(from) is some(best) and identical(best, moves[chosen])
  claim @needs(moves[chosen].to.place()) and from.place().rank() < moves[chosen].to.place().rank()

  least = @costs.least(from.place())
  @costs.table_is_plain(from)
  @costs.moves_are_steps(from)
  prove every move in moves {
    table.through(move) >= 0.0 and if @costs.through(move) <= least { table.through(move) <= least }
  } by {
    @move_is_judged(table, from, move)
  }

  prove every at, move in moves {
    if at < chosen {
      table.through(moves[chosen]) < table.through(move)
    } else {
      table.through(moves[chosen]) <= table.through(move)
    }
  }

  @move_is_judged(table, from, moves[chosen])

  // An earlier move that's as cheap would have looked no worse, and so been chosen.
  prove every at in 0..chosen { not (@costs.through(moves[at]) <= least) }
}

spec fn Costs.is_total(self, limit: F64, found: F64) -> Bool {
  Goal { costs: self, cutoff: :above(limit) }.is_right(on_script(0, 0), found)
}

proof fn first_is_cheapest(rivals: [Costs], found: [F64], limit: F64, favorite: Int, best: Int) {
  require are_ordinary(rivals), found.size == rivals.size, is_first_least(found, best)
  require 0 <= favorite < rivals.size, rivals[favorite].total() <= limit
  require every at, costs in rivals { costs.is_total(limit, found[at]) }
  claim is_first_least(rivals.map(costs => costs.total()), best)

  prove every at, costs in rivals {
    costs.total() <= found[at] and if costs.total() <= limit { found[at] == costs.total() }
  } by {
    if costs.total() <= limit {
      Goal { costs, cutoff: :above(limit) }.start_is_needed(found[at])
    }
  }
}
