// Finds the best readings in two sweeps, which together cover a small part of the table.
//
// The *scout* keeps only the states that look best in their own row, so it finds a reading that's
// good but may not be the best. That reading's cost is the limit for the second sweep, which drops
// a state only if every reading through it must cost more.
//
// The second sweep's bands are wide, but the best readings nearly always stay within the scout's.
// So only that much of the table is stored, and if it turns out to be too little, the search is
// repeated with a bolder scout. The margin and the bounds affect the speed, and never the answer.
part of align

import parallel

// The scout keeps the states whose outlook is within this much of their row's best.
const scout_margin = 16.0
const margin_growth = 4.0

// A bound is summed in another order than a reading's cost. This share is far more than rounding
// can put between them.
const rounding_share = 1.0e-6

fn Costs.size(self) -> F64 { F64(@speech.piece_count() + @targets.size) }

fn Costs.with_rounding(self, limit: F64) -> F64 { limit + rounding_share * (limit + @size()) }

spec fn are_ordinary(rivals: [Costs]) -> Bool {
  every costs in rivals { costs.is_ordinary() }
}

// A plain matcher would choose this rival, and this reading of it.
spec fn is_plain_choice(rivals: [Costs], best: Int, reading: Reading) -> Bool {
  is_first_least(rivals.map(costs => costs.total()), best) and rivals[best].is_plain(reading)
}

spec fn is_first_least(costs: [F64], best: Int) -> Bool {
  0 <= best < costs.size and every at, cost in costs {
    if at < best { costs[best] < cost } else { costs[best] <= cost }
  }
}

// Returns the first of the rivals that has the cheapest reading of all, and that reading.
fn cheapest_of(rivals: [Costs], margin: F64) -> (Size, Reading) {
  require rivals.size > 0, margin > 0.0
  claim result.0 < rivals.size and rivals[result.0].allows(result.1.takes)
  claim if are_ordinary(rivals) { is_plain_choice(rivals, result.0, result.1) }

  scouted = parallel.map(rivals, costs => costs.scout(margin))
  favorite = scouted.find_min_by(scouting => scouting.total) else panic("there's a rival")
  limit = scouted[favorite].total

  // The others only have to be shown to cost more. The one table is made on this thread, so that
  // the next search can use its memory again.
  (table, totals) = parallel.both_complete(
    () => rivals[favorite].to_finish(limit, scouted[favorite].bands),
    () => parallel.filled_by(rivals.size, at => {
      if at == favorite { none } else { rivals[at].to_finish(limit, []).total }
    }),
  )

  best = totals.find_min_by(total => total else table.total) else panic("there's a rival")
  proof if are_ordinary(rivals) {
    found = totals.map(total => total else table.total)
    prove rivals[favorite].total() <= limit
    prove every at, costs in rivals { costs.is_total(limit, found[at]) }
    first_is_cheapest(rivals, found, limit, favorite, best)
  }

  if best != favorite { return (best, cheapest_of(rivals[best..best + 1], margin).1) }
  if rivals[best].cheapest_reading(table) is some(reading) { return (best, reading) }
  (best, cheapest_of(rivals[best..best + 1], margin * margin_growth).1)
}

// Visits each move that's part of some whole reading that costs at most `limit`, at least once.
fn Costs.each_move_within(self, limit: F64, first_margin: F64, visit: fn(State, Move)) {
  require first_margin > 0.0

  var margin = first_margin
  while not @follow_moves(limit, @to_finish(limit, @scout(margin).bands), visit) {
    margin *= margin_growth
  }
}

// Returns false if it stopped at a move that may lead out of the table.
fn Costs.follow_moves(self, limit: F64, to_finish: Table, visit: fn(State, Move)) -> Bool {
  if not to_finish.has(start) { return false }

  // The cheapest cost of reaching each stored state, for the rows that are reached and not yet
  // left.
  var to_reach = List.filled(to_finish.rows.size, List<F64>()), is_whole = true
  to_finish.rows[0].reach(edit to_reach[0], start, 0.0)
  for piece, row in to_finish.rows {
    if to_reach[piece].is_empty() { continue }

    // Every move leads to a state that comes later in these loops.
    for line in row.stored.low..row.stored.high {
      for is_off_script in [false, true] {
        from = State { piece, line, is_off_script }
        so_far = to_reach[piece][row.place_of(from)]
        if so_far > limit { continue }

        @each_move(from, move => {
          Move { to, cost, .. } = move
          if so_far + cost + to_finish.least_from(to) > limit { return }
          if to_finish.has(to) {
            to_finish.rows[to.piece].reach(edit to_reach[to.piece], to, so_far + cost)
            visit(from, move)
          } else {
            is_whole = false
          }
        })
      }
    }

    if not is_whole { return false }
    to_reach[piece] = []
  }

  true
}

inline fn Row.reach(self, edit to_reach: List<F64>, state: State, cost: F64) {
  to_reach.grow_to(2 * @stored.width(), impossible)
  to_reach[@place_of(state)] = lesser(to_reach[@place_of(state)], cost)
}

data Scouting { total: F64, bands: List<Band> }

fn Costs.scout(self, margin: F64) -> Scouting {
  claim if @is_ordinary() { @least(on_script(0, 0)) <= result.total }

  goal = Goal { costs: self, cutoff: :above_best(margin) }
  var bands = List.filled(@speech.piece_count() + 1, Band {})
  total = goal.sweep((piece, band, _, _) => { bands[piece] = band })
  Scouting { total, bands }
}

// Stores the states within `wanted`, which has a band for each row, or is empty. A cost is exact if
// its state is part of some reading that costs at most `limit`, and is never too low.
fn Costs.to_finish(self, limit: F64, wanted: [Band]) -> Table {
  claim Goal { costs: self, cutoff: :above(limit) }.has_table(result)
  claim identical(result.limit, limit)

  goal = Goal { costs: self, cutoff: :above(limit) }
  var rows = List.filled(wanted.size, Row {})
  prove every piece in 0..rows.size { goal.has_stored(Row {}, piece) }
  total = goal.sweep((piece, band, on, off) => {
    invariant every at, row in rows { goal.has_stored(row, at) }

    stored = band.overlap(wanted.get(piece) else return)
    rows[piece] = Row(on, off, band, stored)
    proof goal.row_is_stored(rows[piece], on, off, band, piece)
  })

  Table { limit: proof_only(limit), total, rows }
}

inline fn Row.new(on: [F64], off: [F64], band: Band, stored: Band) -> Row {
  claim result.is_part_of(on, off, band)

  floor = lesser(
    least_in(on, off, Band { low: band.low, high: stored.low }),
    least_in(on, off, Band { low: stored.high, high: band.high }),
  )

  var costs = List<F64>()
  costs.reserve_exact(2 * stored.width())
  costs.extend(on[stored.low..stored.high])
  costs.extend(off[stored.low..stored.high])
  Row { stored, costs, floor }
}

simd fn least_in(on: [F64], off: [F64], band: Band) -> F64 {
  spec has_costs = are_all_costs(on) and are_all_costs(off) and on.size == off.size
  claim if has_costs {
    result >= 0.0 and every at in 0..on.size {
      if band.has(at) { result <= on[at] and result <= off[at] }
    }
  }

  var least = [impossible; block_lines]
  for line in band.low..band.high by block_lines {
    invariant (line - band.low) % block_lines == 0
    invariant if has_costs {
      are_costs(least) and every at in 0..on.size {
        if band.low <= at < line {
          least[(at - band.low) % block_lines] <= lesser(on[at], off[at])
        }
      }
    }

    (a, b) = (load(on, line), load(off, line))
    for k in 0..block_lines { least[k] = lesser(least[k], lesser(a[k], b[k])) }
  }

  least_of(least)
}

// The costs to finish from some of the states.
type Table {
  limit: ProofOnly<F64>,
  total: F64,       // from the start
  rows: List<Row>,  // for each piece, or empty if nothing is stored
}

data Row {
  stored: Band = Band {},
  costs: List<F64> = [],  // those on the script and then those off it
  floor: F64 = 0.0,       // The sweep found no lower cost in the rest of the row.
}

// Returns where a stored state is among its row's costs.
inline fn Row.place_of(self, state: State) -> Size {
  state.line - @stored.low + if state.is_off_script { @stored.width() } else { 0 }
}

inline fn Table.has(self, state: State) -> Bool {
  Band { low, high } = @rows[state.piece].stored
  low <= state.line < high
}

// Returns the cost that the sweep found if it's stored, and otherwise no more than that.
inline fn Table.least_from(self, state: State) -> F64 {
  claim identical(result, @cost_at(state.place()))

  row = @rows[state.piece]
  if @has(state) { row.costs[row.place_of(state)] } else { row.floor }
}
