// Finds the best readings in two sweeps, which together cover a small part of the table.
//
// The *scout* keeps only the states that look best in their own row, so it finds a reading that's
// good but may not be the best. That reading's cost is the limit for the second sweep, which drops
// a state only if every reading through it must cost more.
//
// The second sweep's bands are wide, but the best readings nearly always stay within the scout's.
// So only that much of the table is stored, and if it turns out to be too little, the search is
// repeated with a bolder scout. The margin and the bounds affect the speed, and never the answer.
part of align

import parallel

// The scout keeps the states whose outlook is within this much of their row's best.
const scout_margin = 24.0
const margin_growth = 8.0

// A bound is summed in another order than a reading's cost. This share is far more than rounding
// can put between them.
const rounding_share = 1.0e-6

// Returns the first of the rivals that has the cheapest reading of all, and that reading.
fn cheapest_of(rivals: [Costs], margin: F64) -> (Size, Reading) {
  require rivals.size > 0, margin > 0.0

  scouted = parallel.map(rivals, costs => costs.scout(margin))
  favorite = scouted.find_min_by(scouting => scouting.total) else panic("there's a rival")
  limit = scouted[favorite].total

  // The others only have to be shown to cost more.
  tables = parallel.filled_by(rivals.size, at => {
    rivals[at].to_finish(limit, if at == favorite { scouted[at].bands[..] } else { [] })
  })

  best = tables.find_min_by(table => table.total) else panic("there's a rival")
  if rivals[best].cheapest_reading(tables[best]) is some(reading) { return (best, reading) }
  (best, cheapest_of(rivals[best..best + 1], margin * margin_growth).1)
}

// Visits each move that's part of some whole reading that costs at most `limit`, at least once.
fn Costs.each_move_within(self, limit: F64, first_margin: F64, visit: fn(State, Move)) {
  require first_margin > 0.0

  var margin = first_margin
  while not @follow_moves(limit, @to_finish(limit, @scout(margin).bands), visit) {
    margin *= margin_growth
  }
}

// Returns false if it stopped at a move that may lead out of the table.
fn Costs.follow_moves(self, limit: F64, to_finish: Table, visit: fn(State, Move)) -> Bool {
  // The states that have been reached and not yet left, with the cheapest cost of reaching each.
  var to_reach = Map<State, F64>.of_pairs([(start, 0.0)]), waiting = Heap<State>()
  var is_whole = true
  waiting.push(start, comes_before)
  while is_whole and waiting.pop(comes_before) is some(from) {
    so_far = to_reach.swap_remove(from) else panic("a waiting state has been reached")
    @each_move(from, move => {
      if so_far + move.cost + to_finish.least_from(move.to) > limit { return }
      if not to_finish.has(move.to) {
        is_whole = false
        return
      }

      if not to_reach.has(move.to) { waiting.push(move.to, comes_before) }
      edit cost = to_reach.get_or_insert(move.to, impossible)
      cost = lesser(cost, so_far + move.cost)
      visit(from, move)
    })
  }

  is_whole
}

// Every move leads to a later state.
fn comes_before(a: State, b: State) -> Bool {
  (a.phrase, a.line, a.is_off_script) < (b.phrase, b.line, b.is_off_script)
}

data Scouting { total: F64, bands: List<Band> }

fn Costs.scout(self, margin: F64) -> Scouting {
  var bands = List.filled(@speech.phrase_count() + 1, Band {})
  total = @sweep(:above_best(margin), (phrase, band, _, _) => { bands[phrase] = band })
  Scouting { total, bands }
}

// Stores the states within `wanted`, which has a band for each row, or is empty. A cost is exact if
// its state is part of some reading that costs at most `limit`, and is never too low.
fn Costs.to_finish(self, limit: F64, wanted: [Band]) -> Table {
  var rows = List.filled(wanted.size, Row {}), costs = List<F64>()
  costs.reserve(2 * wanted.sum(band => band.width()))
  rounding = rounding_share * (limit + F64(@speech.phrase_count() + @targets.size))
  total = @sweep(:above(limit + rounding), (phrase, band, on, off) => {
    stored = band.overlap(wanted.get(phrase) else return)
    floor = lesser(
      least_in(on, off, Band { low: band.low, high: stored.low }),
      least_in(on, off, Band { low: stored.high, high: band.high }),
    )

    rows[phrase] = Row { stored, first: costs.size, floor }
    costs.extend(on[stored.low..stored.high])
    costs.extend(off[stored.low..stored.high])
  })

  Table { total, rows, costs }
}

simd fn least_in(on: [F64], off: [F64], band: Band) -> F64 {
  var least = [impossible; block_lines]
  for line in band.low..band.high by block_lines {
    (a, b) = (load(on, line), load(off, line))
    for k in 0..block_lines { least[k] = lesser(least[k], lesser(a[k], b[k])) }
  }

  least_of(least)
}

// The costs to finish from some of the states.
type Table {
  total: F64,        // from the start
  rows: List<Row>,   // for each phrase, or empty if nothing is stored
  costs: List<F64>,  // for each row, those on the script and then those off it
}

data Row {
  stored: Band = Band {},
  first: Size = 0,   // where its costs begin
  floor: F64 = 0.0,  // The sweep found no lower cost in the rest of the row.
}

inline fn Table.has(self, state: State) -> Bool {
  @rows.get(state.phrase) is some(row) and row.stored.low <= state.line < row.stored.high
}

// Returns the cost that the sweep found if it's stored, and otherwise no more than that.
inline fn Table.least_from(self, state: State) -> F64 {
  Row { stored, first, floor } = @rows.get(state.phrase) else return 0.0
  if not @has(state) { return floor }
  @costs[first + state.line - stored.low + if state.is_off_script { stored.width() } else { 0 }]
}
