// The plain matcher, which fills in the whole table of pieces and lines. align.stet explains its
// terms, and has to give exactly the same answers, down to how a tie is broken.
import ./align { Reading, Take }
import ./passages { Passage, Span }

const leave_script_cost = 4.5
const stop_early_cost = 2.5
const extra_piece_cost = 2.5
const missing_line_cost = 1.0
const no_retake_cost = 3.0
const max_cost_of_pause_in_discard = 3.0
const pause_weight = 4.0
const length_spread = 0.17
const length_padding = 0.6
const max_stretch = 3.0
const log_max_stretch = max_stretch.ln()
const close_call_cost = 3.0

// The next piece and line to account for.
data State { piece: Size, line: Size, is_off_script: Bool = false }

type Action = keep | discard | skip_piece | skip_line | leave_script
data Move { action: Action, to: State, cost: F64 }

// A way to end a take that starts at some piece.
data Ending { end: Size, log_length: F64, pause_cost: F64 }
data Discard { end: Size, cost: F64 }

type Costs {
  targets: List<F64>,           // each line's log length
  cuts: List<F64>,              // for the pause before each piece, and the one after the last
  endings: List<List<Ending>>,  // for each piece, shortest first. A marked one has none.
  discards: List<Discard?>,     // for each piece, from there through the next marked one
}

// `expected` has each line's length in seconds. A pause of `boundary` seconds is as likely to be
// within a line as between two.
pub fn best_reading(passage: Passage, expected: [F64], boundary: F64) -> Reading {
  costs = Costs(passage, expected, boundary)
  costs.cheapest_reading(costs.to_finish())
}

// Returns the lines that get another take, or none, in some reading that's nearly as good as
// `best`.
pub fn close_calls(passage: Passage, expected: [F64], boundary: F64, best: Reading) -> Set<Size> {
  costs = Costs(passage, expected, boundary)
  chosen = Map.of(best.takes, kept => (kept.line, kept.span))
  var lines = Set<Size>()
  costs.each_move_within(best.cost + close_call_cost, (from, move) => {
    rival: Span? = if move.action is :keep {
      Span { first: from.piece, end: move.to.piece }
    } else {
      none
    }

    if move.to.line > from.line and rival != chosen.get(from.line) { lines.add(from.line) }
  })

  lines
}

// The least that it costs to get to a state from the start, and to finish from it.
pub data Cell { piece: Size, line: Size, is_off_script: Bool, to_reach: F64, to_finish: F64 }

pub fn whole_table(passage: Passage, expected: [F64], boundary: F64) -> List<Cell> {
  costs = Costs(passage, expected, boundary)
  to_finish = costs.to_finish()
  var cells = List<Cell>(), to_reach = List.filled(costs.state_count(), F64.infinity())
  to_reach[0] = 0.0
  for piece in 0..=passage.size() {
    for line in 0..=expected.size {
      for is_off_script in [false, true] {
        from = State { piece, line, is_off_script }
        so_far = to_reach[costs.index(from)]
        cells.push(Cell {
          piece,
          line,
          is_off_script,
          to_reach: so_far,
          to_finish: to_finish[costs.index(from)],
        })

        costs.each_move(from, move => {
          to = costs.index(move.to)
          to_reach[to] = min(to_reach[to], so_far + move.cost)
        })
      }
    }
  }

  cells
}

fn Costs.new(passage: Passage, expected: [F64], boundary: F64) -> Costs {
  var cuts = List.filled(passage.size() + 1, 0.0), joins = List.filled(passage.size() + 1, 0.0)
  for at in 1..passage.size() {
    if passage.ends_bad_take(at - 1) { continue }
    gap_odds = (passage.pause_before(at) / boundary).pow(pause_weight)
    cuts[at] = (1.0 + 1.0 / gap_odds).ln()
    joins[at] = (1.0 + gap_odds).ln()
  }

  var longest = 0.0
  for length in expected {
    longest = max(longest, (length + length_padding) * max_stretch)
  }

  discards = find_discards(passage, cuts, joins)
  for at in 0..passage.size() {
    if passage.follows_drop(at) { cuts[at] = 0.0 }
  }

  endings =
    List.filled_by(passage.size(), first => endings_from(first, passage, cuts, joins, longest))
  Costs { targets: expected.map(log_length), cuts, endings, discards }
}

fn endings_from(
  first: Size,
  passage: Passage,
  cuts: [F64],
  joins: [F64],
  longest: F64,
) -> List<Ending> {
  var endings = List<Ending>(), join_cost = 0.0
  for last in first..passage.size() {
    length = passage.end_of(last) - passage.start_of(first)
    if passage.ends_bad_take(last) or (last > first and length > longest) { break }
    if last > first and passage.follows_drop(last) { break }
    end = last + 1
    endings.push(Ending { end, log_length: log_length(length), pause_cost: join_cost + cuts[end] })
    join_cost += joins[end]
  }

  endings
}

fn find_discards(passage: Passage, cuts: [F64], joins: [F64]) -> List<Discard?> {
  var discards: List<Discard?> = List.filled(passage.size(), none)
  var next_end: Size? = none, join_cost = 0.0
  for at in reverse 0..passage.size() {
    if passage.ends_bad_take(at) {
      next_end = at + 1
      join_cost = 0.0
    }

    // The take before has already paid for this cut. Paying twice leans toward discarding more,
    // since half of a bad take is the worst thing that a clip can hold.
    cut = if passage.follows_drop(at) { cuts[at] + cuts[at] } else { cuts[at] }
    discards[at] = next_end.map(end => Discard { end, cost: join_cost + cut })
    join_cost += min(joins[at], max_cost_of_pause_in_discard)
  }

  discards
}

fn log_length(seconds: F64) -> F64 { (seconds + length_padding).ln() }

// Beyond two deviations the cost grows only linearly, so a line that's drawn out can still match.
fn misfit(log_ratio: F64) -> F64 {
  deviations = log_ratio.abs() * (1.0 / length_spread)
  if deviations < 2.0 { deviations * deviations / 2.0 } else { 2.0 * deviations - 2.0 }
}

inline fn Costs.each_move(self, from: State, visit: fn(Move)) {
  State { piece, line, is_off_script } = from
  has_piece = piece < @endings.size
  has_line = line < @targets.size

  if has_piece and @discards[piece] is some(Discard { end, cost }) {
    visit(Move { action: :discard, to: State { ..from, piece: end }, cost })
    if has_line {
      visit(Move {
        action: :discard,
        to: State { piece: end, line: line + 1 },
        cost: cost + no_retake_cost,
      })
    }
  }

  if is_off_script {
    if has_piece and not @is_marked(piece) {
      to = State { piece: piece + 1, line }
      visit(Move { action: :skip_piece, to, cost: extra_piece_cost + @cuts[piece + 1] })
      visit(Move { action: :skip_piece, to: to.off_script(), cost: extra_piece_cost })
    }

    if has_line {
      to = State { piece, line: line + 1 }
      visit(Move { action: :skip_line, to, cost: missing_line_cost })
      visit(Move { action: :skip_line, to: to.off_script(), cost: missing_line_cost })
    }

    return
  }

  cost_to_leave = if has_piece { leave_script_cost } else { stop_early_cost }
  visit(Move { action: :leave_script, to: from.off_script(), cost: cost_to_leave })
  if not (has_piece and has_line) { return }

  for index, ending in @endings[piece] {
    log_ratio = ending.log_length - @targets[line]
    if index > 0 and log_ratio > log_max_stretch { break }
    cost = ending.pause_cost + misfit(log_ratio)
    visit(Move { action: :keep, to: State { piece: ending.end, line: line + 1 }, cost })
  }
}

fn State.off_script(self) -> State { State { ..self, is_off_script: true } }

fn Costs.is_marked(self, piece: Size) -> Bool { @endings[piece].is_empty() }

fn Costs.finish(self) -> State { State { piece: @endings.size, line: @targets.size } }

fn Costs.state_count(self) -> Int { (@endings.size + 1) * (@targets.size + 1) * 2 }

// Every move leads to a state with a higher index.
fn Costs.index(self, state: State) -> Int {
  (state.piece * (@targets.size + 1) + state.line) * 2 + Int(state.is_off_script)
}

// Returns the cost of the cheapest way to finish from each state.
fn Costs.to_finish(self) -> List<F64> {
  var to_finish = List.filled(@state_count(), 0.0)
  for piece in reverse 0..@endings.size + 1 {
    for line in reverse 0..@targets.size + 1 {
      for is_off_script in [true, false] {
        state = State { piece, line, is_off_script }
        var cheapest = if state == @finish() { 0.0 } else { F64.infinity() }
        @each_move(state, move => {
          cheapest = min(cheapest, move.cost + to_finish[@index(move.to)])
        })

        to_finish[@index(state)] = cheapest
      }
    }
  }

  to_finish
}

fn Costs.cheapest_reading(self, to_finish: [F64]) -> Reading {
  var reading = Reading { cost: to_finish[0] }, state = State { piece: 0, line: 0 }
  while state != @finish() {
    var moves = List<Move>()
    @each_move(state, move => moves.push(move))
    best = moves.min_by(move => move.cost + to_finish[@index(move.to)])
      else panic("whatever is left can always be skipped or discarded")

    span = Span { first: state.piece, end: best.to.piece }
    match best.action {
      :keep => reading.takes.push(Take { line: state.line, span })
      :discard => reading.discards.push(span)
      :skip_piece => add_extra(edit reading.extras, span)
      :skip_line | :leave_script => {}
    }

    state = best.to
  }

  reading
}

// Visits each move that's part of some whole reading that costs at most `limit`.
fn Costs.each_move_within(self, limit: F64, visit: fn(State, Move)) {
  to_finish = @to_finish()
  var to_reach = List.filled(@state_count(), F64.infinity())
  to_reach[0] = 0.0
  for piece in 0..=@endings.size {
    for line in 0..=@targets.size {
      for is_off_script in [false, true] {
        from = State { piece, line, is_off_script }
        so_far = to_reach[@index(from)]
        if so_far > limit { continue }

        @each_move(from, move => {
          to = @index(move.to)
          if so_far + move.cost + to_finish[to] > limit { return }
          to_reach[to] = min(to_reach[to], so_far + move.cost)
          visit(from, move)
        })
      }
    }
  }
}

fn add_extra(edit extras: List<Span>, span: Span) {
  if edit extras.last() is some(last) and last.end == span.first {
    last.end = span.end
  } else {
    extras.push(span)
  }
}
