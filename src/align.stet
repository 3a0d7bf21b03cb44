// Chooses which pauses separate the script's lines.
//
// A *reading* goes through the pieces and the lines in order, and accounts for each of them. Every
// move in it has a cost, which is roughly the negative logarithm of how likely that move is.
// Dynamic programming finds the cheapest reading of the whole session, so one odd line doesn't put
// all the later ones out of step.
//
// This file has the moves and their costs. The table would be huge, so searching.stet chooses the
// parts of it that matter, with the help of bounding.stet, and sweeping.stet fills those in.
part bounding
part plain_table
part searching
part sweeping
part proofs/bounding
part proofs/cells
part proofs/plain_table
part proofs/rounding
part proofs/rows
part proofs/searching
part proofs/skipping

import ./passages { Passage, Span }

// Leaving the script costs more than staying off it, so a skipped page is found as a whole
// instead of being scattered over the lines that fit worst.
const leave_script_cost = 4.5
const stop_early_cost = 2.5
const extra_piece_cost = 2.5
const missing_line_cost = 1.0
const no_retake_cost = 3.0

// A speaker who stumbles may stop for a long time, and mutter, before clicking.
const max_cost_of_pause_in_discard = 3.0

// How quickly a pause comes to look like a gap between lines as it grows.
const pause_weight = 4.0

// A take's length typically differs from its line's by this share. Both are padded by some seconds
// first, since a single word can easily take half or twice the time that's expected.
const length_spread = 0.17
const length_padding = 0.6

// Pieces are never joined into a take that's more than this many times its line's length.
const max_stretch = 3.0
const log_max_stretch = max_stretch.ln()

// A reading that costs at most this much more than the best is about a twentieth as likely.
const close_call_cost = 3.0

pub data Take { line: Size, span: Span }

// The takes follow the script and don't overlap, and each is one or more of the pieces.
pub spec fn are_in_order(takes: [Take], piece_count: Int, line_count: Int) -> Bool {
  every index, kept in takes {
    kept.line < line_count
      and kept.span.first < kept.span.end <= piece_count
      and (index == 0 or kept.follows(takes[index - 1]))
  }
}

pub spec fn Take.follows(self, earlier: Take) -> Bool {
  earlier.line < @line and earlier.span.end <= @span.first
}

pub spec fn avoid_bad_ends(takes: [Take], passage: Passage) -> Bool {
  every kept in takes {
    every at in 0..passage.size() {
      if kept.span.first <= at < kept.span.end { not passage.ends_bad_take(at) }
    }
  }
}

pub spec fn are_unbroken(takes: [Take], passage: Passage) -> Bool {
  every kept in takes {
    every at in 0..passage.size() {
      if kept.span.first < at < kept.span.end { not passage.follows_drop(at) }
    }
  }
}

pub data Reading {
  cost: F64,
  takes: List<Take> = [],
  discards: List<Span> = [],
  extras: List<Span> = [],  // speech that's neither a line nor marked
}

// The next piece and line to account for.
data State { piece: Size, line: Size, is_off_script: Bool = false }

const start = State { piece: 0, line: 0 }

// A state as claims name it. It may lie outside the table.
spec data Place { piece: Int, line: Int, is_off_script: Bool }

spec fn on_script(piece: Int, line: Int) -> Place { Place { piece, line, is_off_script: false } }
spec fn off_script(piece: Int, line: Int) -> Place { Place { piece, line, is_off_script: true } }

spec fn State.place(self) -> Place {
  Place { piece: @piece, line: @line, is_off_script: @is_off_script }
}

// Every move leads to a higher rank.
spec fn Place.rank(self) -> Int {
  2 * (@piece + @line) + if @is_off_script { 1 } else { 0 }
}

type Action = keep | discard | skip_piece | skip_line | leave_script
data Move { action: Action, to: State, cost: F64 }

// A way to end a take that starts at some piece.
data Ending { log_length: F64, pause_cost: F64 }
data Discard { end: Size, cost: F64 }

// The costs that don't depend on which line is being read.
type Speech {
  cuts: List<F64>,           // for the pause before each piece, and the one after the last
  endings: List<Ending>,     // for each piece in turn, shortest first. A marked one has none.
  first_ending: List<Size>,  // for each piece, and the end of the last
  discards: List<Discard?>,  // for each piece, from there through the next marked one
}
  // A take or a discard only goes forward, and not past the last piece.
  claim @first_ending.size == @discards.size + 1
  claim every piece in 0..@discards.size {
    piece + @first_ending[piece + 1] - @first_ending[piece] <= @discards.size
  }
  claim lead_forward(@discards)
  // A discard ends with the next piece that has no takes.
  claim every piece in 0..@discards.size {
    end_of_discard(@discards, piece)
      == if @first_ending[piece + 1] == @first_ending[piece] {
        piece + 1
      } else {
        end_of_discard(@discards, piece + 1)
      }
  }
  claim @cuts.size == @discards.size + 1
  claim every piece in 0..@discards.size {
    @first_ending[piece] <= @first_ending[piece + 1] <= @endings.size
  }

spec fn lead_forward(discards: [Discard?]) -> Bool {
  every piece, discard in discards {
    if discard is some(Discard { end, .. }) { piece < end <= discards.size }
  }
}

// This is -1 if no marked piece follows.
spec fn end_of_discard(discards: [Discard?], piece: Int) -> Int {
  if discards.get(piece) is some(some(discard)) { discard.end } else { -1 }
}

spec fn Speech.discard_end(self, piece: Int) -> Int { end_of_discard(@discards, piece) }

type Costs {
  speech: read Speech,
  bounds: [Bound],     // for each piece, and the end of the last
  targets: List<F64>,  // each line's log length
}
  claim if @speech.has_ordinary_costs() { @speech.is_bounded_by(@bounds) }

spec fn Costs.has(self, at: Place) -> Bool {
  0 <= at.piece <= @speech.piece_count() < @bounds.size and 0 <= at.line <= @targets.size
}

// Returns the first of the guesses that has the cheapest reading of all, and that reading. A guess
// has each line's length in seconds. A pause of `boundary` seconds is as likely to be within a line
// as between two.
pub fn best_of(passage: Passage, guesses: [List<F64>], boundary: F64) -> (Size, Reading) {
  require guesses.size > 0
  claim result.0 < guesses.size
    and are_in_order(result.1.takes, passage.size(), guesses[result.0].size)
  claim avoid_bad_ends(result.1.takes, passage) and are_unbroken(result.1.takes, passage)

  // Leaving out most of the table doesn't change the answer.
  claim if Speech(passage, longest_in(guesses), boundary) returns heard
      and heard.bounds() returns lows
      and heard.rivals(lows, guesses) returns rivals
      and are_ordinary(rivals) {
    is_plain_choice(rivals, result.0, result.1)
  }

  speech = Speech(passage, longest_in(guesses), boundary)
  bounds = speech.bounds()
  cheapest_of(speech.rivals(bounds, guesses), scout_margin)
}

fn Speech.rivals(self, bounds: [Bound], guesses: [List<F64>]) -> List<Costs> {
  proved require if @has_ordinary_costs() { @is_bounded_by(bounds) }

  guesses.map(expected => Costs { speech: self, bounds, targets: expected.map(log_length) })
}

fn longest_in(guesses: [List<F64>]) -> F64 {
  guesses.filter_map(expected => expected.max()).max() else 0.0
}

// Returns the lines that get another take, or none, in some reading that's nearly as good as
// `best`.
pub fn close_calls(passage: Passage, expected: [F64], boundary: F64, best: Reading) -> Set<Size> {
  speech = Speech(passage, expected.max() else 0.0, boundary)
  bounds = speech.bounds()
  Costs { speech, bounds, targets: expected.map(log_length) }.close_calls(best, scout_margin)
}

fn Costs.close_calls(self, best: Reading, margin: F64) -> Set<Size> {
  chosen = Map.of(best.takes, kept => (kept.line, kept.span))
  var lines = Set<Size>()
  @each_move_within(best.cost + close_call_cost, margin, (from, move) => {
    rival: Span? = if move.action is :keep {
      Span { first: from.piece, end: move.to.piece }
    } else {
      none
    }

    if move.to.line > from.line and rival != chosen.get(from.line) { lines.add(from.line) }
  })

  lines
}

pub fn is_too_short(length: F64, expected: F64) -> Bool {
  length < expected and is_odd_length(length, expected)
}

pub fn is_too_long(length: F64, expected: F64) -> Bool {
  length > expected and is_odd_length(length, expected)
}

// Whether a take's length is surprising for its line. Both are in seconds.
fn is_odd_length(length: F64, expected: F64) -> Bool {
  misfit(log_length(length) - log_length(expected)) > close_call_cost
}

fn Speech.new(passage: Passage, longest_line: F64, boundary: F64) -> Speech {
  claim result.piece_count() == passage.size()

  // No take can reach the end of a bad one.
  claim every first in 0..passage.size() {
    every at in 0..passage.size() {
      if first <= at < first + result.ending_count(first) { not passage.ends_bad_take(at) }
    }
  }

  // Nor can it run across dropped speech.
  claim every first in 0..passage.size() {
    every at in 0..passage.size() {
      if first < at < first + result.ending_count(first) { not passage.follows_drop(at) }
    }
  }

  var cuts = List.filled(passage.size() + 1, 0.0), joins = List.filled(passage.size() + 1, 0.0)
  var discard_cuts = List.filled(passage.size(), 0.0)
  for at in 1..passage.size() {
    if passage.ends_bad_take(at - 1) { continue }
    gap_odds = (passage.pause_before(at) / boundary).pow(pause_weight)
    cut = (1.0 + 1.0 / gap_odds).ln()
    joins[at] = (1.0 + gap_odds).ln()

    // A take has to end at a drop, so that's free. A discard that starts there pays the take's
    // share too, or dropping the middle of a bad take would make its start likelier to be used.
    cuts[at] = if passage.follows_drop(at) { 0.0 } else { cut }
    discard_cuts[at] = if passage.follows_drop(at) { 2.0 * cut } else { cut }
  }

  longest = (longest_line + length_padding) * max_stretch
  var endings = List<Ending>(), first_ending: List<Size> = [0]
  for first in 0..passage.size() {
    invariant first_ending.size == first + 1 and first_ending[first] == endings.size
    invariant every earlier in 0..first {
      end = earlier + first_ending[earlier + 1] - first_ending[earlier]
      end <= passage.size() and every at in earlier..end {
        not passage.ends_bad_take(at) and (at == earlier or not passage.follows_drop(at))
      }
    }

    var join_cost = 0.0
    for last in first..passage.size() {
      length = passage.end_of(last) - passage.start_of(first)
      if passage.ends_bad_take(last) { break }
      if last > first and (length > longest or passage.follows_drop(last)) { break }
      endings.push(Ending {
        log_length: log_length(length),
        pause_cost: join_cost + cuts[last + 1],
      })

      join_cost += joins[last + 1]
    }

    first_ending.push(endings.size)
  }

  discards = find_discards(passage, discard_cuts, joins)
  Speech { cuts, endings, first_ending, discards }
}

fn Speech.piece_count(self) -> Size { @discards.size }

// The first of these ends the take after one piece, the second after two, and so on.
inline fn Speech.endings_from(self, piece: Size) -> [Ending] {
  @endings[@first_ending[piece]..@first_ending[piece + 1]]
}

spec fn Speech.ending_count(self, piece: Int) -> Int {
  if 0 <= piece < @discards.size { @first_ending[piece + 1] - @first_ending[piece] } else { 0 }
}

spec fn Speech.ending(self, piece: Int, index: Int) -> Ending {
  if 0 <= index < @ending_count(piece) { return @endings[@first_ending[piece] + index] }
  Ending { log_length: 0.0, pause_cost: 0.0 }
}

fn Speech.is_marked(self, piece: Size) -> Bool { @endings_from(piece).is_empty() }

fn find_discards(passage: Passage, cuts: [F64], joins: [F64]) -> List<Discard?> {
  claim result.size == passage.size() and lead_forward(result)
  claim every at in 0..passage.size() {
    end_of_discard(result, at)
      == if passage.ends_bad_take(at) { at + 1 } else { end_of_discard(result, at + 1) }
  }

  var discards: List<Discard?> = List.filled(passage.size(), none)
  var next_end: Size? = none, join_cost = 0.0
  for at in reverse 0..passage.size() {
    invariant end_of_discard(discards, at) == if next_end is some(end) { end } else { -1 }

    if passage.ends_bad_take(at) {
      next_end = at + 1
      join_cost = 0.0
    }

    // The take before has already paid for this cut. Paying twice leans toward discarding more,
    // since half of a bad take is the worst thing that a clip can hold.
    discards[at] = next_end.map(end => Discard { end, cost: join_cost + cuts[at] })
    join_cost += min(joins[at], max_cost_of_pause_in_discard)
  }

  discards
}

fn log_length(seconds: F64) -> F64 { (seconds + length_padding).ln() }

// Beyond two deviations the cost grows only linearly, so a line that's drawn out can still match.
inline fn misfit(log_ratio: F64) -> F64 {
  deviations = log_ratio.abs() * (1.0 / length_spread)
  if deviations < 2.0 { deviations * deviations / 2.0 } else { 2.0 * deviations - 2.0 }
}

// `Sweep.fill` makes the same moves, from many states at once.
inline fn Costs.each_move(self, from: State, visit: fn(Move)) {
  State { piece, line, is_off_script } = from
  has_piece = piece < @speech.piece_count()
  has_line = line < @targets.size

  if has_piece and @speech.discards[piece] is some(Discard { end, cost }) {
    visit(Move { action: :discard, to: State { ..from, piece: end }, cost })
    if has_line {
      visit(Move {
        action: :discard,
        to: State { piece: end, line: line + 1 },
        cost: cost + no_retake_cost,
      })
    }
  }

  if is_off_script {
    if has_piece and not @speech.is_marked(piece) {
      to = State { piece: piece + 1, line }
      visit(Move { action: :skip_piece, to, cost: extra_piece_cost + @speech.cuts[piece + 1] })
      visit(Move { action: :skip_piece, to: to.off_script(), cost: extra_piece_cost })
    }

    if has_line {
      to = State { piece, line: line + 1 }
      visit(Move { action: :skip_line, to, cost: missing_line_cost })
      visit(Move { action: :skip_line, to: to.off_script(), cost: missing_line_cost })
    }

    return
  }

  cost_to_leave = if has_piece { leave_script_cost } else { stop_early_cost }
  visit(Move { action: :leave_script, to: from.off_script(), cost: cost_to_leave })
  if not (has_piece and has_line) { return }

  for index, ending in @speech.endings_from(piece) {
    log_ratio = ending.log_length - @targets[line]
    if index > 0 and log_ratio > log_max_stretch { break }
    cost = ending.pause_cost + misfit(log_ratio)
    visit(Move { action: :keep, to: State { piece: piece + index + 1, line: line + 1 }, cost })
  }
}

fn State.off_script(self) -> State { State { ..self, is_off_script: true } }

fn Costs.finish(self) -> State { State { piece: @speech.piece_count(), line: @targets.size } }

// The takes are in order, and each has an ending that its first piece allows.
spec fn Costs.allows(self, takes: [Take]) -> Bool {
  are_in_order(takes, @speech.piece_count(), @targets.size) and every kept in takes {
    kept.span.end <= kept.span.first + @speech.ending_count(kept.span.first)
  }
}

spec fn Costs.can_make(self, from: State, move: Move) -> Bool {
  from.piece <= move.to.piece
    and from.line <= move.to.line
    and if move.action is :keep {
      from.piece < move.to.piece <= from.piece + @speech.ending_count(from.piece)
        and from.line < move.to.line <= @targets.size
    }
}

// Returns none if the reading may lead out of the table.
fn Costs.cheapest_reading(self, to_finish: Table) -> Reading? {
  spec goal = Goal { costs: self, cutoff: :above(to_finish.limit) }
  spec is_exact = @is_ordinary() and goal.has_table(to_finish) and @total() <= to_finish.limit

  // This much holds whatever is in the table.
  claim if result is some(reading) { @allows(reading.takes) }
  claim if is_exact and result is some(reading) { @is_plain(reading) }

  proof if is_exact { goal.start_is_needed(to_finish.total) }
  var reading = Reading { cost: to_finish.total }, state = start, moves = List<Move>()
  while state != @finish() {
    invariant @allows(reading.takes)
    invariant if reading.takes.last() is some(last) {
      last.line < state.line and last.span.end <= state.piece
    }

    invariant if is_exact {
      goal.needs(state.place())
        and reading.cost == @total()
        and reading.takes + @passed(state, :keep) == @passed(start, :keep)
        and reading.discards + @passed(state, :discard).map(each => each.span)
          == @passed(start, :discard).map(each => each.span)
    }

    @list_moves(state, edit moves)
    chosen = to_finish.find_cheapest(moves)
    best = moves[chosen]
    if not to_finish.has(best.to) { return none }
    proof if is_exact { goal.choice_is_plain(to_finish, state, moves, chosen) }

    span = Span { first: state.piece, end: best.to.piece }
    match best.action {
      :keep => reading.takes.push(Take { line: state.line, span })
      :discard => reading.discards.push(span)
      :skip_piece => reading.add_extra(span)
      :skip_line | :leave_script => {}
    }

    state = best.to
  }

  reading
}

inline fn Table.find_cheapest(self, moves: [Move]) -> Size {
  claim @favors(moves, result)

  moves.find_min_by(move => move.cost + @least_from(move.to))
    else panic("whatever is left can always be skipped or discarded")
}

fn Costs.list_moves(self, from: State, edit moves: List<Move>) {
  claim every move in moves { @can_make(from, move) }
  claim if @has(from.place()) { identical(moves[..], @moves_from(from)) }

  moves.clear()
  @each_move(from, move => {
    invariant every made in moves { @can_make(from, made) }
    invariant if @has(from.place()) {
      moves.size <= @moves_from(from).size
        and every at, made in moves { identical(made, @moves_from(from)[at]) }
    }

    moves.push(move)
  })
}

fn Reading.add_extra(edit self, span: Span) {
  if edit @extras.last() is some(last) and last.end == span.first {
    last.end = span.end
  } else {
    @extras.push(span)
  }
}
