// Chooses which pauses separate the script's lines.
//
// A *reading* goes through the phrases and the lines in order, and accounts for each of them. Every
// move in it has a cost, which is roughly the negative logarithm of how likely that move is.
// Dynamic programming finds the cheapest reading of the whole session, so one odd line doesn't put
// all the later ones out of step.
//
// This file has the moves and their costs. The table would be huge, so searching.stet chooses the
// parts of it that matter, with the help of bounding.stet, and sweeping.stet fills those in.
part bounding, searching, sweeping

// Leaving the script costs more than staying off it, so a skipped page is found in one piece
// instead of being scattered over the lines that fit worst.
const leave_script_cost = 4.5
const stop_early_cost = 2.5
const extra_phrase_cost = 2.5
const missing_line_cost = 1.0
const no_retake_cost = 3.0

// A speaker who stumbles may stop for a long time, and mutter, before clicking.
const max_cost_of_pause_in_discard = 3.0

// How quickly a pause comes to look like a gap between lines as it grows.
const pause_weight = 4.0

// A take's length typically differs from its line's by this share. Both are padded by some seconds
// first, since a single word can easily take half or twice the time that's expected.
const length_spread = 0.17
const length_padding = 0.6

// Phrases are never joined into a take that's more than this many times its line's length.
const max_stretch = 3.0
const log_max_stretch = max_stretch.ln()

// A reading that costs at most this much more than the best is about a twentieth as likely.
const close_call_cost = 3.0

// When a phrase is heard, in seconds.
pub data Timing { start: F64, end: F64, is_marked: Bool }

pub fn pause_before(phrases: [Timing], at: Int) -> F64 { phrases[at].start - phrases[at - 1].end }

// The phrases `first..end`.
pub data Span { first: Size, end: Size }

pub fn Span.seconds(self, phrases: [Timing]) -> F64 {
  phrases[@end - 1].end - phrases[@first].start
}

pub data Take { line: Size, span: Span }

pub data Reading {
  cost: F64,
  takes: List<Take> = [],
  discards: List<Span> = [],
  extras: List<Span> = [],  // speech that's neither a line nor marked
}

// The next phrase and line to account for.
data State { phrase: Size, line: Size, is_off_script: Bool = false }

const start = State { phrase: 0, line: 0 }

type Action = keep | discard | skip_phrase | skip_line | leave_script
data Move { action: Action, to: State, cost: F64 }

// A way to end a take that starts at some phrase.
data Ending { log_length: F64, pause_cost: F64 }
data Discard { end: Size, cost: F64 }

// The costs that don't depend on which line is being read.
type Speech {
  cuts: List<F64>,           // for the pause before each phrase, and the one after the last
  endings: List<Ending>,     // for each phrase in turn, shortest first. A marked one has none.
  first_ending: List<Size>,  // for each phrase, and the end of the last
  discards: List<Discard?>,  // for each phrase, from there through the next marked one
}

type Costs {
  speech: read Speech,
  bounds: [Bound],     // for each phrase, and the end of the last
  targets: List<F64>,  // each line's log length
}

// Returns the first of the guesses that has the cheapest reading of all, and that reading. A guess
// has each line's length in seconds. A pause of `boundary` seconds is as likely to be within a line
// as between two.
pub fn best_of(phrases: [Timing], guesses: [List<F64>], boundary: F64) -> (Size, Reading) {
  require guesses.size > 0

  speech = Speech(phrases, guesses.filter_map(expected => expected.max()).max() else 0.0, boundary)
  bounds = speech.bounds()
  rivals = guesses.map(expected => Costs { speech, bounds, targets: expected.map(log_length) })
  cheapest_of(rivals, scout_margin)
}

// Returns the lines that get another take, or none, in some reading that's nearly as good as
// `best`.
pub fn close_calls(phrases: [Timing], expected: [F64], boundary: F64, best: Reading) -> Set<Size> {
  speech = Speech(phrases, expected.max() else 0.0, boundary)
  bounds = speech.bounds()
  Costs { speech, bounds, targets: expected.map(log_length) }.close_calls(best, scout_margin)
}

fn Costs.close_calls(self, best: Reading, margin: F64) -> Set<Size> {
  chosen = Map.of(best.takes, kept => (kept.line, kept.span))
  var lines = Set<Size>()
  @each_move_within(best.cost + close_call_cost, margin, (from, move) => {
    rival: Span? = if move.action is :keep {
      Span { first: from.phrase, end: move.to.phrase }
    } else {
      none
    }

    if move.to.line > from.line and rival != chosen.get(from.line) { lines.add(from.line) }
  })

  lines
}

// Whether a take's length is surprising for its line. Both are in seconds.
pub fn is_odd_length(length: F64, expected: F64) -> Bool {
  misfit(log_length(length) - log_length(expected)) > close_call_cost
}

fn Speech.new(phrases: [Timing], longest_line: F64, boundary: F64) -> Speech {
  var cuts = List.filled(phrases.size + 1, 0.0), joins = List.filled(phrases.size + 1, 0.0)
  for at in 1..phrases.size {
    if phrases[at - 1].is_marked { continue }
    gap_odds = (pause_before(phrases, at) / boundary).pow(pause_weight)
    cuts[at] = (1.0 + 1.0 / gap_odds).ln()
    joins[at] = (1.0 + gap_odds).ln()
  }

  longest = (longest_line + length_padding) * max_stretch
  var endings = List<Ending>(), first_ending: List<Size> = [0]
  for first in 0..phrases.size {
    var join_cost = 0.0
    for last in first..phrases.size {
      length = phrases[last].end - phrases[first].start
      if phrases[last].is_marked or (last > first and length > longest) { break }
      endings.push(Ending {
        log_length: log_length(length),
        pause_cost: join_cost + cuts[last + 1],
      })

      join_cost += joins[last + 1]
    }

    first_ending.push(endings.size)
  }

  discards = find_discards(phrases, cuts, joins)
  Speech { cuts, endings, first_ending, discards }
}

fn Speech.phrase_count(self) -> Size { @discards.size }

// The first of these ends the take after one phrase, the second after two, and so on.
inline fn Speech.endings_from(self, phrase: Size) -> [Ending] {
  @endings[@first_ending[phrase]..@first_ending[phrase + 1]]
}

fn Speech.is_marked(self, phrase: Size) -> Bool { @endings_from(phrase).is_empty() }

fn find_discards(phrases: [Timing], cuts: [F64], joins: [F64]) -> List<Discard?> {
  var discards: List<Discard?> = List.filled(phrases.size, none)
  var next_end: Size? = none, join_cost = 0.0
  for at, phrase in reverse phrases {
    if phrase.is_marked {
      next_end = at + 1
      join_cost = 0.0
    }

    // The take before has already paid for this cut. Paying twice leans toward discarding more,
    // since half of a bad take is the worst thing that a clip can hold.
    discards[at] = next_end.map(end => Discard { end, cost: join_cost + cuts[at] })
    join_cost += min(joins[at], max_cost_of_pause_in_discard)
  }

  discards
}

fn log_length(seconds: F64) -> F64 { (seconds + length_padding).ln() }

// Beyond two deviations the cost grows only linearly, so a line that's drawn out can still match.
inline fn misfit(log_ratio: F64) -> F64 {
  deviations = log_ratio.abs() * (1.0 / length_spread)
  if deviations < 2.0 { deviations * deviations / 2.0 } else { 2.0 * deviations - 2.0 }
}

// `Sweep.fill` makes the same moves, from many states at once.
inline fn Costs.each_move(self, from: State, visit: fn(Move)) {
  State { phrase, line, is_off_script } = from
  has_phrase = phrase < @speech.phrase_count()
  has_line = line < @targets.size

  if has_phrase and @speech.discards[phrase] is some(Discard { end, cost }) {
    visit(Move { action: :discard, to: State { ..from, phrase: end }, cost })
    if has_line {
      visit(Move {
        action: :discard,
        to: State { phrase: end, line: line + 1 },
        cost: cost + no_retake_cost,
      })
    }
  }

  if is_off_script {
    if has_phrase and not @speech.is_marked(phrase) {
      to = State { phrase: phrase + 1, line }
      visit(Move { action: :skip_phrase, to, cost: extra_phrase_cost + @speech.cuts[phrase + 1] })
      visit(Move { action: :skip_phrase, to: to.off_script(), cost: extra_phrase_cost })
    }

    if has_line {
      to = State { phrase, line: line + 1 }
      visit(Move { action: :skip_line, to, cost: missing_line_cost })
      visit(Move { action: :skip_line, to: to.off_script(), cost: missing_line_cost })
    }

    return
  }

  cost_to_leave = if has_phrase { leave_script_cost } else { stop_early_cost }
  visit(Move { action: :leave_script, to: from.off_script(), cost: cost_to_leave })
  if not (has_phrase and has_line) { return }

  for index, ending in @speech.endings_from(phrase) {
    log_ratio = ending.log_length - @targets[line]
    if index > 0 and log_ratio > log_max_stretch { break }
    cost = ending.pause_cost + misfit(log_ratio)
    visit(Move { action: :keep, to: State { phrase: phrase + index + 1, line: line + 1 }, cost })
  }
}

fn State.off_script(self) -> State { State { ..self, is_off_script: true } }

fn Costs.finish(self) -> State {
  State { phrase: @speech.phrase_count(), line: @targets.size }
}

// Returns none if the reading may lead out of the table.
fn Costs.cheapest_reading(self, to_finish: Table) -> Reading? {
  var reading = Reading { cost: to_finish.total }, state = start, moves = List<Move>()
  while state != @finish() {
    moves.clear()
    @each_move(state, move => moves.push(move))
    best = moves.min_by(move => move.cost + to_finish.least_from(move.to))
      else panic("whatever is left can always be skipped or discarded")

    if not to_finish.has(best.to) { return none }

    span = Span { first: state.phrase, end: best.to.phrase }
    match best.action {
      :keep => reading.takes.push(Take { line: state.line, span })
      :discard => reading.discards.push(span)
      :skip_phrase => reading.add_extra(span)
      :skip_line | :leave_script => {}
    }

    state = best.to
  }

  reading
}

fn Reading.add_extra(edit self, span: Span) {
  if edit @extras.last() is some(last) and last.end == span.first {
    last.end = span.end
  } else {
    @extras.push(span)
  }
}
