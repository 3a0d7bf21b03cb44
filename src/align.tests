import random
import ./plain_align
import ./spoken { Tenths }

// Reads a session such as "2 _0.5 1x _1 3". A number is a piece's length in seconds, a number
// after an underscore is a pause, an x marks a piece, and a slash is dropped speech that begins
// and ends with the pause before it.
fn passage_of(session: Str) -> Passage {
  var passage = spoken.passage(), pause = 0.0, pause_at_drop: F64? = none
  for word in session.words() {
    if word == "/" {
      pause_at_drop = pause
      continue
    }

    length = word.trim_prefix("_").trim_suffix("x").to_float() else panic("expected a number")
    if word.starts_with("_") {
      pause = length
    } else {
      spoken.add(edit passage, pause, length, word.ends_with("x"))
      passage.pauses_at_drops[passage.size() - 1] = pause_at_drop.take()
    }
  }

  passage
}

fn best_reading(passage: Passage, expected: [F64], boundary: F64) -> Reading {
  best_of(passage, [copy expected], boundary).1
}

// Returns a character for each piece: its line's letter, x if it's discarded, or ? if it's extra.
fn labels(session: Str, expected: [F64]) -> Text {
  passage = passage_of(session)
  reading = best_reading(passage, expected, 0.6)
  var found = List.filled(passage.size(), u8('.'))
  for kept in reading.takes {
    found[kept.span.first..kept.span.end].fill('a' + u8(kept.line))
  }

  for span in reading.discards { found[span.first..span.end].fill('x') }
  for span in reading.extras { found[span.first..span.end].fill('?') }
  found.utf8_lossy()
}

test "the expected lengths decide between equal pauses" {
  expect labels("1 _0.6 1 _0.6 1", [2.6, 1.0]) == "aab"
  expect labels("1 _0.6 1 _0.6 1", [1.0, 2.6]) == "abb"
}

test "a pause within a line can be longer than the gap after it" {
  expect labels("1 _0.9 1 _0.6 1", [2.9, 1.0]) == "aab"
}

test "a marked take isn't used, even if it fits better or there's no other" {
  expect labels("2x _1 3", [2.0]) == "xa"
  expect labels("1 _1 2x _1 4", [1.0, 2.0, 4.0]) == "axc"
}

test "a discarded take includes its earlier pieces" {
  expect labels("1 _1 2 _0.4 1x _1 2 _0.4 1", [1.0, 3.4]) == "axxbb"
  expect labels("1 _1 3 _0.4 0.5x _1 1", [1.0, 3.5, 1.0]) == "axxc"
}

test "muttering before the click doesn't save the bad take" {
  expect labels("1 _1 2 _3 0.3x _1 2.4", [1.0, 2.0]) == "axxb"
}

test "several bad takes in a row are all discarded" {
  expect labels("1 _1 0.5x _1 2x _1 2", [1.0, 2.0]) == "axxb"
}

test "a skipped line or a remark doesn't put the later lines out of step" {
  expect labels("1 _1 2 _1 1", [1.0, 5.0, 2.0, 1.0]) == "acd"
  expect labels("1 _2 9 _0.3 7 _2 2", [1.0, 2.0]) == "a??b"
}

test "a word that's snapped out isn't swept into the discarded take after it" {
  expect labels("2 _1.2 0.2 _1.2 1x _1 1", [2.0, 0.55, 1.0]) == "abxc"
}

test "a take can't run across dropped speech, and ends there however short the pause is" {
  expect labels("1.5 _0.3 0.5", [2.3]) == "aa"
  expect labels("1.5 _{each("0.3", "0.02")} / 0.5", [2.3]) == "a?"
}

test "a bad take runs across dropped speech, even if its start fits a line with no retake" {
  expect labels("1 _1 3 _0.3 / 0.5x _1 1", [1.0, 3.0, 1.0]) == "axxc"
  expect labels("1 _1 3 _1 / 0.5x _1 1", [1.0, 3.0, 1.0]) == "abxc"
}

expect labels("", [1.0]) == ""

fn close_calls_in(session: Str, expected: [F64]) -> List<Size> {
  passage = passage_of(session)
  close_calls(passage, expected, 0.6, best_reading(passage, expected, 0.6)).keys().sorted()
}

test "a piece that suits two lines makes a close call of just those two" {
  expect close_calls_in("2 _0.6 0.5 _0.6 2 _2 1", [2.5, 2.5, 1.0]) == [0, 1]
  expect close_calls_in("2 _0.3 0.5 _1.5 2 _2 1", [2.5, 2.5, 1.0]).is_empty()
}

test "a line that's read twice with no click is a close call" {
  expect close_calls_in("1 _2 3 _2 3 _2 1", [1.0, 3.0, 1.0]) == [1]
}

fn in_seconds(tenths: Int) -> F64 { F64(tenths) / 10.0 }

test "any session's pieces are each accounted for once, and no marked one is kept" (
  heard: List<(Tenths, Tenths, Bool)>,
  lengths: List<Tenths>,
) {
  passage = spoken.in_tenths(heard)
  reading = best_reading(passage, lengths.map(in_seconds), 0.6)
  spans = reading.takes.map(kept => kept.span) + reading.discards + reading.extras
  for at in 0..passage.size() {
    expect spans.count(span => span.first <= at < span.end) == 1
    expect passage.ends_bad_take(at) == reading.discards.any(span => span.end == at + 1)
  }

  for index in 1..reading.takes.size {
    (earlier, later) = (reading.takes[index - 1], reading.takes[index])
    expect earlier.line < later.line and earlier.span.end <= later.span.first
  }
}

data Sitting { passage: Passage, expected: List<F64> }

// Makes up a sitting that may go badly wrong, with pages skipped and long remarks. In some, lengths
// come in so few sizes that many readings tie.
fn any_sitting(line_count: Int, seed: Int) -> Sitting {
  var rng = random.new(seed), passage = spoken.passage(), expected = List<F64>()
  spread = [0.0, 0.1, 0.2, 0.6][rng.below(4)]
  pace = [0.6, 1.0, 1.0, 1.3][rng.below(4)]
  stumbles = [0.0, 0.02, 0.125, 0.5][rng.below(4)]
  lapses = [0.0, 0.0, 0.03, 0.2][rng.below(4)]
  sizes = [1, 2, 9][rng.below(3)]
  while expected.size < line_count {
    if rng.chance(lapses) {
      for _ in 0..rng.below(30) { expected.push(0.5 + F64(rng.below(sizes))) }
    }

    parts = List.filled_by(1 + rng.below(min(sizes, 3)), _ => 0.5 + F64(rng.below(sizes)) / 4.0)
    expected.push(if rng.chance(lapses / 8.0) { 60.0 } else { parts.sum(part => part + 0.4) })
    loop {
      is_marked = rng.chance(stumbles)
      for index, part in parts {
        pause = (if index == 0 { 1.25 } else { 0.375 }) * (spread * rng.normal()).exp()
        length = part * pace * (spread * rng.normal()).exp()
        spoken.add(edit passage, pause, length, is_marked and index == parts.size - 1)
      }

      if not is_marked and not rng.chance(lapses * 4.0) { break }
    }
  }

  Sitting { passage, expected }
}

fn expect_plain_answers(passage: Passage, expected: [F64], boundary: F64) {
  best = plain_align.best_reading(passage, expected, boundary)
  expect best_reading(passage, expected, boundary) == best
  expect close_calls(passage, expected, boundary, best)
    == plain_align.close_calls(passage, expected, boundary, best)
}

test "the answers are the plain matcher's, on any pieces" (
  heard: List<(Tenths, Tenths, Bool)>,
  lengths: List<Tenths>,
  boundary: Tenths,
) {
  expect_plain_answers(spoken.in_tenths(heard), lengths.map(in_seconds), in_seconds(boundary))
}

test "the answers are the plain matcher's, wherever speech was dropped" (
  heard: List<((Tenths, Tenths, Bool), Tenths?)>,
  lengths: List<Tenths>,
  boundary: Tenths,
) {
  var passage = spoken.in_tenths(heard.map(each => each.0))
  for at, (_, pause) in heard { passage.pauses_at_drops[at] = pause.map(in_seconds) }
  expect_plain_answers(passage, lengths.map(in_seconds), in_seconds(boundary))
}

type LineCount = Int where 0 <= it <= 80

test "the answers are the plain matcher's, on made-up sittings" (count: LineCount, seed: u32) {
  set_time_limit(120s)
  sitting = any_sitting(count, seed)
  expect_plain_answers(sitting.passage, sitting.expected, 0.7)
}

test "a timid scout changes no answer" (count: LineCount, seed: u32, margin: Tenths) {
  set_time_limit(120s)
  Sitting { passage, expected } = any_sitting(count, seed)
  speech = Speech(passage, expected.max() else 0.0, 0.7)
  bounds = speech.bounds()
  costs = Costs { speech, bounds, targets: expected.map(log_length) }
  best = plain_align.best_reading(passage, expected, 0.7)
  expect cheapest_of([costs], in_seconds(margin)).1 == best
  expect costs.close_calls(best, in_seconds(margin))
    == plain_align.close_calls(passage, expected, 0.7, best)
}

test "the first of the cheapest guesses wins, as if each were matched alone" (
  count: LineCount,
  seed: u32,
) {
  set_time_limit(120s)
  Sitting { passage, expected } = any_sitting(count, seed)
  guesses = [0.65, 1.1, 1.1, 1.45].map(pace => expected.map(length => length * pace))
  readings = guesses.map(guess => plain_align.best_reading(passage, guess, 0.7))
  best = readings.find_min_by(reading => reading.cost) else panic("there are guesses")
  expect best_of(passage, guesses, 0.7) == (best, readings[best])
}

test "the cheapest guess wins even if a timid scout favors another" {
  set_time_limit(120s)
  Sitting { passage, expected } = any_sitting(each(14, 50), each(0..30))
  guesses = [0.98, 1.0, 1.02].map(pace => expected.map(length => length * pace))
  speech = Speech(passage, guesses[2].max() else 0.0, 0.7)
  bounds = speech.bounds()
  rivals = speech.rivals(bounds, guesses)
  readings = guesses.map(guess => plain_align.best_reading(passage, guess, 0.7))
  best = readings.find_min_by(reading => reading.cost) else panic("there are guesses")
  expect cheapest_of(rivals, 0.5) == (best, readings[best])
}

test "the sweep's shortcut gives exactly the misfit" (seed: u32) {
  var rng = random.new(seed)
  for _ in 0..100 {
    (cost, log_ratio) = (rng.float() * 20.0, rng.normal() * 0.5)
    expect plus_misfit(cost, log_ratio) == cost + misfit(log_ratio)
  }
}

test "the answers are the plain matcher's when every piece and line is alike" {
  (piece_count, line_count) = each((40, 40), (60, 20), (20, 60))
  expect_plain_answers(passage_of("1 _1 ".repeat(piece_count)), List.filled(line_count, 1.0), 0.6)
}

// A wrong bound or cost seldom changes an answer, so these tests look at every state.
fn with_whole_table(sitting: Sitting, check: fn(Costs, [plain_align.Cell])) {
  Sitting { passage, expected } = sitting
  speech = Speech(passage, expected.max() else 0.0, 0.7)
  bounds = speech.bounds()
  check(
    Costs { speech, bounds, targets: expected.map(log_length) },
    plain_align.whole_table(passage, expected, 0.7),
  )
}

fn expect_low_bounds(costs: Costs, cells: [plain_align.Cell]) {
  for cell in cells {
    lane = cell.line % block_lines
    bound = least_to_reach(costs.bounds[cell.piece], cell.line - lane)[lane]

    // This is a thousandth of what the search allows for rounding.
    expect bound <= cell.to_reach + 1.0e-9 * (cell.to_reach + F64(cell.line))
  }
}

test "no bound is above the real cost of reaching its state" (count: LineCount, seed: u32) {
  set_time_limit(120s)
  with_whole_table(any_sitting(count, seed), expect_low_bounds)
}

test "nor is one on any pieces" (heard: List<(Tenths, Tenths, Bool)>, lengths: List<Tenths>) {
  sitting = Sitting { passage: spoken.in_tenths(heard), expected: lengths.map(in_seconds) }
  with_whole_table(sitting, expect_low_bounds)
}

// The claims about bounds suppose this.
test "costs are ordinary numbers, even for the shortest and longest pauses and lines" {
  (short, long) = (1.0 / 768_000.0, 1.0e9)
  (length, pause) = (each(short, 1.0, long), each(0.02, 1.0, long))
  var passage = spoken.passage()
  for at in 0..5 {
    spoken.add(edit passage, if at == 0 { 0.0 } else { pause }, length, at == 3)
  }

  line_length = each(0.001, 1.0e16)
  speech = Speech(passage, line_length, each(0.012, long))
  costs = speech.cuts
    + speech.endings.map(ending => ending.pause_cost)
    + speech.discards.filter_map(discard => discard?.cost)
  logarithms = speech.endings.map(ending => ending.log_length) + [log_length(line_length)]
  expect costs.all(cost => 0.0 <= cost <= 1.0e12)
  expect logarithms.all(number => number.abs() <= 1.0e3)
}

// If no real costs were ordinary, those claims would say nothing.
test "made-up sittings are all that the claims suppose" {
  Sitting { passage, expected } = any_sitting(each(1, 12), each(0..10))
  speech = Speech(passage, expected.max() else 0.0, 0.7)
  bounds = speech.bounds()
  costs = Costs { speech, bounds, targets: expected.map(log_length) }
  claim costs.is_ordinary()
}

fn Costs.whole_rows(self) -> List<Band> {
  high = (@targets.size + 1).round_up(block_lines)
  List.filled(@speech.piece_count() + 1, Band { low: 0, high })
}

fn state_of(cell: plain_align.Cell) -> State {
  State { piece: cell.piece, line: cell.line, is_off_script: cell.is_off_script }
}

test "with no limit, a sweep fills in exactly the plain table" (count: LineCount, seed: u32) {
  set_time_limit(120s)
  with_whole_table(any_sitting(count, seed), (costs, cells) => {
    table = costs.to_finish(impossible, costs.whole_rows())
    for cell in cells {
      expect table.has(state_of(cell)) and table.least_from(state_of(cell)) == cell.to_finish
    }
  })
}

test "with a limit, a sweep is exact for each state of a cheap reading, and never too low" (
  count: LineCount,
  seed: u32,
) {
  set_time_limit(120s)
  with_whole_table(any_sitting(count, seed), (costs, cells) => {
    for slack in [0.0, close_call_cost, 25.0] {
      limit = cells[0].to_finish + slack
      whole = costs.to_finish(limit, costs.whole_rows())
      narrow = costs.to_finish(limit, costs.scout(0.5).bands)
      for cell in cells {
        state = state_of(cell)
        if whole.has(state) { expect whole.least_from(state) >= cell.to_finish }
        if cell.to_reach + cell.to_finish > limit { continue }

        expect whole.has(state) and whole.least_from(state) == cell.to_finish
        expect narrow.least_from(state) <= cell.to_finish
        if narrow.has(state) { expect narrow.least_from(state) == cell.to_finish }
      }
    }
  })
}

test "the answers are the plain matcher's for hundreds of lines, where most of the table is dropped" {
  set_time_limit(120s)
  sitting = any_sitting(300, each(0..6))
  expect_plain_answers(sitting.passage, sitting.expected, 0.7)
}
