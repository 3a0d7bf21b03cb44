// These tests make up sessions in which the right answer is known, and count the matcher's
// mistakes.
import random
import ./spoken

data Habits {
  pace: F64 = 1.0,
  gap: F64 = 1.2,
  stumbles: F64 = 0.12,          // the chance that a take is marked
  skipped: (Int, Int) = (0, 0),  // the lines that aren't read
}

data Session {
  habits: Habits,
  rng: random.Rng,
  wait: F64 = 0.0,  // in seconds, on top of the next pause
  lines: List<Line> = [],
  passage: Passage = spoken.passage(),
  takes: List<Take> = [],
  discards: List<Span> = [],
}

fn record(line_count: Int, habits: Habits, seed: Int) -> Session {
  var session = Session { habits, rng: random.new(seed) }
  for _ in 0..line_count { session.add_line() }
  session
}

fn Session.add_line(edit self) {
  var parts = List<F64>()
  for _ in 0..[1, 1, 2, 3][@rng.below(4)] { parts.push(@around(1.1, 0.5)) }

  var seconds = 0.4 * F64(parts.size - 1)
  for part in parts { seconds += part }

  line = @lines.size
  ms = (@around(seconds, 0.17) * 1000.0).to_int() else panic("a line takes a few seconds")
  @lines.push(Line {
    number: line + 1,
    name: "",
    words: "",
    length: :estimated(Duration.from_ms(ms)),
  })

  if @habits.skipped.0 <= line < @habits.skipped.1 { return }

  while @rng.chance(@habits.stumbles) {
    count = 1 + @rng.below(parts.size)
    bad = @say(parts[..count])
    @discards.push(bad)
    @passage.pieces[bad.end - 1].is_marked = true
    @wait = 1.0
  }

  span = @say(parts)
  @takes.push(Take { line, span })
}

fn Session.say(edit self, parts: [F64]) -> Span {
  first = @passage.size()
  for index, part in parts {
    pause = if index == 0 { @around(@habits.gap, 0.25) } else { @around(0.4 * @habits.pace, 0.3) }
    spoken.add(edit @passage, replace(edit @wait, 0.0) + pause, part * @habits.pace)
  }

  Span { first, end: @passage.size() }
}

fn Session.around(edit self, typical: F64, spread: F64) -> F64 {
  typical * (spread * @rng.normal()).exp()
}

fn Session.wrong_takes(self, found: Match) -> List<Take> {
  found.reading.takes.filter(kept => not @takes.has(kept))
}

const speakers = [
  Habits {},
  Habits { pace: 0.6, gap: 0.7 },
  Habits { pace: 1.8, gap: 3.0 },
  Habits { stumbles: 0.5 },
  Habits { skipped: (40, 100) },  // stops early
  Habits { skipped: (0, 50) },    // starts late
  Habits { skipped: (30, 50) },   // turns two pages
]

test "at least 95 in 100 lines get exactly the right take, and each wrong one is a close call" {
  set_time_limit(120s)
  session = record(100, each(speakers), each(0..3))
  found = match_lines(session.passage, session.lines)
  right = found.reading.takes.size - session.wrong_takes(found).size
  expect right * 100 >= session.takes.size * 95

  close_calls = found.close_calls(session.passage)
  expect session.wrong_takes(found).all(kept => close_calls.has(kept.line))
}

test "a length that the script gives isn't scaled by the speaker's pace" {
  var session = record(20, Habits { pace: 1.5 }, 1)
  session.lines[3].length = :given(2s)
  session.lines[4].length = :estimated(2s)
  found = match_lines(session.passage, session.lines)
  expect found.expected[3] == 2.0
  expect 2.7 < found.expected[4] < 3.3
}

type FewLines = Int where 1 <= it <= 4

test "fewer than five takes with estimated lengths never set the pace" (
  count: FewLines,
  seed: u32,
) {
  var session = record(8, Habits { pace: 1.4 }, seed)
  for Take { line, span } in session.takes[count..] {
    ms = (session.passage.length_of(span) * 1000.0).to_int()
      else panic("a line takes a few seconds")
    session.lines[line].length = :given(Duration.from_ms(ms))
  }

  found = match_lines(session.passage, session.lines)
  expect session.lines[0].length is :estimated(length)
    and found.expected[0] == length.float_seconds()
}

fn lines_of(lengths: [Duration]) -> List<Line> {
  lengths.map(length => Line { number: 1, name: "", words: "", length: :given(length) })
}

// Returns each take's line, its first piece and its end.
fn Match.outline(self) -> List<(Int, Int, Int)> {
  @reading.takes.map(kept => (Int(kept.line), Int(kept.span.first), Int(kept.span.end)))
}

// Matches these takes, and then a marked one and its retake, with a gap before each.
fn match_before_retake(said: [Duration], short_lines: List<Duration>) -> Match {
  takes = said.map(length => (2s, length, false)) + [(2s, 300ms, true), (2s, 5s, false)]
  match_lines(spoken.passage(takes), lines_of(short_lines + [5s]))
}

test "two quick lines in a row each keep their own take" {
  expect match_before_retake([60ms, 60ms], [800ms, 800ms]).outline()
    == [(0, 0, 1), (1, 1, 2), (2, 3, 4)]
}

test "a quick line gets none of a bad take that has a long pause in it" {
  found = match_before_retake([60ms, 4s], [1s])
  expect found.outline() == [(0, 0, 1), (1, 3, 4)]
  expect found.reading.discards == [Span { first: 1, end: 3 }]
}

test "a remark before a quick line is unused" {
  found = match_before_retake([4s, 60ms], [1s])
  expect found.outline() == [(0, 1, 2), (1, 3, 4)]
  expect found.reading.extras == [Span { first: 0, end: 1 }]
}

test "a short line that's drawn out keeps its take too" {
  expect match_before_retake([2s], [500ms]).outline() == [(0, 0, 1), (1, 2, 3)]
}

test "a quick line's take stops at a drop, and a drop isn't a gap" {
  pause = each(2s, 300ms)
  var passage =
    spoken.passage([(2s, 60ms, false), (2s, 60ms, false), (pause, 300ms, true), (2s, 5s, false)])
  passage.pauses_at_drops[1] = 0.3
  reading = Reading { cost: 0.0, discards: [Span { first: 0, end: 3 }] }
  var found = Match { reading, expected: [1.0], boundary: 1.0 }
  found.spare_short_lines(passage, 1)
  expect found.outline() == if pause == 2s { [(0, 0, 1)] } else { [] }
}

type ShortMs = Int where 60 <= it <= 1_000
type FullGapMs = Int where 900 <= it <= 3_000

// Returns whether the word got a take of its own.
fn expect_word_not_discarded(expected: Duration, said: Duration, gap: Duration) -> Bool {
  passage = spoken.passage([
    (1.2s, 4s, false),
    (1.2s, said, false),
    (gap, 500ms, true),
    (1.2s, 3s, false),
    (1.2s, 2s, false),
  ])

  found = match_lines(passage, lines_of([4s, expected, 3s, 2s]))
  (_, cheapest) = align.best_of(passage, [found.expected], found.boundary)
  if cheapest.takes[0].span.end == 2 {
    // The word was taken for the end of the line before, so it wasn't discarded.
    expect found.reading == cheapest
    return false
  }

  expect found.outline() == [(0, 0, 1), (1, 1, 2), (2, 3, 4), (3, 4, 5)]
  true
}

test "however quick a short line is, a full gap saves it from the bad take after it" (
  expected_ms: ShortMs,
  said_ms: ShortMs,
  gap_ms: FullGapMs,
) {
  _ = expect_word_not_discarded(1ms * expected_ms, 1ms * said_ms, 1ms * gap_ms)
}

test "a very quick word before a long gap can be taken for the end of the line before" {
  expect not expect_word_not_discarded(1s, 60ms, 3s)
}

table Utterance | said: Duration | expected: Duration {
  snap          | 60ms           | 1s
  word          | 150ms          | 800ms
  sentence      | 1.5s           | 1.5s
  speech        | 6s             | 6s
}

type Utterances = List<(Bool, Utterance, Bool)> where it.size <= 16
type Script = List<Utterance> where it.size <= 10

test "no short line goes without while speech in its place is discarded from across a gap" (
  said: Utterances,
  wanted: Script,
) {
  passage = spoken.passage(
    said.map(((is_gap, what, is_marked)) => (if is_gap { 2s } else { 300ms }, what.said, is_marked))
  )

  found = match_lines(passage, lines_of(wanted.map(what => what.expected)))
  Reading { takes, discards, extras, .. } = found.reading
  for line, what in wanted {
    if what.expected > 1s or takes.any(kept => kept.line == line) { continue }
    from = takes.last_where(kept => kept.line < line)?.span.end else 0
    to = takes.first_where(kept => kept.line > line)?.span.first else passage.size()
    for at in from + 1..to {
      is_in_discard = discards.any(span => span.first < at < span.end)
      expect not is_in_discard or passage.pause_before(at) < found.boundary
    }
  }

  // No other line pays for that, and a take that may have been marked is a close call.
  (_, cheapest) = align.best_of(passage, [found.expected], found.boundary)
  close_calls = found.close_calls(passage)
  expect cheapest.takes.all(kept => takes.has(kept))
  for kept in takes.filter(kept => not cheapest.takes.has(kept)) {
    expect wanted[kept.line].expected <= 1s and close_calls.has(kept.line)
    expect passage.pause_before(kept.span.end) >= found.boundary
  }

  spans = takes.map(kept => kept.span) + discards + extras
  for at in 0..passage.size() {
    expect spans.count(span => span.first <= at < span.end) == 1
    expect passage.ends_bad_take(at) == discards.any(span => span.end == at + 1)
  }
}
