// These tests make up sessions in which the right answer is known, and count the matcher's
// mistakes.
import random
import ./align { Span }

data Habits {
  pace: F64 = 1.0,
  gap: F64 = 1.2,
  stumbles: F64 = 0.12,          // the chance that a take is marked
  skipped: (Int, Int) = (0, 0),  // the lines that aren't read
}

data Session {
  habits: Habits,
  rng: random.Rng,
  now: F64 = 0.0,
  lines: List<Line> = [],
  phrases: List<Timing> = [],
  takes: List<Take> = [],
  discards: List<Span> = [],
}

fn record(line_count: Int, habits: Habits, seed: Int) -> Session {
  var session = Session { habits, rng: random.new(seed) }
  for _ in 0..line_count { session.add_line() }
  session
}

fn Session.add_line(edit self) {
  var parts = List<F64>()
  for _ in 0..[1, 1, 2, 3][@rng.below(4)] { parts.push(@around(1.1, 0.5)) }

  var seconds = 0.4 * F64(parts.size - 1)
  for part in parts { seconds += part }

  line = @lines.size
  ms = (@around(seconds, 0.17) * 1000.0).to_int() else panic("a line takes a few seconds")
  @lines.push(Line {
    number: line + 1,
    name: "",
    words: "",
    length: :estimated(Duration.from_ms(ms)),
  })

  if @habits.skipped.0 <= line < @habits.skipped.1 { return }

  while @rng.chance(@habits.stumbles) {
    count = 1 + @rng.below(parts.size)
    bad = @say(parts[..count])
    @discards.push(bad)
    @phrases[bad.end - 1].is_marked = true
    @now += 1.0
  }

  span = @say(parts)
  @takes.push(Take { line, span })
}

fn Session.say(edit self, parts: [F64]) -> Span {
  first = @phrases.size
  for index, part in parts {
    pause = if index == 0 { @around(@habits.gap, 0.25) } else { @around(0.4 * @habits.pace, 0.3) }
    start = @now + pause
    @now = start + part * @habits.pace
    @phrases.push(Timing { start, end: @now, is_marked: false })
  }

  Span { first, end: @phrases.size }
}

fn Session.around(edit self, typical: F64, spread: F64) -> F64 {
  typical * (spread * @rng.normal()).exp()
}

fn Session.wrong_takes(self, found: Match) -> List<Take> {
  found.reading.takes.filter(kept => not @takes.has(kept))
}

const speakers = [
  Habits {},
  Habits { pace: 0.6, gap: 0.7 },
  Habits { pace: 1.8, gap: 3.0 },
  Habits { stumbles: 0.5 },
  Habits { skipped: (40, 100) },  // stops early
  Habits { skipped: (0, 50) },    // starts late
  Habits { skipped: (30, 50) },   // turns two pages
]

test "at least 95 in 100 lines get exactly the right take, and each wrong one is a close call" {
  set_time_limit(120s)
  session = record(100, each(speakers), each(0..3))
  found = match_lines(session.phrases, session.lines)
  right = found.reading.takes.size - session.wrong_takes(found).size
  expect right * 100 >= session.takes.size * 95

  close_calls = found.close_calls(session.phrases)
  expect session.wrong_takes(found).all(kept => close_calls.has(kept.line))
}

test "a length that the script gives isn't scaled by the speaker's pace" {
  var session = record(20, Habits { pace: 1.5 }, 1)
  session.lines[3].length = :given(2s)
  session.lines[4].length = :estimated(2s)
  found = match_lines(session.phrases, session.lines)
  expect found.expected[3] == 2.0
  expect 2.7 < found.expected[4] < 3.3
}

type FewLines = Int where 1 <= it <= 4

test "fewer than five takes with estimated lengths never set the pace" (
  count: FewLines,
  seed: u32,
) {
  var session = record(8, Habits { pace: 1.4 }, seed)
  for Take { line, span } in session.takes[count..] {
    ms = (span.seconds(session.phrases) * 1000.0).to_int() else panic("a line takes a few seconds")
    session.lines[line].length = :given(Duration.from_ms(ms))
  }

  found = match_lines(session.phrases, session.lines)
  expect session.lines[0].length is :estimated(length)
    and found.expected[0] == length.float_seconds()
}
