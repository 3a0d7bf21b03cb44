import ./script { Line }

// Each phrase has the pause before it, its length, and whether it's marked.
fn phrases_of(said: [(F64, F64, Bool)]) -> List<Timing> {
  var phrases = List<Timing>(), now = 0.0
  for (pause, length, is_marked) in said {
    phrases.push(Timing { start: now + pause, end: now + pause + length, is_marked })
    now += pause + length
  }

  phrases
}

fn spaced(lengths: [F64]) -> List<Timing> {
  phrases_of(lengths.map(length => (1.5, length, false)))
}

fn take_of(line: Size, first: Size, end: Size) -> Take { Take { line, span: Span { first, end } } }

fn corrected(applied: [Fix], phrases: [Timing], expected: List<F64>) -> Reading {
  var found = Match { reading: Reading { cost: 0.0 }, expected, boundary: 0.8 }
  _ = apply(applied, edit found, phrases, expected.size)
  found.reading
}

test "one fix puts a shifted run right" {
  (phrases, expected) = (spaced([1.0, 1.0, 1.0, 1.0]), List.filled(5, 1.0))
  expect corrected([], phrases, expected).takes.map(kept => kept.line) == [0, 1, 2, 3]

  fix = each(Fix.no_clip(1), Fix.pin(take_of(2, 1, 2)))
  expect corrected([fix], phrases, expected).takes.map(kept => kept.line) == [0, 2, 3, 4]
}

test "a pin takes its pieces whatever their length" {
  expect corrected([:pin(take_of(0, 0, 2))], spaced([9.0, 9.0, 0.5]), [0.5]).takes
    == [take_of(0, 0, 2)]
}

test "the line just before a pin keeps a take that plainly fits it best" {
  reading = corrected([:pin(take_of(3, 2, 3))], spaced([1.0, 4.0, 1.0]), [1.0, 2.0, 4.0, 1.0])
  expect reading.takes.map(kept => kept.line) == [0, 2, 3]
}

test "a bad take runs across a drop of any length, and a clip doesn't" {
  (is_marked, length) = (each(true, false), each(0.2, 20.0))
  phrases = phrases_of([(1.0, 2.0, false), (0.3, length, false), (0.3, 0.5, is_marked)])
  reading = corrected([:drop(Span { first: 1, end: 2 })], phrases, [each(2.0, 3.3)])
  expect reading.takes == if is_marked { [] } else { [take_of(0, 0, 1)] }
  expect reading.discards == if is_marked { [Span { first: 0, end: 3 }] } else { [] }
}

test "a marked piece that's dropped still ends its bad take" {
  phrases = phrases_of([(1.0, 2.0, false), (0.3, 0.5, true)])
  reading = corrected([:drop(Span { first: 1, end: 2 })], phrases, [2.0])
  expect reading.takes.is_empty() and reading.discards == [Span { first: 0, end: 2 }]
}

type Tenths = Int where 1 <= it <= 30
type Said = List<(Tenths, Tenths, Bool)> where it.size <= 20
type Lengths = List<Tenths> where it.size <= 12

test "with no fixes, the match and its close calls don't change" (said: Said, lengths: Lengths) {
  phrases = phrases_of(said.map(each => (F64(each.0) / 10.0, F64(each.1) / 10.0, each.2)))
  lines = lengths.map(n => Line { number: 1, name: "", words: "", length: :estimated(100ms * n) })
  unfixed = matching.match_lines(phrases, lines)
  var found = copy unfixed
  correction = apply([], edit found, phrases, lines.size)
  expect found.reading == unfixed.reading
  expect correction.close_calls == unfixed.close_calls(phrases)
}
