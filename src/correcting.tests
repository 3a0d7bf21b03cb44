import ./script { Line }
import ./spoken { Tenths, take_of }

fn spaced(lengths: [Duration]) -> Passage {
  spoken.passage(lengths.map(length => (1.5s, length, false)))
}

fn corrected(applied: [Fix], passage: Passage, expected: List<F64>) -> Reading {
  var found = Match { reading: Reading { cost: 0.0 }, expected, boundary: 0.8 }
  _ = apply(applied, edit found, passage, expected.size)
  found.reading
}

test "one fix puts a shifted run right" {
  (passage, expected) = (spaced([1s, 1s, 1s, 1s]), List.filled(5, 1.0))
  expect corrected([], passage, expected).takes.map(kept => kept.line) == [0, 1, 2, 3]

  fix = each(Fix.no_clip(1), Fix.pin(take_of(2, 1, 2)))
  expect corrected([fix], passage, expected).takes.map(kept => kept.line) == [0, 2, 3, 4]
}

test "a pin takes its pieces whatever their length" {
  expect corrected([:pin(take_of(0, 0, 2))], spaced([9s, 9s, 500ms]), [0.5]).takes
    == [take_of(0, 0, 2)]
}

test "the line just before a pin keeps a take that plainly fits it best" {
  reading = corrected([:pin(take_of(3, 2, 3))], spaced([1s, 4s, 1s]), [1.0, 2.0, 4.0, 1.0])
  expect reading.takes.map(kept => kept.line) == [0, 2, 3]
}

test "a bad take runs across a drop of any length, and a clip doesn't" {
  (is_marked, length) = (each(true, false), each(200ms, 20s))
  passage = spoken.passage([(1s, 2s, false), (300ms, length, false), (300ms, 500ms, is_marked)])
  reading = corrected([:drop(Span { first: 1, end: 2 })], passage, [each(2.0, 3.3)])
  expect reading.takes == if is_marked { [] } else { [take_of(0, 0, 1)] }
  expect reading.discards == if is_marked { [Span { first: 0, end: 3 }] } else { [] }
}

test "a marked piece that's dropped still ends its bad take" {
  passage = spoken.passage([(1s, 2s, false), (300ms, 500ms, true)])
  reading = corrected([:drop(Span { first: 1, end: 2 })], passage, [2.0])
  expect reading.takes.is_empty() and reading.discards == [Span { first: 0, end: 2 }]
}

type Said = List<(Tenths, Tenths, Bool)> where it.size <= 20
type Lengths = List<Tenths> where it.size <= 12

test "with no fixes, the match and its close calls don't change" (said: Said, lengths: Lengths) {
  passage = spoken.in_tenths(said)
  lines = lengths.map(n => Line { number: 1, name: "", words: "", length: :estimated(100ms * n) })
  unfixed = matching.match_lines(passage, lines)
  var found = copy unfixed
  correction = apply([], edit found, passage, lines.size)
  expect found.reading == unfixed.reading
  expect correction.close_calls == unfixed.close_calls(passage)
}
