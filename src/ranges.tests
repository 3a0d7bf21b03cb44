import ./spoken
import ./trial

fn picked(text: Str, pieces: [Piece] = spoken.three_pieces) -> (Int, Int) {
  span = trial.range(text).pick(pieces, 8_000)
  (span.first, span.end)
}

test "decimals are optional, and a time may have any number of digits" {
  expect picked("5 to 8") == (2, 3)
  expect picked(" 002.1\tto  4.1000000000000000000000001 ") == (1, 2)
  expect picked("0 to {"9".repeat(50)}") == (0, 3)
}

test "anything else isn't a range" {
  expect parse(each("", "1", "1 to", "1 2", "1 - 2", "1 to 2 to 3", "1 to 2 # Why"), 8_000) is none
  for time in ["-1", "+1", "1.", ".5", "1.2.3", "1e3", "1,5", "1s", "0:01", "inf", "nan", "1_0"] {
    expect parse("{time} to 9", 8_000) is none and parse("0 to {time}", 8_000) is none
  }
}

test "a range picks a piece whose middle is exactly at either of its ends" {
  expect picked("0.38 to 1") == (0, 1) and picked("0 to 0.38") == (0, 1)
  expect picked("0.3800000000000000000001 to 1") fails :picks_nothing
  expect picked("0 to 0.3799999999999999999999") fails :picks_nothing
}

test "a time may be exactly 0.1 seconds inside a piece, and no more" {
  expect picked("2.2 to 4") == (1, 2) and picked("4 to 7.7") == (2, 3)
  expect picked(
    each("2.2000000000000000001 to 5", "0 to 3.9999999999999999999", "2 to 2.5")
  ) fails :cuts(Piece { start: 16_800, .. })
}

expect picked("0.38 to 0.380") fails :backward
expect picked("8 to 5") fails :backward
expect picked("8 to 9") fails :picks_nothing
expect picked("0 to 9", []) fails :picks_nothing

type Micros = Int where 0 <= it < 100_000_000

test "at any rate, a time is on or between the right even ticks" (micros: Micros, rate: Rate) {
  exact = micros * rate * 10
  expect parse_time("{micros / 1_000_000}.{(micros % 1_000_000).zero_pad(6)}", rate)
    == i128(exact / 1_000_000 + exact.ceil_div(1_000_000))
}

type Start = Int where 0 <= it < 1 << 40

test "a piece's own times pick just it, even among the shortest and closest pieces" (
  from: Start,
  rate: Rate,
) {
  (length, pause) = (audio.samples_in(60ms, rate), audio.samples_in(20ms, rate))
  pieces = List.filled_by(3, at => {
    start = from + at * (length + pause)
    spoken.piece(at, start, start + length)
  })

  range = parse(pieces[1].times(rate), rate) else panic("expected a range")
  expect range.pick(pieces, rate) == Span { first: 1, end: 2 }
}
