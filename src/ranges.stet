// Reads a range of times, such as "2.10 to 4.4", and finds the pieces of speech that it picks.
import unicode
import ./audio { Rate }
import ./passages { Span }
import ./pieces { Piece, are_sorted }

// Times are counted in *ticks*, since floats would misjudge one that's exactly on a limit. Every
// limit falls on an even tick, and an odd tick stands for all the times between its neighbors.
pub const ticks_in_sample = 20

pub fn middle_of(piece: Piece) -> i128 { (piece.start + piece.end) * (ticks_in_sample / 2) }

// A time may be 0.1 seconds inside a piece.
pub fn leeway(rate: Rate) -> Int { rate * (ticks_in_sample / 10) }

// Whether the time is inside the piece, and further than the leeway from both its ends.
fn cuts_into(time: i128, piece: Piece, rate: Rate) -> Bool {
  piece.start * ticks_in_sample + leeway(rate) < time < piece.end * ticks_in_sample - leeway(rate)
}

pub data Range { start: i128, end: i128 }

pub type Problem = backward | picks_nothing | cuts(Piece)

pub fn parse(text: Str, rate: Rate) -> Range? {
  [start, "to", end] = unicode.words(text) else return none
  Range { start: try parse_time(start, rate), end: try parse_time(end, rate) }
}

pub fn parse_time(text: Str, rate: Rate) -> i128? {
  (whole, point_on) = text.cut('.')
  seconds = try whole.bytes.parse_size_clamped()  // No recording lasts as long as the limit.
  decimals = point_on else "0"
  if decimals.is_empty() { return none }

  // This is long multiplication, so any number of decimals is exact.
  even_ticks_in_second = rate * (ticks_in_sample / 2)
  var carry = 0, is_between = false
  for _, digit in reverse decimals.bytes {
    product = (try digit.to_digit(10)) * even_ticks_in_second + carry
    if product % 10 != 0 { is_between = true }
    carry = product / 10
  }

  2 * (i128(seconds) * even_ticks_in_second + carry) + Int(is_between)
}

pub fn Range.picks(self, piece: Piece) -> Bool { @start <= middle_of(piece) <= @end }

// Returns the pieces whose middles lie in the range, ends included.
pub fn Range.pick(self, pieces: [Piece], rate: Rate) -> Span {
  proved require are_sorted(pieces)
  claim if succeeds {
    result.first < result.end <= pieces.size and every at, piece in pieces {
      (result.first <= at < result.end) == (@start <= middle_of(piece) <= @end)
    }
  }

  claim succeeds
    == (@start < @end
      and (any piece in pieces { @start <= middle_of(piece) <= @end })
      and every piece in pieces {
        not cuts_into(@start, piece, rate) and not cuts_into(@end, piece, rate)
      })

  if @start >= @end { fail Problem.backward }
  for time in [@start, @end] {
    next = pieces.partition_point(piece => piece.end * ticks_in_sample <= time)
    if pieces.get(next) is some(piece) and cuts_into(time, piece, rate) { fail Problem.cuts(piece) }
  }

  first = pieces.partition_point(piece => middle_of(piece) < @start)
  end = pieces.partition_point(piece => middle_of(piece) <= @end)
  if first >= end { fail Problem.picks_nothing }
  Span { first, end }
}

// It has the middle of the samples `start..end`.
pub spec fn Range.has_middle_of(self, start: Int, end: Int) -> Bool {
  2 * @start <= (start + end) * ticks_in_sample <= 2 * @end
}
