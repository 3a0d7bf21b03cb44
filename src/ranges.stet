// Reads a range of times, such as "2.10 to 4.4", and finds the pieces of speech that it picks.
import unicode
import ./align
import ./audio { Rate }
import ./passages { Span }
import ./pieces { Piece, are_sorted }

// Times are counted in *ticks*, since floats would misjudge one that's exactly on a limit. Every
// limit falls on an even tick, and an odd tick stands for all the times between its neighbors.
const ticks_in_sample = 20

fn middle_of(piece: Piece) -> i128 { (piece.start + piece.end) * (ticks_in_sample / 2) }

// A time may be 0.1 seconds inside a piece.
fn leeway(rate: Rate) -> Int { rate * (ticks_in_sample / 10) }

// Whether the time is inside the piece, and further than the leeway from both its ends.
fn cuts_into(time: i128, piece: Piece, rate: Rate) -> Bool {
  piece.start * ticks_in_sample + leeway(rate) < time < piece.end * ticks_in_sample - leeway(rate)
}

pub data Range { start: i128, end: i128 }

pub type Problem = backward | picks_nothing | cuts(Piece)

pub fn parse(text: Str, rate: Rate) -> Range? {
  [start, "to", end] = unicode.words(text) else return none
  Range { start: try parse_time(start, rate), end: try parse_time(end, rate) }
}

pub fn parse_time(text: Str, rate: Rate) -> i128? {
  (whole, point_on) = text.cut('.')
  seconds = try whole.bytes.parse_size_clamped()  // No recording lasts as long as the limit.
  decimals = point_on else "0"
  if decimals.is_empty() { return none }

  // This is long multiplication, so any number of decimals is exact.
  even_ticks_in_second = rate * (ticks_in_sample / 2)
  var carry = 0, is_between = false
  for _, digit in reverse decimals.bytes {
    product = (try digit.to_digit(10)) * even_ticks_in_second + carry
    if product % 10 != 0 { is_between = true }
    carry = product / 10
  }

  2 * (i128(seconds) * even_ticks_in_second + carry) + Int(is_between)
}

pub fn Range.picks(self, piece: Piece) -> Bool { @start <= middle_of(piece) <= @end }

// Returns the pieces whose middles lie in the range, ends included.
pub fn Range.pick(self, pieces: [Piece], rate: Rate) -> Span {
  proved require are_sorted(pieces)
  claim if succeeds {
    result.first < result.end <= pieces.size and every at, piece in pieces {
      (result.first <= at < result.end) == (@start <= middle_of(piece) <= @end)
    }
  }

  claim succeeds
    == (@start < @end
      and (any piece in pieces { @start <= middle_of(piece) <= @end })
      and every piece in pieces {
        not cuts_into(@start, piece, rate) and not cuts_into(@end, piece, rate)
      })

  if @start >= @end { fail Problem.backward }
  for time in [@start, @end] {
    next = pieces.partition_point(piece => piece.end * ticks_in_sample <= time)
    if pieces.get(next) is some(piece) and cuts_into(time, piece, rate) { fail Problem.cuts(piece) }
  }

  first = pieces.partition_point(piece => middle_of(piece) < @start)
  end = pieces.partition_point(piece => middle_of(piece) <= @end)
  if first >= end { fail Problem.picks_nothing }
  Span { first, end }
}

// No recording lasts until its end.
pub const everything = Range { start: 0, end: i128(Int.max_value()) * ticks_in_sample }

pub fn Range.starts_before(self, sample: Size) -> Bool { @start < sample * ticks_in_sample }

// These two are about the samples `start..end`.
pub spec fn Range.has_middle_of(self, start: Int, end: Int) -> Bool {
  2 * @start <= (start + end) * ticks_in_sample <= 2 * @end
}

// They reach over 0.1 seconds beyond the range.
pub spec fn Range.misses_much_of(self, start: Int, end: Int, rate: Rate) -> Bool {
  overhang = max(@start - start * ticks_in_sample, end * ticks_in_sample - @end)
  10 * overhang > rate * ticks_in_sample
}

// The range has the piece's middle, and all of it but the leeway at each end.
pub fn Range.holds(self, piece: Piece, rate: Rate) -> Bool {
  claim result
    == (@has_middle_of(piece.start, piece.end)
      and not @misses_much_of(piece.start, piece.end, rate))

  not @starts_too_late(piece, rate) and not @ends_too_soon(piece, rate)
}

fn Range.starts_too_late(self, piece: Piece, rate: Rate) -> Bool {
  middle_of(piece) < @start or piece.start * ticks_in_sample + leeway(rate) < @start
}

fn Range.ends_too_soon(self, piece: Piece, rate: Rate) -> Bool {
  @end < middle_of(piece) or @end < piece.end * ticks_in_sample - leeway(rate)
}

// Returns the pieces that the range holds. Unlike `pick`, it just leaves out one that it cuts.
pub fn Range.held(self, pieces: [Piece], rate: Rate) -> Span {
  proved require are_sorted(pieces)
  claim result.first <= result.end <= pieces.size
  claim every at, piece in pieces { (result.first <= at < result.end) == @holds(piece, rate) }
  claim if self == everything { result.first == 0 and result.end == pieces.size }

  first = pieces.partition_point(piece => @starts_too_late(piece, rate))
  count = pieces[first..].partition_point(piece => @holds(piece, rate))
  Span { first, end: first + count }
}

pub fn Range.left_out(self, pieces: [Piece], rate: Rate) -> List<Piece> {
  claim every piece in pieces { @holds(piece, rate) or result.has(piece) }

  pieces.filter(piece => not @holds(piece, rate))
}

// The piece sticks out too far to be held, though the range has its middle or lies within it.
pub fn Range.nearly_holds(self, piece: Piece, rate: Rate) -> Bool {
  is_within = piece.start * ticks_in_sample <= @start and @end <= piece.end * ticks_in_sample
  (@picks(piece) or is_within) and not @holds(piece, rate)
}
