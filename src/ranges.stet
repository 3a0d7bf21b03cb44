// Reads a range of times, such as "2.10 to 4.4", and finds the pieces of speech that it picks.
import unicode
import ./align { Span, Timing }
import ./audio { Rate, seconds_in, time_range }

// Times are counted in *ticks*, since floats would misjudge one that's exactly on a limit. Every
// limit falls on an even tick, and an odd tick stands for all the times between its neighbors.
const ticks_in_sample = 20

// A phrase's samples, `start..end`.
pub data Piece { start: Size, end: Size, is_marked: Bool }

pub fn Piece.times(self, rate: Rate) -> Text {
  time_range(seconds_in(@start, rate), seconds_in(@end, rate))
}

pub fn Piece.timing(self, rate: Rate) -> Timing {
  Timing { start: seconds_in(@start, rate), end: seconds_in(@end, rate), is_marked: @is_marked }
}

fn Piece.middle(self) -> i128 { (@start + @end) * (ticks_in_sample / 2) }

// A time may be 0.1 seconds inside a piece.
fn leeway(rate: Rate) -> Int { rate * (ticks_in_sample / 10) }

// Whether the time is inside, and further than the leeway from both ends.
fn Piece.is_cut_by(self, time: i128, rate: Rate) -> Bool {
  @start * ticks_in_sample + leeway(rate) < time < @end * ticks_in_sample - leeway(rate)
}

pub spec fn are_sorted(pieces: [Piece]) -> Bool {
  every j, piece in pieces {
    piece.start < piece.end and every i in 0..j { pieces[i].end <= piece.start }
  }
}

pub data Range { start: i128, end: i128 }

pub type Problem = backward | picks_nothing | cuts(Piece)

pub fn parse(text: Str, rate: Rate) -> Range? {
  [start, "to", end] = unicode.words(text) else return none
  Range { start: try parse_time(start, rate), end: try parse_time(end, rate) }
}

pub fn parse_time(text: Str, rate: Rate) -> i128? {
  (whole, point_on) = text.cut('.')
  seconds = try whole.bytes.parse_size_clamped()  // No recording lasts as long as the limit.
  decimals = point_on else "0"
  if decimals.is_empty() { return none }

  // This is long multiplication, so any number of decimals is exact.
  even_ticks_in_second = rate * (ticks_in_sample / 2)
  var carry = 0, is_between = false
  for _, digit in reverse decimals.bytes {
    product = (try digit.to_digit(10)) * even_ticks_in_second + carry
    if product % 10 != 0 { is_between = true }
    carry = product / 10
  }

  2 * (i128(seconds) * even_ticks_in_second + carry) + Int(is_between)
}

pub fn Range.picks(self, piece: Piece) -> Bool { @start <= piece.middle() <= @end }

// Returns the pieces whose middles lie in the range, ends included.
pub fn Range.pick(self, pieces: [Piece], rate: Rate) -> Span {
  proved require are_sorted(pieces)
  claim if succeeds {
    result.first < result.end <= pieces.size and every at, piece in pieces {
      (result.first <= at < result.end) == (@start <= piece.middle() <= @end)
    }
  }

  claim succeeds
    == (@start < @end
      and (any piece in pieces { @start <= piece.middle() <= @end })
      and every piece in pieces {
        not piece.is_cut_by(@start, rate) and not piece.is_cut_by(@end, rate)
      })

  if @start >= @end { fail Problem.backward }
  for time in [@start, @end] {
    next = pieces.partition_point(piece => piece.end * ticks_in_sample <= time)
    if pieces.get(next) is some(piece) and piece.is_cut_by(time, rate) { fail Problem.cuts(piece) }
  }

  first = pieces.partition_point(piece => piece.middle() < @start)
  end = pieces.partition_point(piece => piece.middle() <= @end)
  if first >= end { fail Problem.picks_nothing }
  Span { first, end }
}

// No recording lasts until its end.
pub const everything = Range { start: 0, end: i128(Int.max_value()) * ticks_in_sample }

pub fn Range.starts_before(self, sample: Size) -> Bool { @start < sample * ticks_in_sample }

// These two are about the samples `start..end`.
pub spec fn Range.has_middle_of(self, start: Int, end: Int) -> Bool {
  2 * @start <= (start + end) * ticks_in_sample <= 2 * @end
}

// They reach over 0.1 seconds beyond the range.
pub spec fn Range.misses_much_of(self, start: Int, end: Int, rate: Rate) -> Bool {
  overhang = max(@start - start * ticks_in_sample, end * ticks_in_sample - @end)
  10 * overhang > rate * ticks_in_sample
}

// The range has the piece's middle, and all of it but the leeway at each end.
pub fn Range.holds(self, piece: Piece, rate: Rate) -> Bool {
  claim result
    == (@has_middle_of(piece.start, piece.end)
      and not @misses_much_of(piece.start, piece.end, rate))

  not @starts_too_late(piece, rate) and not @ends_too_soon(piece, rate)
}

fn Range.starts_too_late(self, piece: Piece, rate: Rate) -> Bool {
  piece.middle() < @start or piece.start * ticks_in_sample + leeway(rate) < @start
}

fn Range.ends_too_soon(self, piece: Piece, rate: Rate) -> Bool {
  @end < piece.middle() or @end < piece.end * ticks_in_sample - leeway(rate)
}

// Returns the pieces that the range holds. Unlike `pick`, it just leaves out one that it cuts.
pub fn Range.held(self, pieces: [Piece], rate: Rate) -> Span {
  proved require are_sorted(pieces)
  claim result.first <= result.end <= pieces.size
  claim every at, piece in pieces { (result.first <= at < result.end) == @holds(piece, rate) }
  claim if self == everything { result.first == 0 and result.end == pieces.size }

  first = pieces.partition_point(piece => @starts_too_late(piece, rate))
  count = pieces[first..].partition_point(piece => @holds(piece, rate))
  Span { first, end: first + count }
}

pub fn Range.left_out(self, pieces: [Piece], rate: Rate) -> List<Piece> {
  claim every piece in pieces { @holds(piece, rate) or result.has(piece) }

  pieces.filter(piece => not @holds(piece, rate))
}

// The piece sticks out too far to be held, though the range has its middle or lies within it.
pub fn Range.nearly_holds(self, piece: Piece, rate: Rate) -> Bool {
  is_within = piece.start * ticks_in_sample <= @start and @end <= piece.end * ticks_in_sample
  (@picks(piece) or is_within) and not @holds(piece, rate)
}
