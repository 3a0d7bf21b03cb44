// The *part* of the recording is where the script was read, as --from and --to give it. This module
// reads those, finds the part's pieces, and judges what the speech outside it means for them.
import ./audio { Rate, samples_in }
import ./matching { Match }
import ./passages { Passage, Span }
import ./pieces { Piece, are_sorted }
import ./ranges { Range, leeway, middle_of, ticks_in_sample }
import ./script { Line }

// No recording lasts until its end.
pub const everything = Range { start: 0, end: i128(Int.max_value()) * ticks_in_sample }

// Speech that's closer than this to a take may be part of it.
const max_pause_in_take = 1s

pub table Problem | message: Str {
  bad_from        | "--from has to be a time in seconds, such as 95 or 95.25"
  bad_to          | "--to has to be a time in seconds, such as 95 or 95.25"
  backward        | "--from has to be before --to"
  past_end        | "--from has to be before the recording's end"
}

pub fn parse(from: Str?, to: Str?, sample_count: Size, rate: Rate) -> Range {
  claim if from is none and to is none { succeeds and result == everything }

  var range = everything
  if from is some(start) {
    range.start = ranges.parse_time(start, rate) else fail Problem.bad_from
  }

  if to is some(end) {
    range.end = ranges.parse_time(end, rate) else fail Problem.bad_to
    if (range.start, decimals(from else "0")) >= (range.end, decimals(end)) {
      fail Problem.backward
    }
  }

  if from is not none and range.start >= sample_count * ticks_in_sample { fail Problem.past_end }
  range
}

// These order two times that are so close as to share a tick.
fn decimals(time: Str) -> Str {
  digits = time.cut('.').1 else ""
  last = digits.bytes.find_last_where(digit => digit != '0') else return ""
  digits[..last + 1]
}

// All of the recording's pieces, divided at the part's edges. Takes, fixes and every other span
// count just those of `passage`.
pub type Part {
  range: Range,
  pub readonly earlier: List<Piece>,
  pub readonly passage: Passage,
  pub readonly later: List<Piece>,
}

pub fn Part.pieces(self) -> [Piece] { @passage.pieces }

pub spec fn Part.all_pieces(self) -> [Piece] { @earlier + @passage.pieces + @later }

// The range has the piece's middle, and all of it but 0.1 seconds at each end.
pub spec fn is_inside(piece: Piece, range: Range, rate: Rate) -> Bool {
  range.has_middle_of(piece.start, piece.end)
    and not sticks_out(piece.start, piece.end, range, rate)
}

// The samples `start..end` reach over 0.1 seconds beyond the range.
pub spec fn sticks_out(start: Int, end: Int, range: Range, rate: Rate) -> Bool {
  overhang = max(range.start - start * ticks_in_sample, end * ticks_in_sample - range.end)
  10 * overhang > rate * ticks_in_sample
}

pub fn Part.new(range: Range, pieces: [Piece], rate: Rate) -> Part {
  proved require are_sorted(pieces)
  claim result.all_pieces() == pieces and result.passage.rate == rate
  claim every at, piece in pieces {
    (0 <= at - result.earlier.size < result.passage.size()) == is_inside(piece, range, rate)
  }

  claim if range == everything { result.passage.pieces == pieces }

  first = pieces.partition_point(piece => starts_too_soon(piece, range, rate))
  end = first + pieces[first..].partition_point(piece => not ends_too_late(piece, range, rate))
  Part {
    range,
    earlier: pieces[..first],
    passage: Passage(pieces[first..end], rate),
    later: pieces[end..],
  }
}

fn starts_too_soon(piece: Piece, range: Range, rate: Rate) -> Bool {
  middle_of(piece) < range.start or piece.start * ticks_in_sample + leeway(rate) < range.start
}

fn ends_too_late(piece: Piece, range: Range, rate: Rate) -> Bool {
  range.end < middle_of(piece) or range.end < piece.end * ticks_in_sample - leeway(rate)
}

// It takes one match to learn the speaker's gaps. If those show that the part stops in the middle
// of a bad take, it's matched again, so that what it has of that take is discarded.
pub fn Part.match_lines(edit self, lines: [Line]) -> Match {
  claim result.is_usable(@passage, lines.size)
  claim @earlier == old @earlier and @later == old @later
  claim @passage.pieces == old @passage.pieces and @passage.rate == old @passage.rate

  found = matching.match_lines(@passage, lines)
  if not @runs_on_to_marker(found.boundary) { return found }

  @passage.stops_in_bad_take = true
  matching.match_lines(@passage, lines)
}

// Whether the part's speech goes on to a double click, with no gap between lines on the way.
fn Part.runs_on_to_marker(self, boundary: F64) -> Bool {
  last = @passage.pieces.last() else return false
  if last.is_marked { return false }

  onward = Passage([last] + @later, @passage.rate)
  for at in 1..onward.size() {
    if onward.pause_before(at) >= boundary { break }
    if onward.pieces[at].is_marked { return true }
  }

  false
}

// Returns the piece that follows this span, even if it's outside the part.
pub fn Part.piece_after(self, span: Span) -> Piece? {
  @passage.pieces.get(span.end) else @later.first()
}

// Whether the part's edge may have divided this take at a pause.
pub fn Part.is_near_outside(self, span: Span) -> Bool {
  (first, last) = (@passage.pieces[span.first], @passage.pieces[span.end - 1])
  pause = samples_in(max_pause_in_take, @passage.rate)
  (@earlier.last() is some(before) and first.start - before.end < pause)
    or (@later.first() is some(after) and after.start - last.end < pause)
}

// Returns the first piece outside the part that a pin of this range would need.
pub fn Part.first_outside(self, pinned: Range) -> Piece? {
  claim (result is none)
    == every piece in @earlier + @later { not pinned.has_middle_of(piece.start, piece.end) }

  @earlier.first_where(piece => pinned.picks(piece))
    else @later.first_where(piece => pinned.picks(piece))
}

// Returns the pieces that the list calls left out. They stick out too far to be in the part, though
// they were likely meant to be.
pub fn Part.left_out(self) -> Passage {
  Passage((@earlier + @later).filter(piece => @seems_to_mean(piece)), @passage.rate)
}

// The part has the piece's middle, or lies within it.
fn Part.seems_to_mean(self, piece: Piece) -> Bool {
  @range.picks(piece)
    or (piece.start * ticks_in_sample <= @range.start and @range.end <= piece.end * ticks_in_sample)
}
