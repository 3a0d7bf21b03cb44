// What the matcher is told about the speech. A *passage* is some of the recording's pieces, in
// order. It gives their times in seconds from the recording's start.
import ./audio { Rate, seconds_in }
import ./pieces { Piece }

// A passage's pieces `first..end`.
pub data Span { first: Size, end: Size }

pub fn Span.overlaps(self, other: Span) -> Bool { @first < other.end and other.first < @end }

pub data Passage {
  pieces: List<Piece>,
  rate: Rate,

  // For each piece that comes just after dropped speech, the longest pause in or beside that.
  pauses_at_drops: List<F64?>,

  // The last piece is judged to be in a bad take, whose marked piece comes after the passage.
  stops_in_bad_take: Bool = false,
} where pauses_at_drops.size == pieces.size

pub fn Passage.new(pieces: [Piece], rate: Rate) -> Passage {
  Passage { pieces, rate, pauses_at_drops: List.filled(pieces.size, none) }
}

pub fn Passage.size(self) -> Size { @pieces.size }

pub fn Passage.start_of(self, at: Int) -> F64 { seconds_in(@pieces[at].start, @rate) }
pub fn Passage.end_of(self, at: Int) -> F64 { seconds_in(@pieces[at].end, @rate) }

pub fn Passage.length_of(self, span: Span) -> F64 { @end_of(span.end - 1) - @start_of(span.first) }

pub fn Passage.pause_before(self, at: Int) -> F64 {
  @pauses_at_drops[at] else (@start_of(at) - @end_of(at - 1))
}

// A discard may run across dropped speech, but a take can't.
pub fn Passage.follows_drop(self, at: Int) -> Bool { @pauses_at_drops[at] is not none }

// The matcher has to discard this piece, and judges how many before it go too.
pub fn Passage.ends_bad_take(self, at: Int) -> Bool {
  @pieces[at].is_marked or (@stops_in_bad_take and at == @pieces.size - 1)
}
