// Lets a test give the matcher its pieces directly, with no recording.
import ./align { Span, Take, Timing }
import ./pieces { Piece }

pub type Tenths = Int where 1 <= it <= 50

// Each piece has the pause before it, its length, and whether it's marked.
pub fn pieces(said: [(Duration, Duration, Bool)]) -> List<Timing> {
  var found = List<Timing>(), now = 0.0
  for (pause, length, is_marked) in said {
    start = now + pause.float_seconds()
    now = start + length.float_seconds()
    found.push(Timing { start, end: now, is_marked })
  }

  found
}

// The same, with the times in tenths of a second, which a test can draw.
pub fn in_tenths(said: [(Tenths, Tenths, Bool)]) -> List<Timing> {
  pieces(said.map(((pause, length, is_marked)) => (100ms * pause, 100ms * length, is_marked)))
}

// A piece that's just the sound at this index, and has the samples `start..end`.
pub fn piece(sound: Size, start: Size, end: Size, is_marked: Bool = false) -> Piece {
  Piece { first_sound: sound, end_sound: sound + 1, start, end, is_marked }
}

pub fn take_of(line: Size, first: Size, end: Size) -> Take {
  Take { line, span: Span { first, end } }
}
