// Lets a test give the matcher its pieces directly, with no recording.
import ./align { Take }
import ./passages { Passage, Span }
import ./pieces { Piece }

// This is the highest, so that times are as exact as they can be.
const rate = 768_000

pub type Tenths = Int where 1 <= it <= 50

// Each piece has the pause before it, its length, and whether it's marked.
pub fn passage(said: [(Duration, Duration, Bool)] = []) -> Passage {
  var made = Passage([], rate)
  for (pause, length, is_marked) in said {
    add(edit made, pause.float_seconds(), length.float_seconds(), is_marked)
  }

  made
}

// The same, with the times in tenths of a second, which a test can draw.
pub fn in_tenths(said: [(Tenths, Tenths, Bool)]) -> Passage {
  passage(said.map(((pause, length, is_marked)) => (100ms * pause, 100ms * length, is_marked)))
}

// Adds a piece after a pause. Both times are in seconds.
pub fn add(edit made: Passage, pause: F64, length: F64, is_marked: Bool = false) {
  start = (made.pieces.last()?.end else 0) + samples(pause)
  made = Passage {
    ..made,
    pieces: made.pieces + [piece(made.size(), start, start + samples(length), is_marked)],
    pauses_at_drops: made.pauses_at_drops + [none],
  }
}

fn samples(seconds: F64) -> Int {
  (seconds * F64(rate)).round().to_int() else panic("a time is finite")
}

// A piece that's just the sound at this index, and has the samples `start..end`.
pub fn piece(sound: Size, start: Size, end: Size, is_marked: Bool = false) -> Piece {
  Piece { first_sound: sound, end_sound: sound + 1, start, end, is_marked }
}

// At 8 kHz, these are from 0.3 to 0.46 seconds, 2.1 to 4.1 and 5.4 to 7.8.
pub const three_pieces = [
  piece(0, 2_400, 3_680),
  piece(1, 16_800, 32_800),
  piece(2, 43_200, 62_400),
]

pub fn take_of(line: Size, first: Size, end: Size) -> Take {
  Take { line, span: Span { first, end } }
}
