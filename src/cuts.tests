import ./sketch { Event, samples }
import ./spoken { take_of }

// Makes a piece of each sound.
fn pieces_of(sounds: [Sound]) -> List<Piece> {
  List.filled_by(sounds.size, at => spoken.piece(at, sounds[at].start, sounds[at].end))
}

// Makes a clip of each sound, and returns their bounds in milliseconds.
fn bounds(events: [Event], length: Duration) -> List<(Int, Int)> {
  sounds = sketch.sounds(events)
  takes = List.filled_by(sounds.size, at => take_of(at, at, at + 1))
  place(takes, pieces_of(sounds), sounds, samples(length), sketch.rate)
    .map(clip => (clip.start / samples(1ms), clip.end / samples(1ms)))
}

test "a clip keeps a little quiet on each side" {
  expect bounds([:quiet(1s), :speech(1s)], 3s) == [(900, 2200)]
}

test "close neighbors share the quiet between them, and clips stop at the recording's ends" {
  expect bounds([:quiet(30ms), :speech(970ms), :quiet(40ms), :speech(960ms)], 2s)
    == [(0, 1020), (1020, 2000)]
}

test "the requirement rules out takes that are marked, empty, overlapping or out of order" {
  heard = List.filled_by(4, at => spoken.piece(at, at, at + 1, is_marked: at == 2))
  expect are_usable([take_of(0, 0, 2), take_of(2, 3, 4)], heard)
  expect not are_usable([take_of(0, 1, 4)], heard)
  expect not are_usable([take_of(0, 1, 1)], heard)
  expect not are_usable([take_of(0, 3, 5)], heard)
  expect not are_usable([take_of(0, 0, 2), take_of(1, 1, 2)], heard)
  expect not are_usable([take_of(1, 0, 1), take_of(each(0, 1), 1, 2)], heard)
}
