import ./sketch { Event, double_click }

// Returns each piece's first sound, its end and whether it's marked.
fn pieces_of(events: [Event], min_gap: Duration = 250ms) -> List<(Int, Int, Bool)> {
  scan = sketch.scan(events)
  roles = clicks.classify(scan, sketch.settings)
  group(scan.sounds, roles, Settings { ..sketch.settings, min_gap })
    .map(piece => (Int(piece.first_sound), Int(piece.end_sound), piece.is_marked))
}

// Puts a second of speech on each side of `middle`.
fn between_speech(pause: Duration, middle: [Event]) -> List<Event> {
  var events: List<Event> = [:speech(1s), :quiet(pause)]
  events.extend(middle)
  events + [:quiet(pause), :speech(1s)]
}

test "only a pause of at least the minimum gap ends a piece" {
  gap = each(100ms, 250ms, 2s)
  expect pieces_of([:speech(1s), :quiet(gap - 1ms), :speech(1s)], gap) == [(0, 2, false)]
  expect pieces_of([:speech(1s), :quiet(gap), :speech(1s)], gap) == [(0, 1, false), (1, 2, false)]
}

test "a tick that's close to speech is part of it" {
  expect pieces_of([:speech(1s), :quiet(90ms), :tick]) == [(0, 2, false)]
}

test "a noise that stands alone is in no piece" {
  noise = each(Event.tick, Event.click, Event.breath(400ms), Event.speech(30ms))
  expect pieces_of(between_speech(500ms, [noise])) == [(0, 1, false), (2, 3, false)]
}

test "a double click marks the piece before it, and ends it however short the pauses are" {
  expect pieces_of(between_speech(each(20ms, 10s), double_click), 2s)
    == [(0, 1, true), (3, 4, false)]
}

test "a breath doesn't shield a piece from a double click" {
  sigh: List<Event> = [:breath(400ms), :quiet(1s)]
  expect pieces_of(between_speech(1s, sigh + double_click)) == [(0, 1, true), (4, 5, false)]
}

test "a double click before any speech marks nothing" {
  expect pieces_of(double_click + [:quiet(1s), :speech(1s)]) == [(2, 3, false)]
}

test "the minimum gap can be as long as the user likes" {
  expect pieces_of(between_speech(1h, []), Duration.from_ms(Int.max_value())) == [(0, 2, false)]
}
