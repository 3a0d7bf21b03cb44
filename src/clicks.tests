import ./sketch { Event }

fn roles_of(events: [Event]) -> List<Role> { classify(sketch.scan(events), sketch.settings) }

test "two loud clicks are a marker, up to 600 ms apart" {
  expect roles_of([:click, :quiet(each(20ms, 570ms)), :click]) == [:marker, :marker]
  expect roles_of([:click, :quiet(571ms), :click]) == [:stray_click, :stray_click]
}

test "a third click, or a rattle between two, is part of the marker" {
  expect roles_of([:click, :quiet(50ms), each(Event.click, Event.tick), :quiet(90ms), :click])
    == [:marker, :marker, :marker]
}

test "two short shouts aren't a marker" {
  expect roles_of([:shout(80ms), :quiet(100ms), :shout(80ms)]) == [:voice, :voice]
}

test "clicks on either side of a word aren't a marker" {
  expect roles_of([:click, :quiet(30ms), :speech(300ms), :quiet(30ms), :click])
    == [:stray_click, :voice, :stray_click]
}

test "a pair that's a little too soft is two stray clicks, but one soft click is a tick" {
  expect roles_of([each(Event.click, Event.soft_click), :quiet(150ms), :soft_click])
    == [:stray_click, :stray_click]
  expect roles_of([:soft_click, :quiet(150ms), :tick]) == [:tick, :tick]
}

// Returns the role of one long sound that has these spikes in it.
fn role_with_spikes(spikes: [Event]) -> Role {
  peaks = sketch.scan(spikes + [:quiet(600ms)]).peaks
  scan = Scan { ..sketch.scan([:shout(600ms)]), spikes: sketch.sounds(spikes), peaks }
  classify(scan, sketch.settings)[0]
}

test "two spikes make a long sound a marker only if they're sharp, and begin it or end the speech" {
  expect role_with_spikes([:click, :quiet(150ms), :click]) == :marker
  expect role_with_spikes([:click, :quiet(150ms), :shout(40ms)]) == :voice_or_click

  late: List<Event> = [:quiet(40ms), :click, :quiet(150ms), :click, :quiet(40ms)]
  syllable: List<Event> = [:shout(100ms)]
  expect role_with_spikes(late) == :marker
  expect role_with_spikes(syllable + late) == :marked_voice
  expect role_with_spikes(late + syllable) == :voice_or_click
}

test "two abrupt vowels at the end of louder speech aren't a marker" {
  loudest = Sound { start: 400, end: 1_600, peak: 16_000, peak_at: 800 }
  spikes = [
    loudest,
    Sound { start: 4_000, end: 4_600, peak: 14_000, peak_at: 4_002 },
    Sound { start: 7_000, end: 7_600, peak: 15_000, peak_at: 7_002 },
  ]
  sounds = [Sound { ..loudest, start: 0, end: 8_000 }]
  peaks = List.filled_by(200, at => {
    spikes.first_where(spike => spike.start <= 40 * at < spike.end)?.peak else 400
  })

  scan = Scan { sounds, swells: sounds, spikes, peaks, sample_count: 8_000 }
  expect classify(scan, sketch.settings) == [:voice_or_click]
}
