// These tests draw rooms and ways of clicking, and look at what the user would get.
import ./doubts
import ./room { Room }
import ./sketch { Event }

type WaitMs = Int where 0 <= it <= 800
type RustleMs = Int where 0 <= it <= 60
type SpacingMs = Int where 170 <= it <= 500  // Even the loudest echo dips between these clicks.
type ClickCount = Int where 2 <= it <= 4

const two_lines = "a (1s): Ay\nb (2s): Bee"
const good: List<Event> = [:quiet(500ms), :speech(1s), :quiet(1.5s)]
const good_then_bad: List<Event> = good + [:speech(2s)]

test "in any room, and however soon it comes, a double click discards just the take before it" (
  place: Room,
  wait: WaitMs,
  rustle: RustleMs,
  spacing: SpacingMs,
  count: ClickCount,
) {
  click: List<Event> = [:breath(1ms * rustle), :click, :quiet(1ms * spacing)]
  events = good_then_bad + [:quiet(1ms * wait)] + click.repeat(count) + [:quiet(1s)]
  lines = script.parse(two_lines)
  found = split(lines, place.scan(events), sketch.settings)
  expect found.clips.map(clip => (clip.line, clip.start)) == [(0, sketch.samples(400ms))]
  expect found.matched.reading.discards.size == 1 and found.matched.reading.extras.is_empty()
}

type StumbleMs = Int where 300 <= it <= 2_000

test "in any room and any voice, a double click after a stumble spares the good line" (
  place: Room,
  ms: StumbleMs,
  wait: WaitMs,
  spacing: SpacingMs,
  count: ClickCount,
) {
  click: List<Event> = [:click, :quiet(1ms * spacing)]
  lines = script.parse(two_lines)
  for stumble in [Event.murmur(1ms * ms), Event.speech(1ms * ms)] {
    events = good + [stumble, :quiet(1ms * wait)] + click.repeat(count) + [:quiet(1s)]
    found = split(lines, place.scan(events), sketch.settings)
    expect found.clips is [clip] and clip.line == 0 and clip.end < sketch.scan(good).sample_count
  }
}

type LeadInMs = Int where 0 <= it <= 700

test "a take is doubted if soft speech then runs into a double click, and discarded if a rustle does" (
  place: Room,
  has_smack: Bool,
  faint_ms: LeadInMs,
  voiced_ms: LeadInMs,
) {
  smack: List<Event> = if has_smack { [:tick, :quiet(150ms)] } else { [] }
  lead_in: List<Event> = [:murmur(1ms * voiced_ms), :breath(1ms * faint_ms)]
  events = good + smack + lead_in + [:click, :quiet(170ms), :click, :quiet(1s)]
  lines = script.parse(two_lines)
  found = doubts.find(split(lines, place.scan(events), sketch.settings))
  if voiced_ms > 0 and voiced_ms + faint_ms >= 300 {
    expect found is [kept] and kept.has(:possible_marker)
  } else {
    expect found.is_empty()
  }
}

type Attempt = one_click | soft_pair | uneven_pair | blurred_pair

table clicks_of(attempt: Attempt) -> List<Event> {
  :one_click    => [:click]
  :soft_pair    => [:quiet(1s), :soft_click, :quiet(170ms), :soft_click]
  :uneven_pair  => [:soft_click, :quiet(170ms), :click]
  :blurred_pair => [:click, :quiet(20ms), :click]
}

test "in any room, a take that's followed by loud clicks is discarded or doubted" (
  place: Room,
  wait: WaitMs,
  attempt: Attempt,
) {
  events = good_then_bad + [:quiet(1ms * wait)] + clicks_of(attempt) + [:quiet(1s)]
  lines = script.parse(two_lines)
  found = doubts.find(split(lines, place.scan(events), sketch.settings))
  expect found.size == 1 or found[1].has(:possible_marker)
}

type SyllableMs = Int where 80 <= it <= 400
type Syllables = List<(SyllableMs, Bool, RustleMs)> where 1 <= it.size <= 8

test "in any room, speech alone is never taken for a click" (place: Room, said: Syllables) {
  var events = List<Event>()
  for (ms, is_loud, dip) in said {
    events += [if is_loud { :shout(1ms * ms) } else { :speech(1ms * ms) }, :quiet(1ms * dip)]
  }

  lines = script.parse(two_lines)
  expect split(lines, place.scan(events), sketch.settings).roles.all(role => role is :voice)
}

type GapMs = Int where 20 <= it <= 300
type Consonants = List<(Bool, GapMs, SyllableMs)> where it.size <= 8

test "however soft clicks fall among syllables, each syllable is still heard" (said: Consonants) {
  var events = List<Event>(), starts = List<F64>()
  for (has_consonant, gap, ms) in said {
    if has_consonant { events.push(:soft_click) }
    events.push(:quiet(1ms * gap))
    starts.push(seconds_in(sketch.scan(events).sample_count, sketch.rate))
    events += [:speech(1ms * ms), :quiet(1ms * gap), :soft_click, :quiet(1ms * gap)]
  }

  lines = script.parse(two_lines)
  heard = split(lines, sketch.scan(events), sketch.settings).timings
  expect starts.all(start => heard.any(phrase => phrase.start <= start < phrase.end))
}

test "in any room, and however soon it starts, a retake's clip is whole or doubted" (
  place: Room,
  wait: WaitMs,
  first_word: SyllableMs,
  gap: GapMs,
) {
  lead = good_then_bad + [:quiet(1s)] + sketch.double_click + [:quiet(1ms * wait)]
  events = lead + [:speech(1ms * first_word), :quiet(1ms * gap), :speech(1.8s), :quiet(1s)]
  lines = script.parse(two_lines)
  found = split(lines, place.scan(events), sketch.settings)
  if found.clips is [_, retake] {
    expect retake.start <= sketch.scan(lead).sample_count or not doubts.find(found)[1].is_empty()
  }
}
