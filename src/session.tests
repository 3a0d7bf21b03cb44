// These tests draw rooms and ways of clicking, and look at what the user would get.
import random
import ./doubts
import ./mix { Layer, voice }
import ./room { Room }
import ./sketch { Event }
import ./takes as takes_file
import ./trial { after_two_takes, good, good_then_bad, one_line, quit_take, two_lines }

// What a double click discards

type WaitMs = Int where 0 <= it <= 800
type RustleMs = Int where 0 <= it <= 60
type SpacingMs = Int where 170 <= it <= 500  // Even the loudest echo dips between these clicks.
type ClickCount = Int where 2 <= it <= 4

test "in any room, and however soon it comes, a double click discards just the take before it" (
  place: Room,
  wait: WaitMs,
  rustle: RustleMs,
  spacing: SpacingMs,
  count: ClickCount,
) {
  click: List<Event> = [:breath(1ms * rustle), :click, :quiet(1ms * spacing)]
  events = good_then_bad + [:quiet(1ms * wait)] + click.repeat(count) + [:quiet(1s)]
  found = trial.split(place.scan(events), two_lines)
  expect found.clips.map(clip => (clip.line, clip.start)) == [(0, sketch.samples(400ms))]
  expect found.matched.reading.discards.size == 1 and found.matched.reading.extras.is_empty()
}

type StumbleMs = Int where 300 <= it <= 2_000

test "in any room and any voice, a double click after a stumble spares the good line" (
  place: Room,
  ms: StumbleMs,
  wait: WaitMs,
  spacing: SpacingMs,
  count: ClickCount,
) {
  click: List<Event> = [:click, :quiet(1ms * spacing)]
  for stumble in [Event.murmur(1ms * ms), Event.speech(1ms * ms)] {
    events = good + [stumble, :quiet(1ms * wait)] + click.repeat(count) + [:quiet(1s)]
    found = trial.split(place.scan(events), two_lines)
    expect found.clips is [clip] and clip.line == 0 and clip.end < sketch.scan(good).sample_count
  }
}

type EchoLevel = Int where 300 <= it <= 4_000
type DelayMs = Int where 0 <= it <= 25  // A later echo is a sound of its own.
type LongEchoMs = Int where 100 <= it <= 2_000
type PopSpacingMs = Int where 100 <= it <= 600

test "a double click discards its take though its echo is slow, rough or late" (
  level: EchoLevel,
  echo_ms: LongEchoMs,
  delay: DelayMs,
  spacing: PopSpacingMs,
  seed: u32,
) {
  starts = [7.2s, 7.2s + 1ms * spacing]
  var levels = mix.levels([quit_take] + starts.map(at => mix.click(at))), rng = random.new(seed)
  for start in starts {
    from = sketch.samples(start + 1ms * delay)
    for at in from..levels.size {
      fading = F64(0.001).pow(F64(at - from) / F64(sketch.samples(1ms * echo_ms)))
      levels[at] = max(levels[at], F64(level) * fading * rng.float() * rng.float())
    }
  }

  expect takes_file.text(trial.split(room.dry.scan_levels(levels), one_line))
    == "# Discarded 5.40 to 6.70\na: none\n"
}

test "two clicks still discard a take if speech is only between them, or only after them" {
  speech = each(voice(7.21s, 7.39s, 4_000), voice(7.41s, 8.5s, 4_000))
  (rows, _) = after_two_takes([quit_take, mix.click(7.2s), mix.click(7.4s), speech])
  expect rows.starts_with("# Discarded 5.40 to 6.70")
}

// Double clicks that go wrong

type Attempt = one_click | soft_pair | uneven_pair | blurred_pair

table clicks_of(attempt: Attempt) -> List<Event> {
  :one_click    => [:click]
  :soft_pair    => [:quiet(1s), :soft_click, :quiet(170ms), :soft_click]
  :uneven_pair  => [:soft_click, :quiet(170ms), :click]
  :blurred_pair => [:click, :quiet(20ms), :click]
}

test "in any room, a take that's followed by loud clicks is discarded or doubted" (
  place: Room,
  wait: WaitMs,
  attempt: Attempt,
) {
  events = good_then_bad + [:quiet(1ms * wait)] + clicks_of(attempt) + [:quiet(1s)]
  found = doubts.find(trial.split(place.scan(events), two_lines))
  expect found.size == 1 or found[1].has(:possible_marker)
}

type SyllableMs = Int where 80 <= it <= 400
type GapMs = Int where 20 <= it <= 300

test "in any room, and however soon it starts, a retake's clip is whole or doubted" (
  place: Room,
  wait: WaitMs,
  first_word: SyllableMs,
  gap: GapMs,
) {
  lead = good_then_bad + [:quiet(1s)] + sketch.double_click + [:quiet(1ms * wait)]
  events = lead + [:speech(1ms * first_word), :quiet(1ms * gap), :speech(1.8s), :quiet(1s)]
  found = trial.split(place.scan(events), two_lines)
  if found.clips is [_, retake] {
    expect retake.start <= sketch.scan(lead).sample_count or not doubts.find(found)[1].is_empty()
  }
}

// Rustles before a double click

type LeadInMs = Int where 0 <= it <= 700

test "a take is doubted if soft speech then runs into a double click, and discarded if a rustle does" (
  place: Room,
  has_smack: Bool,
  faint_ms: LeadInMs,
  voiced_ms: LeadInMs,
) {
  smack: List<Event> = if has_smack { [:tick, :quiet(150ms)] } else { [] }
  lead_in: List<Event> = [:murmur(1ms * voiced_ms), :breath(1ms * faint_ms)]
  events = good + smack + lead_in + [:click, :quiet(170ms), :click, :quiet(1s)]
  found = doubts.find(trial.split(place.scan(events), two_lines))
  if voiced_ms > 0 and voiced_ms + faint_ms >= 300 {
    expect found is [kept] and kept.has(:possible_marker)
  } else {
    expect found.is_empty()
  }
}

test "a take is doubted if a rustle is discarded in its place" {
  layers = [quit_take, voice(7.5s, 7.6s, 1_200)] + mix.double_click(7.63s)
  expect after_two_takes(layers)
    == ("quit: 5.40 to 6.70\n# Discarded 7.52 to 7.58", [[], [], [:possible_marker]])
}

type NoiseMs = Int where 1 <= it < 300
type NoiseLevel = Int where 1 <= it <= 4_115
type FadeMs = Int where 0 <= it <= 50

test "whatever brief, soft noise comes before the double click, a bad take is discarded or doubted" (
  before: WaitMs,
  ms: NoiseMs,
  peak: NoiseLevel,
  fade: FadeMs,
  after: WaitMs,
) {
  from = 7s + 1ms * before
  noise = voice(from, from + 1ms * ms, peak, 1ms * fade)
  (_, found) = after_two_takes([quit_take, noise] + mix.double_click(noise.to + 1ms * after))
  expect found.size == 2 or found[2].has(:possible_marker)
}

test "a marked piece may be a rustle just if it's under 300 ms, and 6 dB below the click level" {
  (length, peak) = (each(299ms, 300ms), each(4_115, 4_126))
  piece: List<Layer> = [mix.hum(7.7s, 7.7s + length, 1_000), mix.hum(7.8s, 7.9s, peak)]
  expect after_two_takes(piece + [quit_take] + mix.double_click(8.2s)).1[2].has(:possible_marker)
    == (length < 300ms and peak == 4_115)
}

test "a rustle counts from outside the part, and for a pinned clip, but only if it's the marked piece" {
  layers: List<Layer> = [quit_take, voice(7.8s, 7.9s, 1_200)]
  marked = layers + mix.double_click(8s)
  expect after_two_takes(marked, part: "0 to 7").1[2] == [:possible_marker]
  expect after_two_takes(marked, fixes: "quit: 5.4 to 6.7").1[2] == [:possible_marker]

  longer = layers + [voice(8.2s, 8.6s)] + mix.double_click(9s)
  expect not after_two_takes(longer, part: each("0 to 8", "0 to 99")).1[2].has(:possible_marker)
}

// Telling speech from clicks

type Syllables = List<(SyllableMs, Bool, RustleMs)> where 1 <= it.size <= 8

test "in any room, speech alone is never taken for a click" (place: Room, said: Syllables) {
  var events = List<Event>()
  for (ms, is_loud, dip) in said {
    events += [if is_loud { :shout(1ms * ms) } else { :speech(1ms * ms) }, :quiet(1ms * dip)]
  }

  expect trial.split(place.scan(events), two_lines).roles.all(role => role is :voice)
}

type Consonants = List<(Bool, GapMs, SyllableMs)> where it.size <= 8

test "however soft clicks fall among syllables, each syllable is still heard" (said: Consonants) {
  var events = List<Event>(), starts = List<Size>()
  for (has_consonant, gap, ms) in said {
    if has_consonant { events.push(:soft_click) }
    events.push(:quiet(1ms * gap))
    starts.push(sketch.scan(events).sample_count)
    events += [:speech(1ms * ms), :quiet(1ms * gap), :soft_click, :quiet(1ms * gap)]
  }

  heard = trial.split(sketch.scan(events), two_lines).part.pieces()
  expect starts.all(start => heard.any(piece => piece.start <= start < piece.end))
}

test "a first word that starts abruptly is in its clip, pinned or not" {
  layers = [voice(5.4s, 5.58s, fade: each(5ms, 0ms)), voice(5.85s, 6.9s)]
  (rows, found) = after_two_takes(layers, fixes: each("", "quit: 5.4 to 6.9"))
  expect rows.starts_with("quit: 5.40 to 6.90") and found == [[], [], []]
}

type SteadyMs = Int where 100 <= it <= 300
type WordLevel = Int where 1_000 <= it <= 30_000
type WordPauseMs = Int where 20 <= it <= 400
type Words = List<(SteadyMs, WordLevel, WordPauseMs)> where 1 <= it.size <= 4

test "in any room, however loud and abrupt steady words are, each is speech and none is a click" (
  place: Room,
  said: Words,
  fade: FadeMs,
) {
  var words = List<Layer>(), from = 1s
  for (ms, peak, pause) in said {
    to = from + 1ms * (ms + 2 * fade + 2)
    words.push(voice(from, to, peak, 1ms * fade))
    from = to + 1ms * pause
  }

  found = trial.split(place.scan_mix(words), one_line)
  expect found.roles.all(role => role is :voice)
  for word in words {
    middle = sketch.samples((word.from + word.to) / 2)
    expect found.part.pieces().any(piece => piece.start <= middle < piece.end)
  }
}

type ClickLevel = Int where 1_000 <= it <= 32_000
type ClickMs = Int where 2 <= it <= 200

test "a short sound that dies away from its start is never speech" (peak: ClickLevel, ms: ClickMs) {
  count = sketch.samples(1ms * ms)
  fading = List.filled_by(count, at => F64(peak) * F64(count - at) / F64(count))
  expect trial.split(room.dry.scan_levels(fading + mix.levels([])), one_line).part.pieces() == []
}

test "a sound that starts abruptly is speech if it's loud enough, and stays within 3 dB for 100 ms" {
  (length, first, rest, is_speech) = each(
    (100ms, 984, 984, true),
    (100ms, 983, 983, false),
    (99ms, 6_000, 6_000, false),
    (100ms, 6_000, 4_250, true),
    (100ms, 6_000, 4_230, false),
  )
  layers = [mix.hum(1s, 1.06s, first), mix.hum(1s, 1s + length, rest)]
  expect trial.split(room.dry.scan_mix(layers), one_line).roles
    == [if is_speech { :voice } else { :tick }]
}

// Pops

fn popped_sentence(from: Duration) -> List<Layer> {
  [voice(from, from + 1.3s, 4_000), mix.click(from, 10_000), mix.click(from + 450ms, 10_000)]
}

test "two pops in a sentence discard nothing, and it can be pinned" {
  expect after_two_takes(popped_sentence(5.4s), fixes: each("", "quit: 5.4 to 6.7"))
    == ("quit: 5.40 to 6.69", [[], [:possible_marker], [:possible_marker]])
}

test "a retake keeps a first sentence that has two pops" {
  bad_take = mix.double_click(2.7s) + [voice(1s, 2.3s)]
  layers = bad_take + popped_sentence(3.9s) + [voice(5.9s, 9.9s)]
  found = trial.split(room.dry.scan_mix(layers), "pick (6s): Pick up the potion. You will need it.")
  expect takes_file.text(found).lines()[..2] == ["# Discarded 1.00 to 2.30", "pick: 3.90 to 9.90"]
  expect doubts.find(found) is [reasons] and reasons.has(:possible_marker)
}

type SoftLevel = Int where 1_100 <= it <= 4_000
type PopLevel = Int where 8_231 <= it <= 32_000
type RunOnMs = Int where 200 <= it <= 600

test "in any room, two pops in steady speech cost no take, and are listed" (
  place: Room,
  level: SoftLevel,
  pops: (PopLevel, PopLevel),
  spacing: PopSpacingMs,
  run_on: RunOnMs,
  begins_with_pop: Bool,
) {
  first = if begins_with_pop { 5.4s } else { 5.6s }
  second = first + 1ms * spacing

  // Speech that fades sooner is dying away, as an echo does. A room draws that fade out.
  fades_at = second + 1ms * run_on + if place.echo > 0 { 60ms } else { 0ms }
  said = voice(5.4s, fades_at + 50ms, level)
  layers = [said, mix.click(first, pops.0), mix.click(second, pops.1)]

  // A louder echo would drown the speech.
  echo = min(place.echo, 100 * level / max(pops.0, pops.1))
  (rows, found) = after_two_takes(layers, Room { ..place, echo })
  expect rows.starts_with("quit: 5.4") and rows.lines().size == 1
  expect found.map(reasons => reasons.has(:possible_marker)) == [false, begins_with_pop, true]
}

type VowelMs = Int where 110 <= it <= 190
type StopMs = Int where 0 <= it <= 60
type Vowel = (StopMs, VowelMs, SoftLevel)

test "two pops among syllables of any loudness cost no take" (
  between: (Vowel, Vowel),
  after: (Vowel, Vowel),
  pop: PopLevel,
) {
  var layers = List<Layer>(), at = 5.4s
  for (one, other) in [between, after] {
    layers.push(mix.click(at, pop))
    at += 8ms

    // A softer syllable that follows with no dip is dying away, as an echo does.
    dip: StopMs = if other.2 < one.2 { max(other.0, 40) } else { other.0 }
    for (stop, ms, level) in [one, (dip, other.1, other.2)] {
      layers.push(voice(at + 1ms * stop, at + 1ms * (stop + ms), level, 15ms))
      at += 1ms * (stop + ms)
    }
  }

  (rows, found) = after_two_takes(layers)
  expect rows.starts_with("quit: 5.40") and rows.lines().size == 1
  expect found.map(reasons => reasons.has(:possible_marker)) == [false, true, true]
}

test "a short word that begins with a pop is speech, alone or with another" {
  word: List<Layer> = [mix.click(5.4s, 10_000), voice(5.4s, 5.58s, 4_000, 5ms)]
  other: List<Layer> = [mix.click(5.85s, 10_000), voice(5.85s, 6.03s, 4_000, 5ms)]
  (rows, found) = after_two_takes(word + each(other, []) + [voice(6.1s, 6.9s)])
  expect rows.starts_with("quit: 5.40 to 6.90")
  expect found.map(reasons => reasons.has(:possible_marker)) == [false, true, true]
}

test "speech still begins with a pop if only a faint sound runs into it" {
  (_, found) = after_two_takes(popped_sentence(5.4s) + [voice(5.3s, 5.45s, 600, 10ms)])
  expect found.map(reasons => reasons.has(:possible_marker)) == [false, true, true]
}

// Clicks over speech

test "a take is doubted if a double click is over its last word, even if it's pinned" {
  layers = mix.double_click(6.5s) + [quit_take]
  expect after_two_takes(layers, fixes: each("", "quit: 5.4 to 6.7"))
    == ("quit: 5.40 to 6.70", [[], [], [:possible_marker]])
}

type TakeLevel = Int where 1_100 <= it <= 16_000
type OffsetMs = Int where 60 <= it <= 1_290
type ApartMs = Int where 40 <= it <= 600

test "in any room, no take is used unheard with a click in it that's twice as loud as the speech" (
  place: Room,
  level: TakeLevel,
  first: (OffsetMs, PopLevel),
  second: (ApartMs, PopLevel)?,
) {
  at = 5.4s + 1ms * first.0
  var struck: List<Layer> = [mix.click(at, max(first.1, 2 * level))]
  if second is some((apart, peak)) { struck.push(mix.click(at + 1ms * apart, peak)) }
  scan = place.scan_mix(struck + [voice(5.4s, 6.7s, level)])
  expect doubts.find(trial.split(scan, one_line)).all(found => found.has(:possible_marker))
}

type ShoutMs = Int where 80 <= it <= 400

test "in any room, a shouted syllable within speech isn't a click" (
  place: Room,
  level: TakeLevel,
  ms: ShoutMs,
  peak: PopLevel,
  is_abrupt: Bool,
) {
  fade = if is_abrupt and ms >= 120 { 5ms } else { 1ms * ms / 2 }
  layers = [voice(5.4s, 6.7s, level), voice(6s, 6s + 1ms * ms, peak, fade)]
  expect trial.split(place.scan_mix(layers), one_line).roles == [:voice]
}

test "a click over speech counts just if it reaches the click level, and is twice as loud" {
  (level, peak, is_click) = each(
    (4_116, 8_232, true),
    (4_000, 8_230, false),
    (15_000, 30_000, true),
    (15_001, 30_000, false),
  )
  (_, found) = after_two_takes([voice(5.4s, 6.7s, level), mix.click(6.5s, peak)])
  expect found[1].is_empty() and found[2].has(:possible_marker) == is_click
}

test "a shout earlier in the take doesn't hide a click over its last word" {
  layers = mix.double_click(6.5s) + [quit_take, voice(5.6s, 5.9s, 31_000)]
  expect after_two_takes(layers).1 == [[], [], [:possible_marker]]
}
