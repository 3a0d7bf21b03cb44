// These tests draw rooms and ways of clicking, and look at what the user would get.
import ./room { Room }
import ./sketch { Event }

type WaitMs = Int where 0 <= it <= 800
type RustleMs = Int where 0 <= it <= 60
type SpacingMs = Int where 170 <= it <= 500  // Even the loudest echo dips between these clicks.
type ClickCount = Int where 2 <= it <= 4

const two_lines = "a (1s): Ay\nb (2s): Bee"
const good_then_bad: List<Event> = [:quiet(500ms), :speech(1s), :quiet(1.5s), :speech(2s)]

test "in any room, and however soon it comes, a double click discards just the take before it" (
  place: Room,
  wait: WaitMs,
  rustle: RustleMs,
  spacing: SpacingMs,
  count: ClickCount,
) {
  click: List<Event> = [:breath(1ms * rustle), :click, :quiet(1ms * spacing)]
  events = good_then_bad + [:quiet(1ms * wait)] + click.repeat(count) + [:quiet(1s)]
  lines = script.parse(two_lines)
  found = split(lines, place.scan(events), sketch.settings)
  expect found.clips.map(clip => (clip.line, clip.start)) == [(0, sketch.samples(400ms))]
  expect found.matched.reading.discards.size == 1 and found.matched.reading.extras.is_empty()
}
