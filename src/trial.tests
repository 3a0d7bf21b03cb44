// Lets a test split a made-up recording, given its script, part and fixes as a user would write
// them.
import ./doubts { Doubt }
import ./mix { Layer, voice }
import ./parts
import ./ranges
import ./room { Room }
import ./runs { Scan }
import ./script
import ./session { Session }
import ./sketch
import ./takes
import ./tuning { Settings }

pub const one_line = "a (1s): Ay"
pub const two_lines = "a (1s): Ay\nb (2s): Bee"

// These are a take of the first of those lines, and then one of the second that's to be marked.
pub const good: List<sketch.Event> = [:quiet(500ms), :speech(1s), :quiet(1.5s)]
pub const good_then_bad = good + [:speech(2s)]

// A part is written as a range, such as "2 to 6.5".
pub fn split(
  take scan: Scan,
  script_text: Str,
  part: Str? = none,
  fixes: Str? = none,
  min_gap: Duration = sketch.settings.min_gap,
) -> Session {
  settings = Settings { ..sketch.settings, min_gap }
  session.split(
    script.parse(script_text),
    scan,
    settings,
    part.map(range) else parts.everything,
    fixes,
  )
}

pub fn range(text: Str) -> ranges.Range {
  ranges.parse(text, sketch.rate) else panic("expected a range")
}

const three_lines = "door: The door is locked.\nkey: You found a key.\nquit: Do you want to quit?"
const two_takes: List<Layer> = [voice(1s, 2.3s), voice(3.3s, 4.4s)]
pub const quit_take = voice(5.4s, 6.7s)

// Returns the last rows of takes.txt, and each clip's doubts, when `layers` follow two good takes.
pub fn after_two_takes(
  layers: [Layer],
  place: Room = room.dry,
  part: Str? = none,
  fixes: Str? = none,
) -> (Text, List<List<Doubt>>) {
  found = split(place.scan_mix(two_takes + layers), three_lines, part, fixes)
  (takes.text(found).lines()[2..].join("\n"), doubts.find(found))
}
