import ./sketch { Event, double_click }
import ./trial

fn doubts_in(events: [Event], text: Str, fixes: Str? = none) -> List<List<Doubt>> {
  find(trial.split(sketch.scan(events), text, fixes: fixes))
}

// Records one line that's expected to take a second, with quiet around it.
fn doubts_about(middle: [Event]) -> List<Doubt> {
  var events: List<Event> = [:quiet(1s)]
  events.extend(middle)
  events.push(:quiet(1s))
  doubts_in(events, "a (1s): A")[0]
}

expect doubts_about([:speech(1.2s)]).is_empty()
expect doubts_about([:speech(500ms)]).is_empty()
expect doubts_about([:speech(400ms)]) == [:too_short]
expect doubts_about([:speech(250ms)]) == [:too_short, :close_call]
expect doubts_about([:speech(2s)]) == [:too_long]
expect doubts_about([:speech(2.5s)]) == [:too_long, :close_call]

test "a single click or a soft pair casts doubt on the take before it" {
  expect doubts_about([:speech(1s), :quiet(each(30ms, 5s)), :click]) == [:possible_marker]
  expect doubts_about([:speech(1s), :quiet(1s), :soft_click, :quiet(150ms), :soft_click])
    == [:possible_marker]
  expect doubts_about([:click, :quiet(1s), :speech(1s)]).is_empty()
}

test "a take that runs straight into a discarded one is doubtful, or is discarded with it" {
  pause = each(800ms, 600ms)
  events: List<Event> = [:quiet(1s), :speech(1s), :quiet(pause), :speech(1s), :quiet(300ms)]
  retake: List<Event> = [
    :quiet(1s),
    :speech(2s),
    :quiet(1.5s),
    :speech(3s),
    :quiet(1.5s),
    :speech(1s),
    :quiet(1s),
  ]
  found = doubts_in(events + double_click + retake, "a (1s): A\nb (2s): B\nc (3s): C\nd (1s): D")
  expect found
    == if pause == 800ms { [[:near_discard, :close_call], [], [], []] } else { [[], [], []] }
}

test "speech at either end of the recording may be cut off" {
  expect doubts_in([:speech(1s), :quiet(1s)], "a (1s): A") == [[:cut_off]]
  expect doubts_in([:quiet(1s), :speech(1s), :quiet(1ms)], "a (1s): A") == [[:cut_off]]
}

test "a line that's read twice with no click is doubtful" {
  expect doubts_about([:speech(1s), :quiet(2s), :speech(1s)]) == [:close_call]
}

test "the only line with no given length isn't judged by its own pace" {
  take_once: List<Event> = [:quiet(1s), :speech(1s)]
  given = List.filled_by(5, index => "line_{index} (1s): Go\n").join("")
  found = doubts_in(
    take_once.repeat(6) + [:quiet(1s)],
    given + "locked: The door is locked. Find the key.",
  )
  expect found[5].has(:too_short)
}

test "a whisper is the last of a clip's doubts" {
  events: List<Event> = [:speech(400ms), :quiet(300ms), :breath(300ms)]
  expect doubts_in(events, "a (1s): A") == [[:too_short, :cut_off, :lost_whisper]]
}

test "a whisper's consonants count toward its length" {
  expect doubts_about([:speech(1s), :quiet(300ms), :breath(150ms), :quiet(95ms), :tick])
    == [:lost_whisper]
}

test "a whisper counts even if each of its sounds peaks at once, as a tick does" {
  var scan = sketch.scan([
    :quiet(1s),
    :speech(1s),
    :quiet(300ms),
    :breath(100ms),
    :quiet(50ms),
    :breath(100ms),
  ])
  for edit sound in scan.sounds[1..] { sound.peak_at = sound.start }
  expect find(trial.split(scan, "a (1s): A")) == [[:lost_whisper]]
}

test "a lip smack doesn't hide the whisper after it" {
  expect doubts_about([:speech(1s), :quiet(200ms), :tick, :quiet(295ms), :breath(250ms)])
    == [:lost_whisper]
}

test "the wait for a whisper starts at the clip's last sound, however slight that is" {
  expect doubts_about([:speech(1s), :quiet(150ms), :tick, :quiet(500ms), :breath(250ms)])
    == [:lost_whisper]
}

test "noises that are ignored for being brief aren't a whisper" {
  noise: List<Event> = [each(Event.tick, Event.speech(25ms)), :quiet(150ms)]
  said: List<Event> = [:speech(1s), :quiet(300ms)]
  expect doubts_about(said + noise.repeat(2) + [:tick]).is_empty()
}

test "a pause that would divide a word divides a whisper" {
  (min_gap, pause) = each((250ms, 200ms), (100ms, 100ms))
  dip = each(pause - 1ms, pause)
  events: List<Event> = [
    :quiet(1s),
    :speech(1s),
    :quiet(300ms),
    :breath(150ms),
    :quiet(dip),
    :breath(150ms),
  ]
  split = trial.split(sketch.scan(events), "a (1s): A", min_gap: min_gap)
  expect find(split)[0].has(:lost_whisper) == (dip < pause)
}

type WaitMs = Int where 20 <= it <= 700
type SoundMs = Int where 30 <= it <= 300
type DipMs = Int where 20 <= it < 200
type LaterSounds = List<(DipMs, SoundMs)> where it.size <= 3

test "a whisper is in its clip, or is doubted just if it's soon and long enough" (
  wait: WaitMs,
  first: SoundMs,
  rest: LaterSounds,
) {
  var events: List<Event> = [:quiet(1s), :speech(1s), :quiet(1ms * wait), :breath(1ms * first)]
  for (dip, ms) in rest { events += [:quiet(1ms * dip), :breath(1ms * ms)] }
  whisper_end = sketch.scan(events).sample_count
  events += [:quiet(300ms), :speech(4s), :quiet(1s)]

  split = trial.split(sketch.scan(events), "a (1s): A\nb (4s): B")
  is_left_out = split.clips[0].end < whisper_end
  expect is_left_out == (wait >= 200)

  length = first + rest.sum(((dip, ms)) => dip + ms)
  warned = find(split).map(found => found.any(doubt => doubt.sentence.contains("A soft sound")))
  expect warned == [is_left_out and wait <= 500 and length >= 250, false]
}

test "a pinned clip keeps just its doubts about a click, an echo, the ends and a soft sound" {
  events: List<Event> = [:speech(250ms), :quiet(300ms), :breath(300ms), :quiet(1s), :click]
  expect doubts_in(events, "a (1s): A")
    == [[:possible_marker, :too_short, :close_call, :cut_off, :lost_whisper]]
  expect doubts_in(events, "a (1s): A", "a: 0 to 1")
    == [[:possible_marker, :cut_off, :lost_whisper]]

  bad_take: List<Event> = [:quiet(300ms), :speech(1s), :quiet(300ms)] + double_click
  var scan = sketch.scan(double_click + [:quiet(100ms), :speech(5s)] + bad_take)
  scan.sounds[1].end += sketch.samples(60ms)
  expect find(trial.split(scan, "a (1s): A", fixes: "a: 0 to 5.5")) == [[:in_echo]]
}

test "that a fix changed a clip is its first doubt" {
  events: List<Event> = [:quiet(1s), :speech(1s), :quiet(2s), :speech(2s), :quiet(1s), :click]
  expect doubts_in(events, "a (1s): A", "drop 1 to 2") == [[:changed, :possible_marker, :too_long]]
  expect doubts_in(events, "a (1s): A", "drop 4 to 6") == [[]]
}

test "a close call between pins is still listed, until a fix settles it" {
  take_once: List<Event> = [:quiet(2s), :speech(1s)]
  events = take_once.repeat(4) + [:quiet(1s)]
  (text, pins) = ("a (1s): A\nb (1s): B\nc (1s): C", "a: 2 to 3\nc: 11 to 12")
  expect doubts_in(events, text, pins).map(found => found.has(:close_call)) == [false, true, false]
  expect not doubts_in(events, text, "{pins}\ndrop 5 to 6")[1].has(:close_call)
}

test "dropped speech doesn't hide that a discarded take follows closely" {
  pause = each(700ms, 800ms)
  events: List<Event> = [
    :quiet(1s),
    :speech(1s),
    :quiet(700ms),
    :speech(1s),
    :quiet(pause),
    :speech(1s),
    :quiet(300ms),
  ]
  expect doubts_in(events + double_click, "a (1s): A", "drop 2.7 to 3.7")[0].has(:near_discard)
    == (pause == 700ms)
}
