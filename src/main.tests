// These tests run the real main on a simulated machine.
import server/scenarios {
  CommandResult, check_all_or_nothing, check_concurrent, read_file, read_file_bytes, run_command,
  write_file,
}
import ./flat { hush, talk }
import ./sketch { Event, render }
import ./wav

const command = "raw script clips --rate 8000"
const two_lines = "start: New game\nlocked: It's locked. Find a key.\n"

const one_retake: List<Event> = [
  :quiet(500ms),
  :speech(700ms),
  :quiet(1s),
  :speech(800ms),
  :quiet(300ms),
  :click,
  :quiet(140ms),
  :click,
  :quiet(500ms),
  :speech(700ms),
  :quiet(300ms),
  :speech(700ms),
  :quiet(300ms),
]

const key_take = hush(300ms) + talk(1.1s)
const key_and_quit_takes = key_take + hush(1.3s) + talk(1.3s)
const key_line = "key (1.1s): You found a key.\n"
const key_then_quit = "{key_line}quit (1.3s): Do you want to quit?\n"
const door_line = "door (3s): The door is locked. Find the key."
const has_click = "There is a click in it or just after it, so you may have meant to discard it."

fn with_session(raw: [u8], text: Str, scene: fn()) {
  scenarios.run(main, autostart: false, files: [("raw", raw), ("script", text)], scene)
}

// Runs the command at the levels that a flat recording needs.
fn run_flat(options: Str = "", folder: Str = "clips") -> CommandResult {
  run_command("raw script {folder} --rate 8000 {flat.options} {options}")
}

fn expect_clip(name: Str, from: Duration, to: Duration) {
  raw = read_file_bytes("raw") else panic("there's no recording")
  clip = read_file_bytes("clips/{name}.wav") else panic("there's no such clip")
  expect clip[44..] == raw[2 * sketch.samples(from)..2 * sketch.samples(to)]
}

fn expect_same_files(folder: Str, names: [Str]) {
  for name in names {
    expect read_file_bytes("{folder}/{name}") == read_file_bytes("clips/{name}")
  }
}

fn expect_nothing_saved(first_clip: Str) {
  for name in [first_clip, "doubts.txt", "takes.txt"] {
    expect read_file_bytes("clips/{name}") is none
  }
}

fn expect_list(events: [Event], text: Str, exit_code: u8, rows: [Str]) {
  with_session(render(events), text, () => {
    expect run_command(command) == listing(exit_code, rows)
  })
}

fn listing(exit_code: u8, rows: [Str]) -> CommandResult {
  CommandResult { exit_code, stdout: rows.join("\n") + "\n" }
}

fn refusal(exit_code: u8, message: Str) -> CommandResult {
  CommandResult { exit_code, stderr: "voice-split: {message}\n" }
}

// Clips

test "each line's clip is an exact slice, and the marked take is left out" with scenarios {
  with_session(render(one_retake), two_lines, () => {
    listed = "Wrote 2 clips for 2 lines. Discarded 1 take.\nNothing to check.\n"
    expect run_command(command) == CommandResult { stdout: listed }
    expect read_file("clips/doubts.txt") == listed
    expect read_file("clips/takes.txt")
      == "start: 0.50 to 1.20\n# Discarded 2.20 to 3.00\n"
        + "locked: 4.00 to 5.70\n# Piece 4.00 to 4.70\n# Piece 5.00 to 5.70\n"
    expect_clip("start", 400ms, 1.4s)
    expect_clip("locked", 3.9s, 5.9s)
  })
}

test "a clip that spans several reads is exact too" with scenarios {
  with_session(render([:quiet(1s), :speech(20s), :quiet(1s)]), "story (20s): Once…", () => {
    expect run_command(command).exit_code == 0
    expect_clip("story", 900ms, 21.2s)
  })
}

test "so is a later one, which another writer saves" with scenarios {
  events: List<Event> = [:quiet(1s), :speech(1s), :quiet(1s), :speech(20s), :quiet(1s)]
  with_session(render(events), "title (1s): A tale\nstory (20s): Once…", () => {
    expect run_command(command).exit_code == 0
    expect_clip("story", 2.9s, 23.2s)
  })
}

test "a folder whose name is too long to find its draft gets the same clips" with scenarios {
  with_session(render(one_retake), two_lines, () => {
    folder = "x".repeat(250)
    expect run_command("raw script {folder} --rate 8000") == run_command(command)
    expect_same_files(folder, ["start.wav", "locked.wav", "doubts.txt", "takes.txt"])
  })
}

// This is enough for several cores to write, while the disk is flushed.
fn with_many_lines(scene: fn()) {
  take_once: List<Event> = [:speech(100ms), :quiet(300ms)]
  lines = List.filled_by(34, index => "line_{index} (0.1s): Go")
  with_session(render(take_once.repeat(lines.size)), lines.join("\n"), scene)
}

test "each of many clips is an exact slice" with scenarios {
  with_many_lines(() => {
    expect run_command(command).exit_code == 0
    for index in 1..34 {
      expect_clip(
        "line_{index}",
        400ms * index - 100ms,
        400ms * index + if index < 33 { 250ms } else { 300ms },
      )
    }
  })
}

test "a clip is listed if the recording starts in its speech" with scenarios {
  with_session(talk(1.1s) + hush(1.3s) + talk(1.3s) + hush(300ms), key_then_quit, () => {
    expect run_flat() == listing(0, [
      "Wrote 2 clips for 2 lines. Discarded 0 takes.",
      "1 item to check.",
      "Item 1. Check key, script line 1, at the start. The recording starts or stops in the middle of it. The words are: You found a key.",
      "End of list.",
    ])
    expect_clip("key", 0s, 1.3s)
  })
}

test "lines that weren't read get no clips, and share one item" with scenarios {
  text = "{key_line}tale (9s): Once upon a time.\nend (9s): The end.\n"
  with_session(key_take + hush(300ms), text, () => {
    expect run_flat() == listing(1, [
      "Wrote 1 clip for 3 lines. Discarded 0 takes.",
      "Few pauses were found. If you read the whole script, raise the quiet level.",
      "1 item to check.",
      "Item 1. No clips for 2 lines, from tale, script line 2, to end, script line 3.",
      "End of list.",
    ])
  })
}

// Double clicks

test "a line whose only take is marked gets no clip" with scenarios {
  with_session(render(one_retake[..9]), two_lines, () => {
    expect run_command(command).exit_code == 1
    expect_clip("start", 400ms, 1.4s)
    expect read_file_bytes("clips/locked.wav") is none
  })
}

test "a double click discards back to the last pause of --min-gap" with scenarios {
  bad_take = hush(3s) + talk(500ms) + hush(1.2s) + talk(400ms) + hush(400ms) + flat.double_click
  with_session(key_take + bad_take + hush(2s) + talk(1.3s) + hush(300ms), key_then_quit, () => {
    expect run_flat("--min-gap 1.5s")
      == listing(0, ["Wrote 2 clips for 2 lines. Discarded 1 take.", "Nothing to check."])
    expect read_file("clips/takes.txt")
      == "key: 0.30 to 1.40\n# Discarded 4.40 to 6.50\nquit: 9.07 to 10.37\n"
  })
}

test "a double click counts even if its echo fills the time between the clicks" with scenarios {
  echo = Event.breath(250ms)
  events: List<Event> = [:quiet(1s), :speech(700ms), :quiet(300ms), :click, echo, :click, echo]
  with_session(render(events), "start: New game", () => {
    expect run_command(command).stdout.lines()[0] == "Wrote 0 clips for 1 line. Discarded 1 take."
  })
}

test "a double click counts even if it comes in the echo of the bad take" with scenarios {
  echo = Event.breath(250ms)
  events: List<Event> = [:quiet(1s), :speech(1s), echo, :click, echo, :click, echo, :quiet(1s)]
  with_session(render(events), "locked: The door is locked.", () => {
    expect run_command(command).stdout.lines()[0] == "Wrote 0 clips for 1 line. Discarded 1 take."
  })
}

type Noise = word | shout | breath | click | soft_click | dip | pause
type Noises = List<Noise> where it.size <= 16

table event_of(noise: Noise) -> Event {
  :word       => :speech(400ms)
  :shout      => :shout(90ms)
  :breath     => :breath(150ms)
  :click      => :click
  :soft_click => :soft_click
  :dip        => :quiet(20ms)
  :pause      => :quiet(700ms)
}

test "whatever surrounds a marked take, the files are slices in order, and have none of it" (
  before: Noises,
  after: Noises,
  is_noisy_room: Bool,
) with scenarios {
  set_time_limit(120s)
  lead = before.map(event_of) + [:quiet(700ms)]
  bad_take: List<Event> = [:speech(400ms), :quiet(300ms)] + sketch.double_click + [:quiet(700ms)]
  from = 2 * sketch.scan(lead).sample_count
  to = from + 2 * sketch.samples(910ms)
  with_session(render(lead + bad_take + after.map(event_of)), "c: Go\na: Go\nb: Go", () => {
    outcome = run_command("{command} --quiet-db {if is_noisy_room { -15 } else { -40 }}")
    raw = read_file_bytes("raw") else panic("there's no recording")
    clips = ["c", "a", "b"].filter_map(name => read_file_bytes("clips/{name}.wav"))
    expect outcome.exit_code == if clips.size == 3 { 0 } else { 1 }
    expect outcome.stdout.contains("No clip") == (clips.size < 3)

    var end = 0
    for clip in clips {
      start = raw.find_bytes(clip[44..]) else panic("the clip isn't a slice")
      expect end <= start
      end = start + clip.size - 44
      expect end <= from or to <= start
    }
  })
}

// Runs a session in which "yes" is read well, and the next line goes wrong and is read again.
fn expect_after_stumble(stumble: List<Event>, exit_code: u8, rows: [Str]) {
  good: List<Event> = [:quiet(100ms), :murmur(400ms), :quiet(1.2s)]
  events = good + stumble + sketch.double_click + [:quiet(1s), :murmur(1.5s), :quiet(100ms)]
  expect_list(events, "yes (0.4s): Yes\ndoor (1.5s): The door is locked.", exit_code, rows)
}

test "soft speech that runs into a double click spares the line before it" with scenarios {
  expect_after_stumble([:murmur(300ms)], 0, [
    "Wrote 2 clips for 2 lines. Discarded 1 take.",
    "1 item to check.",
    "Item 1. Check yes, script line 1, at the start. {has_click} The words are: Yes",
    "End of list.",
  ])
}

test "a shorter or softer sound is a rustle, so the line before it is discarded" with scenarios {
  expect_after_stumble([each(Event.murmur(290ms), Event.breath(600ms))], 1, [
    "Wrote 1 clip for 2 lines. Discarded 1 take.",
    "1 item to check.",
    "Item 1. No clip for yes, script line 1. The words are: Yes",
    "End of list.",
  ])
}

test "a bad take that ends in soft speech may begin before a pause" with scenarios {
  expect_after_stumble([:murmur(700ms), :quiet(300ms), :murmur(400ms)], 0, [
    "Wrote 2 clips for 2 lines. Discarded 1 take.",
    "Nothing to check.",
  ])
}

test "a clip is listed if a rustle takes the double click that follows it" with scenarios {
  bad_take = hush(1.3s) + talk(1.3s) + hush(1.3s) + talk(100ms) + hush(30ms) + flat.double_click
  raw = key_take + bad_take + hush(300ms)
  with_session(raw, key_then_quit, () => {
    expect run_flat() == listing(0, [
      "Wrote 2 clips for 2 lines. Discarded 1 take.",
      "1 item to check.",
      "Item 1. Check quit, script line 2, at 2 seconds. {has_click} The words are: Do you want to quit?",
      "End of list.",
    ])
  })
}

test "a retake that starts in the echo of the double click is doubtful" with scenarios {
  retake: List<Event> = [:breath(200ms), :speech(300ms), :quiet(50ms), :speech(1.5s), :quiet(1s)]
  with_session(render(one_retake[..8] + retake), two_lines, () => {
    expect run_command(command).stdout.contains("Check locked")
  })
}

// Telling clicks from speech

test "a short word between two hard consonants gets its clip" with scenarios {
  kick: List<Event> = [:soft_click, :quiet(20ms), :speech(150ms), :quiet(70ms), :soft_click]
  silence: List<Event> = [:quiet(1s)]
  with_session(render(silence + kick + silence), "kick: Kick", () => {
    expect run_command(command).exit_code == 0
    expect_clip("kick", 900ms, 1.5s)
  })
}

test "a short word that starts abruptly gets its clip" with scenarios {
  text = "up (0.2s): Up\n{key_line}"
  raw = hush(300ms) + flat.abrupt_talk(180ms) + hush(1.3s) + talk(1.1s) + hush(300ms)
  with_session(raw, text, () => {
    expect run_flat()
      == listing(0, ["Wrote 2 clips for 2 lines. Discarded 0 takes.", "Nothing to check."])
    expect_clip("up", 200ms, 680ms)
  })
}

test "a sentence with two pops gets its clip, and is listed with the clip before it"
    with scenarios {
  popped = hush(1.3s) + flat.click + talk(440ms) + flat.click + talk(840ms)
  text = "{key_line}pick (1.3s): Pick up the potion.\n"
  raw = key_take + popped + hush(300ms)
  with_session(raw, text, () => {
    expect run_flat() == listing(0, [
      "Wrote 2 clips for 2 lines. Discarded 0 takes.",
      "2 items to check.",
      "Item 1. Check key, script line 1, at the start. {has_click} The words are: You found a key.",
      "Item 2. Check pick, script line 2, at 2 seconds. {has_click} The words are: Pick up the potion.",
      "End of list.",
    ])
  })
}

test "a single click discards nothing, and the clip before it is listed" with scenarios {
  with_session(key_and_quit_takes + hush(400ms) + flat.click + hush(300ms), key_then_quit, () => {
    expect run_flat() == listing(0, [
      "Wrote 2 clips for 2 lines. Discarded 0 takes.",
      "1 item to check.",
      "Item 1. Check quit, script line 2, at 2 seconds. {has_click} The words are: Do you want to quit?",
      "End of list.",
    ])
  })
}

test "a single click with a long echo casts doubt on the take before it" with scenarios {
  events: List<Event> = [:quiet(1s), :speech(1s), :quiet(300ms), :click, :breath(250ms), :quiet(1s)]
  with_session(render(events), "locked: The door is locked.", () => {
    expect run_command(command).stdout.contains("you may have meant to discard it")
  })
}

test "a clip is listed if a double click is over its last word" with scenarios {
  last_word = flat.click + talk(140ms, 15_420) + flat.click + talk(140ms, 15_420)
  raw = key_take + hush(1.3s) + talk(1s, 15_420) + last_word + hush(300ms)
  with_session(raw, key_then_quit, () => {
    expect run_flat() == listing(0, [
      "Wrote 2 clips for 2 lines. Discarded 0 takes.",
      "1 item to check.",
      "Item 1. Check quit, script line 2, at 2 seconds. {has_click} The words are: Do you want to quit?",
      "End of list.",
    ])
  })
}

// Short lines and whispers

const scrap_then_retake: List<Event> = [
  :quiet(100ms),
  :speech(120ms),
  :quiet(1.2s),
  :speech(500ms),
  :quiet(300ms),
  :click,
  :quiet(150ms),
  :click,
  :quiet(1s),
  :speech(3s),
  :quiet(100ms),
]

test "a quick one-word line isn't discarded with the next line's bad take" with scenarios {
  expect_list(scrap_then_retake, "cave ({each("0.9", "1")}s): Cave.\n{door_line}", 0, [
    "Wrote 2 clips for 2 lines. Discarded 1 take.",
    "1 item to check.",
    "Item 1. Check cave, script line 1, at the start. It is much shorter than expected. A different choice of pauses fits nearly as well. The words are: Cave.",
    "End of list.",
  ])
}

test "for a longer line, such a scrap is a false start" with scenarios {
  cave_line = "cave ({each("1.001", "1.5")}s): The cave is dark."
  expect_list(scrap_then_retake, "{cave_line}\n{door_line}", 1, [
    "Wrote 1 clip for 2 lines. Discarded 1 take.",
    "2 items to check.",
    "Item 1. No clip for cave, script line 1. The words are: The cave is dark.",
    "Item 2. Unused sound at the start, before any clip. It lasts 0.1 seconds. It was discarded with the take after it.",
    "End of list.",
  ])
}

const run_line = "run (0.5s): Run. Now."

test "a whispered last word is listed as a doubt" with scenarios {
  events: List<Event> = [
    :quiet(100ms),
    :speech(500ms),
    :quiet(500ms),
    :breath(250ms),
    :quiet(100ms),
  ]
  expect_list(events, run_line, 0, [
    "Wrote 1 clip for 1 line. Discarded 0 takes.",
    "1 item to check.",
    "Item 1. Check run, script line 1, at the start. A soft sound just after it was left out, so its last word may be missing. The words are: Run. Now.",
    "End of list.",
  ])
}

test "a soft sound that's shorter, later or before the clip isn't listed" with scenarios {
  (wait, length) = each((300ms, 240ms), (510ms, 300ms))
  lead: List<Event> = [:quiet(100ms), :breath(300ms), :quiet(300ms), :speech(500ms)]
  events = lead + [:quiet(wait), :breath(length), :quiet(100ms)]
  expect_list(events, run_line, 0, [
    "Wrote 1 clip for 1 line. Discarded 0 takes.",
    "Nothing to check.",
  ])
}

// Fixes

const three_lines = "open (0.5s): Open\ndoor (2s): The door is locked.\nquit (0.5s): Quit\n"

const door_read_twice: List<Event> = [
  :quiet(300ms),
  :speech(500ms),
  :quiet(1.3s),
  :speech(2s),
  :quiet(1.3s),
  :speech(2.4s),
  :quiet(1.3s),
  :speech(500ms),
  :quiet(300ms),
]

fn run_with_fixes(text: Str) -> CommandResult {
  write_file("fixes", text)
  run_command("{command} --fixes fixes")
}

test "a pin chooses a take, and takes.txt gives the same clips again" with scenarios {
  with_session(render(door_read_twice), three_lines, () => {
    listed = "Wrote 3 clips for 3 lines. Discarded 0 takes. Applied 1 fix.\n1 item to check.\n"
      + "Item 1. Unused sound at 2 seconds, after open. It lasts 2.0 seconds.\nEnd of list.\n"
    expect run_with_fixes("# The second take was better.\nDoor: 5 to 8\n")
      == CommandResult { stdout: listed }
    expect_clip("door", 5.3s, 8s)
    expect read_file("clips/takes.txt")
      == "open: 0.30 to 0.80\n# Unused 2.10 to 4.10\ndoor: 5.40 to 7.80\nquit: 9.10 to 9.60\n"

    expect run_command("raw script again --rate 8000 --fixes clips/takes.txt")
      == CommandResult { stdout: listed.replace("1 fix.", "3 fixes.") }
    expect_same_files("again", ["open.wav", "door.wav", "quit.wav", "takes.txt"])
  })
}

test "a dropped take isn't listed, but the clip that changed is" with scenarios {
  with_session(render(door_read_twice), three_lines, () => {
    expect run_with_fixes("drop 2.15 to 4.05\n") == listing(0, [
      "Wrote 3 clips for 3 lines. Discarded 0 takes. Applied 1 fix.",
      "1 item to check.",
      "Item 1. Check door, script line 2, at 5 seconds. A fix changed it. The words are: The door is locked.",
      "End of list.",
    ])
    expect read_file("clips/takes.txt")
      == "open: 0.30 to 0.80\ndrop 2.10 to 4.10\ndoor: 5.40 to 7.80\nquit: 9.10 to 9.60\n"
  })
}

test "saying that a line was skipped puts the rest of its menu right" with scenarios {
  events: List<Event> = [
    :quiet(300ms),
    :speech(500ms),
    :quiet(1.3s),
    :speech(600ms),
    :quiet(1.4s),
    :speech(700ms),
    :quiet(300ms),
  ]
  compass = "north (0.5s): North\nsouth (0.6s): South\neast (0.7s): East\nwest (0.8s): West\n"
  with_session(render(events), compass, () => {
    expect run_with_fixes("south: none\n") == listing(1, [
      "Wrote 3 clips for 4 lines. Discarded 0 takes. Applied 1 fix.",
      "3 items to check.",
      "Item 1. No clip for south, script line 2. The words are: South",
      "Item 2. Check east, script line 3, at 2 seconds. A fix changed it. The words are: East",
      "Item 3. Check west, script line 4, at 4 seconds. A fix changed it. The words are: West",
      "End of list.",
    ])
  })
}

test "a pin rescues what was only judged to begin a bad take, and not what's marked"
    with scenarios {
  scraps: List<Event> = [
    :quiet(300ms),
    :speech(150ms),
    :quiet(850ms),
    :speech(700ms),
    :quiet(400ms),
  ]
  events = scraps + sketch.double_click + [:quiet(990ms), :speech(3s), :quiet(300ms)]
  with_session(render(events), "cave (1.5s): The cave is dark.\n{door_line}", () => {
    expect run_with_fixes("cave: 0.30 to 2.00\n") == refusal(
      2,
      "fixes line 1: a double click marks the piece from 1.30 to 2.00, so it can't be used",
    )
    expect run_with_fixes("cave: 0.30 to 0.45\n") == listing(0, [
      "Wrote 2 clips for 2 lines. Discarded 1 take. Applied 1 fix.",
      "Nothing to check.",
    ])
    expect_clip("cave", 200ms, 650ms)
  })
}

test "an empty file of fixes is counted too" with scenarios {
  with_session(render(one_retake), two_lines, () => {
    expect run_with_fixes("").stdout
      == "Wrote 2 clips for 2 lines. Discarded 1 take. Applied 0 fixes.\nNothing to check.\n"
  })
}

test "fixes that can't be read or obeyed are refused, and nothing is written" with scenarios {
  with_session(render(door_read_twice), three_lines, () => {
    expect run_with_fixes("quit: 2.10 to 4.10\n\ndoor: 5.40 to 7.80\n") == refusal(
      2,
      "fixes line 3: fixes line 1 and this line pin takes that are out of script order",
    )
    expect run_with_fixes("open: 0.30 to 0.80\ndoor: 2.10 to 3.60\n") == refusal(
      2,
      "fixes line 2: a time is inside the piece from 2.10 to 4.10. To divide it, try a lower --min-gap",
    )
    expect run_command("{command} --fixes x") == refusal(2, "\"x\": no such file or folder")
    expect run_command("{command} --fixes raw").exit_code == 2
    expect_nothing_saved("open.wav")
  })
}

// Parts

// The menu is read first, with a bad take from 2.1 to 2.6 seconds. The story is read from 7 to
// 10.3, and the end is at 10.8.
const menu_then_story = concat([
  hush(300ms) + talk(500ms),
  hush(1.3s) + talk(500ms) + hush(400ms) + flat.double_click,
  hush(1.33s) + talk(900ms),
  hush(1.6s) + talk(1.5s),
  hush(1.3s) + talk(500ms) + hush(500ms),
])

const menu = "north (0.5s): North\nsouth (0.9s): Go south\n"
const story_opening = "door (1.5s): The door is locked.\n"
const story = "{story_opening}quit (0.5s): Quit\n"

test "--to leaves out the script that was read later" with scenarios {
  with_session(menu_then_story, menu, () => {
    expect run_flat("--to 6")
      == listing(0, ["Wrote 2 clips for 2 lines. Discarded 1 take.", "Nothing to check."])
    expect read_file("clips/takes.txt")
      == "north: 0.30 to 0.80\n# Discarded 2.10 to 2.60\nsouth: 4.50 to 5.40\n"
    expect_clip("south", 4.4s, 5.6s)
  })
}

test "--from leaves out the earlier one, and takes.txt gives the same clips again" with scenarios {
  with_session(menu_then_story, story, () => {
    totals = "Wrote 2 clips for 2 lines. Discarded 0 takes."
    expect run_flat("--from 6.25") == listing(0, [totals, "Nothing to check."])
    expect read_file("clips/takes.txt") == "door: 7.00 to 8.50\nquit: 9.80 to 10.30\n"
    expect_clip("door", 6.9s, 8.7s)

    expect run_flat("--from 6.25 --to 999 --fixes clips/takes.txt", folder: "again")
      == listing(0, ["{totals} Applied 2 fixes.", "Nothing to check."])
    expect_same_files("again", ["door.wav", "quit.wav", "takes.txt"])
  })
}

test "the list's times count from the recording's start" with scenarios {
  with_session(menu_then_story, story_opening, () => {
    expect run_flat("--from 6") == listing(0, [
      "Wrote 1 clip for 1 line. Discarded 0 takes.",
      "2 items to check.",
      "Item 1. Check door, script line 1, at 7 seconds. A different choice of pauses fits nearly as well. The words are: The door is locked.",
      "Item 2. Unused sound at 9 seconds, after door. It lasts 0.5 seconds.",
      "End of list.",
    ])
  })
}

test "a part with no speech gives the answer that a silent recording does" with scenarios {
  with_session(menu_then_story, story_opening, () => {
    silent = listing(1, [
      "Wrote 0 clips for 1 line. Discarded 0 takes.",
      "No speech was found. If the recording is soft, lower the quiet level.",
      "1 item to check.",
      "Item 1. No clip for door, script line 1. The words are: The door is locked.",
      "End of list.",
    ])
    expect run_flat(each("--from 5.8 --to 6.6", "--from 2.8 --to 4")) == silent
    write_file("raw", "")
    expect run_flat(folder: "empty") == silent
  })
}

test "a bad part, or a fix outside the part, is refused and nothing is written" with scenarios {
  (options, message) = each(
    ("--from 6 --to 6.0", "--from has to be before --to"),
    ("--from 10.8", "--from has to be before the recording's end"),
    ("--from -1", "--from has to be a time in seconds, such as 95 or 95.25"),
    ("--to 1:35", "--to has to be a time in seconds, such as 95 or 95.25"),
    (
      "--from 6 --fixes outside",
      "fixes line 2: the range picks no piece, since none has its middle there",
    ),
  )
  with_session(menu_then_story, story, () => {
    write_file("outside", "quit: 9.80 to 10.30\ndoor: 4.50 to 5.40\n")
    expect run_flat(options) == refusal(2, message)
    expect_nothing_saved("door.wav")
  })
}

test "a piece that the part's edge cuts is left out, and listed if it seems to be meant"
    with scenarios {
  with_session(menu_then_story, story_opening, () => {
    part = each("--from 7.3 --to 9", "--from 6 --to 8.3", "--from 7.1 --to 7.4")
    expect run_flat(part) == listing(1, [
      "Wrote 0 clips for 1 line. Discarded 0 takes.",
      "2 items to check.",
      "Item 1. No clip for door, script line 1. The words are: The door is locked.",
      "Item 2. Speech at 7 seconds was left out, since it runs outside the part. It lasts 1.5 seconds.",
      "End of list.",
    ])
  })
}

test "speech that's left out at the part's edge doesn't change the exit code" with scenarios {
  with_session(key_and_quit_takes + hush(300ms), key_line, () => {
    expect run_flat("--to 3.7") == listing(0, [
      "Wrote 1 clip for 1 line. Discarded 0 takes.",
      "1 item to check.",
      "Item 1. Speech at 2 seconds was left out, since it runs outside the part. It lasts 1.3 seconds.",
      "End of list.",
    ])
  })
}

test "a piece that's mostly outside the part isn't listed" with scenarios {
  with_session(menu_then_story, story_opening, () => {
    expect run_flat("--from 5 --to 10")
      == listing(0, ["Wrote 1 clip for 1 line. Discarded 0 takes.", "Nothing to check."])
    expect read_file("clips/takes.txt") == "door: 7.00 to 8.50\n"
  })
}

const near_edge = "Speech outside the part is close to it, so it may not be a whole take."

test "a clip is listed if --to divides its bad take, until it's pinned" with scenarios {
  bad_take = hush(1s) + talk(1.3s) + hush(700ms) + talk(400ms) + hush(400ms) + flat.double_click
  raw = key_take + bad_take + hush(1s) + talk(1.3s) + hush(300ms)
  with_session(raw, key_then_quit, () => {
    totals = "Wrote 2 clips for 2 lines. Discarded 0 takes."
    expect run_flat("--to 4") == listing(0, [
      totals,
      "1 item to check.",
      "Item 1. Check quit, script line 2, at 2 seconds. {near_edge} The words are: Do you want to quit?",
      "End of list.",
    ])
    expect run_flat("--to 4 --fixes clips/takes.txt", folder: "again")
      == listing(0, ["{totals} Applied 2 fixes.", "Nothing to check."])
  })
}

// There are pieces from 0.3 to 1.8 seconds, 2.2 to 3.3, 4.6 to 5.1, 5.4 to 5.9 and 7 to 7.5.
const among_others = concat([
  hush(300ms) + talk(1.5s),
  hush(400ms) + talk(1.1s),
  hush(1.3s) + talk(500ms),
  hush(300ms) + talk(500ms),
  hush(1.1s) + talk(500ms) + hush(300ms),
])

test "a clip is listed if speech before --from is close to it" with scenarios {
  with_session(among_others, key_then_quit, () => {
    expect run_flat("--from 2 --to 6.5") == listing(0, [
      "Wrote 2 clips for 2 lines. Discarded 0 takes.",
      "1 item to check.",
      "Item 1. Check key, script line 1, at 2 seconds. {near_edge} The words are: You found a key.",
      "End of list.",
    ])
  })
}

test "a pin that reaches outside the part is refused, and a drop isn't" with scenarios {
  with_session(among_others, key_then_quit, () => {
    options = "--from 2 --to 5.25 --fixes fixes"
    write_file("fixes", "key: 2.20 to 3.30\nquit: 4.60 to 5.90\n")
    expect run_flat(options) == refusal(
      2,
      "fixes line 2: the piece from 5.40 to 5.90 isn't in the part, so it can't be used",
    )
    expect read_file_bytes("clips/takes.txt") is none

    write_file("fixes", "key: 2.20 to 3.30\ndrop 4.60 to 5.90\n")
    expect run_flat(options).exit_code == 1
    expect read_file("clips/takes.txt") == "key: 2.20 to 3.30\ndrop 4.60 to 5.10\nquit: none\n"
  })
}

// Bad input

test "bad input is refused" with scenarios {
  with_session(render([]), two_lines, () => {
    expect run_command("x script clips --rate 8000") == refusal(2, "\"x\": no such file or folder")
    expect run_command("raw script clips").exit_code == 2
    expect run_command("raw script clips --rate 7999").exit_code == 2
    expect run_command("{command} --quiet-db -12").stderr.contains("has to be above")

    write_file("raw", "odd")
    expect run_command(command) == refusal(2, recording.Problem.half_sample.message)
    write_file("raw", wav.header(0, 8_000) else panic("an empty file fits"))
    expect run_command(command) == refusal(2, recording.Problem.is_wav.message)
    write_file("script", "a: One\nTwo")
    expect run_command(command)
      == refusal(2, "script line 2: expected a name, a colon and the words")
    write_file("script", "# Nothing yet")
    expect run_command(command) == refusal(2, "the script has no lines")
  })
}

test "nothing is written for a repeated name, or for half a sample" with scenarios {
  (raw, text, message) = each(
    (
      hush(100ms),
      "{key_line}\nKey: Another key.\n",
      "script line 3: an earlier line has the same name, ignoring case",
    ),
    (hush(100ms) + [' '], "{key_line}", recording.Problem.half_sample.message),
  )
  with_session(raw, text, () => {
    expect run_flat() == refusal(2, message)
    expect_nothing_saved("key.wav")
  })
}

// Saving the folder

test "a folder that has files in it is left alone" with scenarios {
  with_session(render(one_retake), two_lines, () => {
    write_file("clips/start.wav", "edited by hand")
    expect run_command(command) == refusal(3, "couldn't save the clips: clips: it already exists")
    expect read_file("clips/start.wav") == "edited by hand"
    expect read_file_bytes("clips/locked.wav") is none
  })
}

test "a second run leaves the first one's folder as it was" with scenarios {
  with_session(key_and_quit_takes + hush(400ms) + flat.click + hush(300ms), key_then_quit, () => {
    expect run_flat().exit_code == 0 and run_flat(folder: "untouched").exit_code == 0
    expect run_flat() == refusal(3, "couldn't save the clips: clips: it already exists")
    expect_same_files("untouched", ["key.wav", "quit.wav", "doubts.txt", "takes.txt"])
  })
}

test "an input that's named as the folder is left alone" with scenarios {
  with_session(render(one_retake), two_lines, () => {
    input = each("raw", "script")
    contents = read_file_bytes(input)
    expect run_command("raw script {input} --rate 8000").exit_code == 3
    expect read_file_bytes(input) == contents
  })
}

test "a clip that can't be written is named, and nothing is saved" with scenarios {
  name = "x".repeat(300)
  with_session(render(one_retake), two_lines.replace("locked:", "{name}:"), () => {
    expect run_command(command)
      == refusal(3, "couldn't save the clips: {name}.wav: the path or the operation is invalid")
    expect read_file_bytes("clips/start.wav") is none
  })
}

test "whatever fails, the folder is whole or isn't there" with scenarios {
  with_session(render(one_retake), two_lines, () => check_all_or_nothing(command))
}

test "a disk that fills up among many clips gets none, until there's room" with scenarios {
  with_many_lines(() => {
    room = each(0, 5_000, 40_000, 100_000, 180_000)
    scenarios.main_host().edit_disk((edit disk) => { disk.free_bytes = room })
    refused = run_command(command)
    expect refused.exit_code == 3 and refused.stderr.ends_with(": the disk is full\n")
    expect read_file_bytes("clips/line_0.wav") is none

    scenarios.main_host().edit_disk((edit disk) => { disk.free_bytes = 1 << 30 })
    expect run_command(command).exit_code == 0
    expect_clip("line_20", 7.9s, 8.25s)
  })
}

// A full disk is left to the test above. Here the simulation may cut the power at a flush and run
// the command again while the disk is still full, and then expect it to succeed.
test "whatever fails while many clips are written, the folder is whole or isn't there"
    with scenarios {
  set_time_limit(300s)
  with_many_lines(() => check_all_or_nothing(command, except: [:disk_full]))
}

test "two runs into one folder act as if one came after the other" with scenarios {
  with_session(render(one_retake), two_lines, () => {
    check_concurrent(command, "raw script clips --rate 9000", busy: ["busy"])
  })
}
