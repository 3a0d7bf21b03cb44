import ./fixes
import ./report
import ./sketch { Event, double_click }
import ./trial

fn takes_of(events: [Event], script_text: Str) -> Text {
  text(trial.split(sketch.scan(events), script_text))
}

test "lists clips, their pieces and all other speech in order of time" {
  remark: List<Event> = [:quiet(1s), :speech(30s), :quiet(2s)]
  halves: List<Event> = [:speech(1s), :quiet(300ms), :speech(1s), :quiet(2s)]
  events = remark + [:speech(1s), :quiet(2s)] + halves + double_click + [:quiet(1s)] + halves
  expect takes_of(events, "Open (1s): Open\ndoor (2.3s): Locked. Sorry.").lines() == [
    "# Unused 1.00 to 31.00",
    "Open: 33.00 to 34.00",
    "# Discarded 36.00 to 37.00",
    "# Discarded 37.30 to 38.30",
    "door: 41.51 to 43.81",
    "# Piece 41.51 to 42.51",
    "# Piece 42.81 to 43.81",
  ]
}

test "ends with the lines that have no clip, in script order" {
  events: List<Event> = [:quiet(3_600.004s), :speech(992ms), :quiet(1s)]
  expect takes_of(events, "z (9s): Zed\nb (1s): Bee\na (9s): Ay")
    == "b: 3600.00 to 3601.00\nz: none\na: none\n"
  expect takes_of([], "a: Ay") == "a: none\n"
}

type PauseMs = Int where 250 <= it <= 2_000
type SpeechMs = Int where 210 <= it <= 2_000  // Anything shorter between two clicks is a rattle.
type Said = List<(PauseMs, SpeechMs, Ending)> where 1 <= it.size <= 12
type Ending = pause | breath | smack | clicks

table events_of(ending: Ending) -> List<Event> {
  :pause  => []
  :breath => [:quiet(300ms), :breath(300ms)]
  :smack  => [:quiet(300ms), :tick]
  :clicks => [Event.quiet(100ms), :click, :quiet(150ms), :click]
}

type LineIndex = Int where 0 <= it < 5
type PieceCount = Int where 1 <= it <= 3
type Kind = pin | no_clip | drop
data Wish { kind: Kind, line: LineIndex, first: u8, count: PieceCount }
type Wishes = List<Wish> where it.size <= 8

const five_lines = "l0: Go\nl1: The door is locked.\nl2 (3s): Roar\nl3: No\nl4: Find the key."

test "any fixes are obeyed or rightly refused, and takes.txt then gives the same clips" (
  said: Said,
  wishes: Wishes,
) {
  set_time_limit(120s)
  var events = List<Event>(), pieces = List<(Int, Int)>()
  for (pause, length, ending) in said {
    events += [:quiet(1ms * pause), :speech(1ms * length)]
    end = sketch.scan(events).sample_count
    pieces.push((end - sketch.samples(1ms * length), end))
    events += events_of(ending)
  }

  // Each wish is added to the file, unless it has to be refused.
  scan = sketch.scan(events)
  var file = "", fixed = Map<Int, List<Int>>(), dropped = List<Int>()
  for wish in wishes {
    first = Int(wish.first) % pieces.size
    picked = List.filled_by(min(wish.count, pieces.size - first), at => first + at)
    range = "{F64(pieces[first].0) / 8_000.0} to {F64(pieces[first + picked.size - 1].1) / 8_000.0}"
    (row, is_allowed) = match wish.kind {
      :no_clip => ("l{wish.line}: none\n", not fixed.has(wish.line))
      :drop => ("drop {range}\n", not fixed.any((_, held) => held.any(at => picked.has(at))))
      :pin => (
        "l{wish.line}: {range}\n",
        not fixed.has(wish.line)
          and picked.all(at => said[at].2 is not :clicks and not dropped.has(at))
          and fixed.all((line, held) => held.all(at => if line < wish.line {
            at < first
          } else {
            at >= first + picked.size
          })),
      )
    }

    if not is_allowed {
      expect trial.split(scan, five_lines, fixes: file + row) fails fixes.Error { .. }
      continue
    }

    file += row
    match wish.kind {
      :pin => fixed[wish.line] = picked
      :no_clip => fixed[wish.line] = []
      :drop => dropped += picked
    }
  }

  split = trial.split(scan, five_lines, fixes: file)
  var held = List.filled(split.lines.size, List<Int>())
  for at, (start, end) in pieces {
    clip = split.clips.first_where(each => each.start < end and start < each.end) else continue
    expect clip.start <= start and end <= clip.end
    expect said[at].2 is not :clicks and not dropped.has(at)
    held[clip.line].push(at)
  }

  for line, wanted in fixed { expect held[line] == wanted }

  unfixed = trial.split(scan, five_lines).clips
  expect report.text(split).count("A fix changed it.")
    == split.clips.count(clip => not fixed.has(clip.line) and not unfixed.has(clip))

  saved = text(split)
  expect saved.count("drop ") == Set.of(dropped).count(at => said[at].2 is not :clicks)
  expect trial.split(scan, five_lines, fixes: saved).clips == split.clips
}
