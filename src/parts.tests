import ./audio { seconds_in }
import ./cuts { Clip }
import ./doubts
import ./fixes
import ./report
import ./sketch { Event }
import ./spoken { three_pieces }
import ./takes
import ./trial { good, good_then_bad, one_line, two_lines }

// Reading --from and --to

fn of_ten_seconds(from: Str?, to: Str?) -> Range { parse(from, to, 80_000, 8_000) }

test "the times are written as in the fixes, and default to the recording's ends" {
  expect of_ten_seconds(none, none) == everything
  expect of_ten_seconds("02.50", "95") == ranges.parse("2.5 to 95", 8_000)
  expect of_ten_seconds(none, "6") == ranges.parse("0 to 6", 8_000)
  expect of_ten_seconds("6", none).end == everything.end
}

test "a time that's badly written is blamed on its option" {
  time = each("", " 1", "-1", "+1", "1.", ".5", "1.2.3", "1e3", "1,5", "1s", "0:01", "inf")
  expect of_ten_seconds(time, "9") fails :bad_from
  expect of_ten_seconds("0", time) fails :bad_to
}

test "the start has to be before the end, by however little" {
  expect of_ten_seconds("6", each("6", "6.0", "5.9")) fails :backward
  expect of_ten_seconds(none, "0.0") fails :backward
  expect of_ten_seconds("6.000000002", each("6.000000001", "6.0000000020")) fails :backward
  _ = of_ten_seconds("6.000000002", "6.0000000021")
}

test "only a start that's given has to be before the recording's end" {
  expect of_ten_seconds(each("10", "10.000000001", "99999999999999999999999"), none) fails :past_end
  _ = of_ten_seconds("9.999999999", "99999999999999999999999")
  expect parse("0", none, 0, 8_000) fails :past_end
  expect parse(none, none, 0, 8_000) == everything
  _ = parse(none, "1", 0, 8_000)
}

// The speech that a part uses

fn pieces_in(part: Str) -> List<Piece> {
  Part(trial.range(part), three_pieces, 8_000).passage.pieces
}

expect Part(everything, three_pieces, 8_000).pieces() == three_pieces
expect Part(everything, [], 8_000).pieces().is_empty()

test "a part holds a piece that sticks out by 0.1 seconds, and no more" {
  expect pieces_in("2.2 to 7.7") == three_pieces[1..]
  expect pieces_in("2.2000000001 to 7.7") == three_pieces[2..]
  expect pieces_in("2.2 to 7.6999999999") == three_pieces[1..2]
}

test "a part only holds a short piece if it has its middle" {
  expect pieces_in(each("0.38 to 1", "0 to 0.38")) == three_pieces[..1]
  expect pieces_in(each("0.381 to 1", "0 to 0.379")).is_empty()
}

test "a part in a pause, within a piece or after the last holds nothing" {
  expect pieces_in(each("1 to 2", "2.5 to 3.5", "3 to 7", "8 to 9")).is_empty()
}

// Returns the list and takes.txt.
fn split_part(events: [Event], text: Str, part: Str, fixes_text: Str? = none) -> (Text, Text) {
  found = trial.split(sketch.scan(events), text, part, fixes_text)
  (report.text(found), takes.text(found))
}

const one_good_clip = "Wrote 1 clip for 1 line. Discarded 0 takes.\nNothing to check.\n"

test "a better take outside the part isn't used, and a bad one there isn't counted" {
  bad = good + sketch.double_click
  events = good + bad + [:quiet(790ms), :speech(1.3s), :quiet(1s)] + bad + good
  expect split_part(events, one_line, "{each(5, 7)} to 9") == (one_good_clip, "a: 7.00 to 8.30\n")
}

test "a clip's quiet stops short of the speech outside the part" {
  events: List<Event> = [:speech(1s), :quiet(300ms), :speech(1s), :quiet(300ms), :speech(1s)]
  part = each("1.4 to 2.2", "1.3 to 2.3", "0.7 to 2.9")
  expect trial.split(sketch.scan(events), one_line, part).clips
    == [Clip { line: 0, start: sketch.samples(1.2s), end: sketch.samples(2.45s) }]
}

type PauseMs = Int where 250 <= it <= 2_000
type SpeechMs = Int where 210 <= it <= 3_000  // Anything shorter between two clicks is a rattle.
data Remark { pause: PauseMs, length: SpeechMs, is_marked: Bool }
type Remarks = List<Remark> where it.size <= 16

fn events_of(remarks: [Remark]) -> List<Event> {
  var events = List<Event>()
  for remark in remarks {
    events += [:quiet(1ms * remark.pause), :speech(1ms * remark.length)]
    if remark.is_marked { events += [Event.quiet(100ms)] + sketch.double_click }
  }

  events
}

const six_lines = "a: Go\nb: The door is locked.\nc: Find the key.\nd: No\ne: Turn left.\nf: Quit"

fn part_between(from: Int, to: Int) -> Text {
  "{seconds_in(from, sketch.rate)} to {seconds_in(to, sketch.rate)}"
}

test "other scripts, at any pace, leave a part's answer as it would be with silence around it" (
  earlier: Remarks,
  wanted: Remarks,
  later: Remarks,
) {
  (before, after) = (events_of(earlier), events_of(later))
  middle = [Event.quiet(2s)] + events_of(wanted) + [:quiet(2s)]
  from = sketch.scan(before).sample_count
  to = from + sketch.scan(middle).sample_count
  part = part_between(from, to)

  found = trial.split(sketch.scan(before + middle + after), six_lines, part)
  silence = before.map(event => Event.quiet(event.shape().0))
  alone = trial.split(sketch.scan(silence + middle), six_lines)
  expect found.clips == alone.clips and found.matched == alone.matched
  expect report.text(found) == report.text(alone)
  expect takes.text(found) == takes.text(alone)
}

type Thousandths = Int where 0 <= it <= 1_000

// Returns the samples that lie these shares of the way through a recording, in order.
fn samples_at(edges: (Thousandths, Thousandths), sample_count: Size) -> (Int, Int) {
  (sample_count * min(edges.0, edges.1) / 1_000, sample_count * max(edges.0, edges.1) / 1_000 + 1)
}

test "wherever a part's edges fall, its clips are whole, good and in it, and can be made again" (
  said: Remarks,
  edges: (Thousandths, Thousandths),
) {
  scan = sketch.scan(events_of(said))
  (from, to) = samples_at(edges, scan.sample_count)
  part = part_between(from, to)
  found = trial.split(scan, six_lines, part)

  leeway = sketch.samples(100ms)
  for at, speech in scan.sounds.filter(sound => sound.peak < sketch.click_level) {
    clip = found.clips.first_where(each => each.start < speech.end and speech.start < each.end)
      else continue
    expect clip.start <= speech.start and speech.end <= clip.end and not said[at].is_marked
    expect from - leeway <= speech.start and speech.end <= to + leeway
  }

  expect trial.split(scan, six_lines, part, takes.text(found)).clips == found.clips
  expect trial.split(scan, six_lines, part, "").clips == found.clips
}

// Clicks after the part

test "a double click after the part still discards the take in it" {
  events = good + sketch.double_click
  expect split_part(events, one_line, "0 to {each("1.5", "2", "3.1")}").1
    == "# Discarded 0.50 to 1.50\na: none\n"
}

test "a single click after the part casts doubt on its last clip, unless speech comes between" {
  expect split_part(good + [:click], one_line, "0 to 2").0.contains("you may have meant to discard")
  expect split_part(good + good + [:click], one_line, "0 to 2").0 == one_good_clip
}

// The second line is read from 3 to 5 seconds. Two mutters and a double click follow, after these
// pauses. The gap between lines is 1.5 seconds, so one of 900 ms looks like a gap too.
fn with_mutters(first: Duration, second: Duration) -> List<Event> {
  mutters: List<Event> = [:quiet(first), :speech(500ms), :quiet(second), :speech(500ms)]
  good_then_bad + mutters + [:quiet(300ms)] + sketch.double_click
}

test "a part that stops in the middle of a bad take has none of it used" {
  events = with_mutters(each(300ms, 890ms), each(300ms, 890ms))
  (listed, saved) = split_part(events, two_lines, "0 to {each("5", "5.5")}")
  expect listed.starts_with("Wrote 1 clip for 2 lines. Discarded 1 take.")
  expect saved == "a: 0.50 to 1.50\n# Discarded 3.00 to 5.00\nb: none\n"
}

test "after a gap, the bad take is judged to begin outside the part" {
  (first, second) = each((910ms, 300ms), (300ms, 910ms))
  expect split_part(with_mutters(first, second), two_lines, "0 to 5.1").1
    == "a: 0.50 to 1.50\nb: 3.00 to 5.00\n"
}

// Speech just outside the part

test "speech outside the part is close if it's less than a second from a clip, on either side" {
  pause = each(999ms, 1s)
  events: List<Event> = [:speech(1s), :quiet(pause), :speech(1s), :quiet(pause), :speech(1s)]
  expect split_part(events, one_line, each("1.5 to 3.5", "1.5 to 4.5", "0.5 to 3.5")).0
      .contains("close to it")
    == (pause < 1s)
}

test "wherever a part's edges fall, just the clips within a second of speech outside it are doubted" (
  said: Remarks,
  edges: (Thousandths, Thousandths),
) {
  scan = sketch.scan(events_of(said))
  (from, to) = samples_at(edges, scan.sample_count)
  part = part_between(from, to)
  found = trial.split(scan, six_lines, part)

  (leeway, second) = (sketch.samples(100ms), sketch.samples(1s))
  speech = scan.sounds.filter(sound => sound.peak < sketch.click_level)
  outside = speech.filter(sound => sound.start < from - leeway or to + leeway < sound.end)
  for index, reasons in doubts.find(found) {
    clip = found.clips[index]
    is_close = speech.any(
      own => clip.start <= own.start < clip.end
        and outside.any(other => max(other.start - own.end, own.start - other.end) < second)
    )
    expect (reasons.last()?.sentence.starts_with("Speech outside the part") else false) == is_close
  }

  expect not report.text(trial.split(scan, six_lines, part, takes.text(found)))
    .contains("close to it")
}

// Fixes in a part

test "a fix is compared with the same part, and can't pick a piece outside it" {
  events = good + good + good
  expect not split_part(events, one_line, "3 to 9", "drop 6 to 9").0.contains("A fix changed it.")
  (listed, saved) = split_part(events, one_line, "3 to 9", "drop 0 to 6")
  expect listed.contains("A fix changed it.") and saved == "drop 3.50 to 4.50\na: 6.50 to 7.50\n"
  expect split_part(
    events,
    one_line,
    "3 to 9",
    each("a: 0 to 2", "drop 0.5 to 1"),
  ) fails fixes.Error { number: 1, problem: :bad_range(:picks_nothing) }
}

test "a pin is refused just if its range has the middle of a piece outside the part, at either edge" {
  events = good + good + good  // The middles are at 1, 4 and 7 seconds.
  expect split_part(
    events,
    one_line,
    each("2 to 6", "1 to 7"),
    each("a: 0 to 5", "a: 3 to 8"),
  ) fails fixes.Error { number: 1, problem: :outside(_) }
  expect split_part(events, one_line, "2 to 6", each("a: 1 to 5", "a: 3 to 7")) fails fixes.Error {
    number: 1,
    problem: :outside(_),
  }

  expect split_part(events, one_line, "2 to 6", "a: 1.0001 to 6.9999").1 == "a: 3.50 to 4.50\n"
}

test "only a pin rescues the start of a bad take that ends outside the part" {
  events = with_mutters(300ms, 300ms)
  expect split_part(events, two_lines, "0 to 5.1", "b: 3 to 5").1
    == "a: 0.50 to 1.50\nb: 3.00 to 5.00\n"
  expect split_part(events, two_lines, "0 to 5.1", each("", "a: 0 to 2", "drop 3 to 5")).1
    == "a: 0.50 to 1.50\n# Discarded 3.00 to 5.00\nb: none\n"
}
