import ./sketch { Event }
import ./trial

fn report_on(events: [Event], script_text: Str, fixes: Str? = none) -> List<Text> {
  listed = text(trial.split(sketch.scan(events), script_text, fixes: fixes))
  listed.lines().map(row => "{row}")
}

// Says pieces of these lengths, with two seconds around each.
fn spaced(lengths: [Duration]) -> List<Event> {
  var events: List<Event> = [:quiet(2s)]
  for length in lengths { events += [:speech(length), :quiet(2s)] }
  events
}

test "lists a line that's missing, and shares one item among several" {
  expect report_on(spaced([1s]), "a (9s): Ay\nb (1s): Bee\n\nc (9s): Sea\nd (9s): Dee") == [
    "Wrote 1 clip for 4 lines. Discarded 0 takes.",
    "Few pauses were found. If you read the whole script, raise the quiet level.",
    "3 items to check.",
    "Item 1. No clip for a, script line 1. The words are: Ay",
    "Item 2. No clips for 2 lines, from c, script line 4, to d, script line 5.",
    "Item 3. Check b, script line 2, at 2 seconds."
      + " A different choice of pauses fits nearly as well. The words are: Bee",
    "End of list.",
  ]
}

test "lists doubtful clips, and then speech that wasn't used" {
  expect report_on(spaced([1s, 60s, 8s, 2s]), "a (1s): Ay\nb (8s): Bee\nc (1s): Sea\tside") == [
    "Wrote 3 clips for 3 lines. Discarded 0 takes.",
    "2 items to check.",
    "Item 1. Check c, script line 3, at 1 minute 17 seconds. It is much longer than expected."
      + " The words are: Sea side",
    "Item 2. Unused sound at 5 seconds, after a. It lasts 60.0 seconds.",
    "End of list.",
  ]
}

test "lists a remark that comes before the first line" {
  expect report_on(spaced([30s, 1s]), "a (1s): Ay")[2]
    == "Item 1. Unused sound at 2 seconds, before any clip. It lasts 30.0 seconds."
}

test "lists a second take of a line, even if a bad take of the next line follows" {
  events = spaced([1s, 1.1s, 3s]) + sketch.double_click + spaced([3s, 2s])
  listed = report_on(events, "a (1s): Ay\nb (3s): Bee\nc (2s): Sea")
  expect listed.any(
    row => row.contains("Unused sound at 5 seconds, after a. It lasts 1.1 seconds.")
  )
}

test "dropped speech is left out of the unused sound around it" {
  is_discarded = each(false, true)
  ending = if is_discarded { spaced([1s]) + sketch.double_click } else { [] }
  note = if is_discarded { " It was discarded with the take after it." } else { "" }
  expect report_on(spaced([1s, 2s, 3s]) + ending, "a: Ay", "a: none\ndrop 5 to 7")[3..] == [
    "Item 2. Unused sound at 2 seconds, before any clip. It lasts 1.0 seconds.{note}",
    "Item 3. Unused sound at 9 seconds, before any clip. It lasts 3.0 seconds.{note}",
    "End of list.",
  ]
}

type Seconds = Int where 1 <= it <= 4
type Takes = List<(Seconds, Bool)> where it.size <= 12

test "of takes that are evenly spaced, each is marked, in a clip or listed as unused" (
  takes: Takes,
) {
  var events = List<Event>()
  for (seconds, is_marked) in takes {
    events += [:quiet(10s), :speech(1s * seconds)]
    if is_marked {
      events.push(:quiet(300ms))
      events += sketch.double_click
    }
  }

  split = trial.split(sketch.scan(events), "a (1s): Ay\nb (3s): Bee\nc (2s): Sea\nd (4s): Dee")
  listed = text(split)
  var told = split.matched.reading.takes.map(kept => kept.span)
  for first in 0..takes.size {
    for end in first + 1..=takes.size {
      if listed.contains(extra_item(split, Span { first, end })) { told.push(Span { first, end }) }
    }
  }

  for at, (_, is_marked) in takes {
    expect told.count(span => span.first <= at < span.end) == if is_marked { 0 } else { 1 }
  }
}

test "says so if there's no speech" {
  expect report_on([], "a: Ay")[1]
    == "No speech was found. If the recording is soft, lower the quiet level."
}

expect spoken_time(0.9) == "the start"
expect spoken_time(120.0) == "2 minutes"
expect spoken_time(3_723.9) == "1 hour 2 minutes 3 seconds"
