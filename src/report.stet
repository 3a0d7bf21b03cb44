// Words the list of doubtful matches for a screen reader. The totals come first, each item is one
// line that begins with what it's about, and there are no columns, symbols or abbreviations.
import printf
import ./align { Span }
import ./doubts { Doubt }
import ./script { Line }
import ./session { Session }

pub fn text(split: Session) -> Text {
  var items = missing_items(split)
  for index, found in doubts.find(split) {
    if not found.is_empty() { items.push(doubtful_item(split, index, found)) }
  }

  for span in split.matched.reading.extras { items.push(extra_item(split, span)) }

  var out = "Wrote {split.clips.size.with_noun("clip")} for {split.lines.size.with_noun("line")}."
  out.add(" Discarded {split.matched.reading.discards.size.with_noun("take")}.\n")
  if level_advice(split) is some(advice) { out.add("{advice}\n") }
  if items.is_empty() { return out + "Nothing to check.\n" }

  out.add("{items.size.with_noun("item")} to check.\n")
  for index, item in items { out.add("Item {index + 1}. {item}\n") }
  out + "End of list.\n"
}

// The usual cause of a session that matches badly is a quiet level that doesn't suit the room.
fn level_advice(split: Session) -> Str? {
  if split.timings.is_empty() {
    return "No speech was found. If the recording is soft, lower the quiet level."
  }

  if split.timings.size * 2 < split.lines.size {
    return "Few pauses were found. If you read the whole script, raise the quiet level."
  }

  none
}

// Neighboring lines share an item, so that nobody has to listen to a whole unread page.
fn missing_items(split: Session) -> List<Text> {
  var items = List<Text>(), next = 0
  for clip in split.clips {
    if next < clip.line { items.push(missing_item(split.lines[next..clip.line])) }
    next = clip.line + 1
  }

  if next < split.lines.size { items.push(missing_item(split.lines[next..])) }
  items
}

fn missing_item(lines: [Line]) -> Text {
  if lines is [line] { return "No clip for {label(line)}. {quote(line)}" }
  "No clips for {lines.size.with_noun("line")}, from {label(lines[0])}, to {label(lines[lines.size - 1])}."
}

fn doubtful_item(split: Session, index: Size, found: [Doubt]) -> Text {
  kept = split.matched.reading.takes[index]
  line = split.lines[kept.line]
  start = spoken_time(split.timings[kept.span.first].start)
  "Check {label(line)}, at {start}. {found.map(doubt => doubt.sentence).join(" ")} {quote(line)}"
}

fn extra_item(split: Session, span: Span) -> Text {
  start = spoken_time(split.timings[span.first].start)
  previous = split.matched.reading.takes.last_where(kept => kept.span.end <= span.first)
  place = if previous is some(kept) {
    "after {split.lines[kept.line].name}"
  } else {
    "before any clip"
  }

  "Unused sound at {start}, {place}. It lasts {span.seconds(split.timings).to_fixed(1)} seconds."
}

fn label(line: Line) -> Text { "{line.name}, script line {line.number}" }

fn quote(line: Line) -> Text {
  "The words are: {printf.replace_control_chars(line.words.replace("\t", " "))}"
}

// A screen reader would say "1:02:03" as a time of day.
fn spoken_time(position: F64) -> Text {
  seconds = position.floor().to_int() else panic("a position is finite")
  parts = [(seconds / 3600, "hour"), (seconds / 60 % 60, "minute"), (seconds % 60, "second")]
  words = parts.filter(((count, _)) => count > 0).map(((count, unit)) => count.with_noun(unit))
  if words.is_empty() { "the start" } else { words.join(" ") }
}
