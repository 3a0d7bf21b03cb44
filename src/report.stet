// Words the list of doubtful matches for a screen reader. The totals come first, each item is one
// line that begins with what it's about, and there are no columns, symbols or abbreviations.
import printf
import ./doubts { Doubt }
import ./passages { Passage, Span }
import ./script { Line }
import ./session { Session }

// The text has an item for each gap, and so for each line that has no clip.
pub spec fn lists_missing_lines(text: Str, split: Session) -> Bool {
  every gap in find_gaps(split) { text.contains(missing_item(split.lines[gap.first..gap.end])) }
}

pub fn text(split: Session) -> Text {
  claim lists_missing_lines(result, split)

  gaps = find_gaps(split)
  items = gaps.map(gap => missing_item(split.lines[gap.first..gap.end])) + other_items(split)

  var out = "Wrote {split.clips.size.with_noun("clip")} for {split.lines.size.with_noun("line")}."
  out.add(" Discarded {split.matched.reading.discards.size.with_noun("take")}.")
  if split.correction is some(made) {
    out.add(" Applied {made.applied.size.with_noun("fix", "fixes")}.")
  }

  out.add("\n")
  if level_advice(split) is some(advice) { out.add("{advice}\n") }
  if items.is_empty() { return out + "Nothing to check.\n" }

  out.add("{items.size.with_noun("item")} to check.\n")
  add_numbered(edit out, items)
  out
}

fn add_numbered(edit out: Text, items: [Text]) {
  claim every item in items { out.contains(item) }

  for index, item in items {
    invariant every earlier in items[..index] { out.contains(earlier) }

    out.add("Item {index + 1}. {item}\n")
  }

  out.add("End of list.\n")
}

fn other_items(split: Session) -> List<Text> {
  var items = List<Text>()
  for index, found in doubts.find(split) {
    if not found.is_empty() { items.push(doubtful_item(split, index, found)) }
  }

  for span in without_drops(split.matched.reading.extras, split) {
    items.push(extra_item(split, span))
  }

  for span in without_drops(doubts.swept_up(split), split) {
    items.push("{extra_item(split, span)} It was discarded with the take after it.")
  }

  left_out = split.part.left_out()
  items + List.filled_by(left_out.size(), at => left_out_item(left_out, at))
}

// Returns what's left of each span between its dropped pieces.
fn without_drops(spans: [Span], split: Session) -> List<Span> {
  var rest = List<Span>()
  for span in spans {
    var first = span.first
    for end in span.first..=span.end {
      if end < span.end and not split.is_dropped(end) { continue }
      if first < end { rest.push(Span { first, end }) }
      first = end + 1
    }
  }

  rest
}

// The usual cause of a session that matches badly is a quiet level that doesn't suit the room.
fn level_advice(split: Session) -> Str? {
  piece_count = split.part.passage.size() + split.part.left_out().size()
  if piece_count == 0 {
    return "No speech was found. If the recording is soft, lower the quiet level."
  }

  if piece_count * 2 < split.lines.size {
    return "Few pauses were found. If you read the whole script, raise the quiet level."
  }

  none
}

// The script's lines `first..end`.
data Gap { first: Size, end: Size }

spec fn Gap.has(self, line: Int) -> Bool { @first <= line < @end }

// Neighboring lines share a gap, so that nobody has to listen to a whole unread page.
fn find_gaps(split: Session) -> List<Gap> {
  claim every gap in result { gap.first < gap.end <= split.lines.size }

  // Each line has a clip or is in a gap, and never both.
  claim every line in 0..split.lines.size {
    split.has_clip(line) != any gap in result { gap.has(line) }
  }

  var gaps = List<Gap>(), next: Size = 0
  for at, clip in split.clips {
    invariant next == if at == 0 { 0 } else { split.clips[at - 1].line + 1 }
    invariant every gap in gaps { gap.first < gap.end <= next }
    invariant every i in 0..at {
      split.clips[i].line < next and every gap in gaps { not gap.has(split.clips[i].line) }
    }

    invariant every line in 0..next {
      split.has_clip(line) or any gap in gaps { gap.has(line) }
    }

    if next < clip.line { gaps.push(Gap { first: next, end: clip.line }) }
    next = clip.line + 1
  }

  if next < split.lines.size { gaps.push(Gap { first: next, end: split.lines.size }) }
  gaps
}

fn missing_item(lines: [Line]) -> Text {
  require lines.size > 0
  claim result.starts_with("No clip")
  claim result.contains(lines[0].name) and result.contains(lines[lines.size - 1].name)

  if lines is [line] { return "No clip for {label(line)}. {quote(line)}" }
  "No clips for {lines.size.with_noun("line")}, from {label(lines[0])}, to {label(lines[lines.size - 1])}."
}

fn doubtful_item(split: Session, index: Size, found: [Doubt]) -> Text {
  kept = split.matched.reading.takes[index]
  line = split.lines[kept.line]
  start = spoken_time(split.part.passage.start_of(kept.span.first))
  "Check {label(line)}, at {start}. {found.map(doubt => doubt.sentence).join(" ")} {quote(line)}"
}

fn extra_item(split: Session, span: Span) -> Text {
  start = spoken_time(split.part.passage.start_of(span.first))
  previous = split.matched.reading.takes.last_where(kept => kept.span.end <= span.first)
  place = if previous is some(kept) {
    "after {split.lines[kept.line].name}"
  } else {
    "before any clip"
  }

  "Unused sound at {start}, {place}. It lasts {split.part.passage.length_of(span).to_fixed(1)} seconds."
}

fn left_out_item(left_out: Passage, at: Size) -> Text {
  length = left_out.length_of(Span { first: at, end: at + 1 })
  "Speech at {spoken_time(left_out.start_of(at))} was left out, since it runs outside the part."
    + " It lasts {length.to_fixed(1)} seconds."
}

fn label(line: Line) -> Text { "{line.name}, script line {line.number}" }

fn quote(line: Line) -> Text {
  "The words are: {printf.replace_control_chars(line.words.replace("\t", " "))}"
}

// A screen reader would say "1:02:03" as a time of day.
fn spoken_time(position: F64) -> Text {
  seconds = position.floor().to_int() else panic("a position is finite")
  parts = [(seconds / 3600, "hour"), (seconds / 60 % 60, "minute"), (seconds % 60, "second")]
  words = parts.filter(((count, _)) => count > 0).map(((count, unit)) => count.with_noun(unit))
  if words.is_empty() { "the start" } else { words.join(" ") }
}
