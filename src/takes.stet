// Words takes.txt, which says what became of each piece in a form that can be passed back as
// fixes.
import ./audio { time_range }
import ./passages { Passage, Span }
import ./session { Session }

pub fn text(split: Session) -> Text {
  reading = split.matched.reading
  var is_discarded = List.filled(split.part.passage.size(), false)
  for span in reading.discards { is_discarded[span.first..span.end].fill(true) }

  var out = "", at: Size = 0, next_take = 0
  while at < split.part.passage.size() {
    if reading.takes.get(next_take) is some(kept) and kept.span.first == at {
      out.add(clip_rows(split.lines[kept.line].name, kept.span, split.part.passage))
      at = kept.span.end
      next_take += 1
    } else {
      label = if split.is_dropped(at) {
        "drop"
      } else if is_discarded[at] {
        "# Discarded"
      } else {
        "# Unused"
      }

      out.add(piece_row(label, at, split.part.passage))
      at += 1
    }
  }

  with_clips = Set.of(split.clips.map(clip => clip.line))
  for index, line in split.lines {
    if not with_clips.has(index) { out.add("{line.name}: none\n") }
  }

  out
}

fn clip_rows(name: Str, span: Span, passage: Passage) -> Text {
  var rows = row("{name}:", span, passage)
  if span.end - span.first > 1 {
    for at in span.first..span.end { rows.add(piece_row("# Piece", at, passage)) }
  }

  rows
}

fn piece_row(label: Str, at: Size, passage: Passage) -> Text {
  row(label, Span { first: at, end: at + 1 }, passage)
}

fn row(label: Str, span: Span, passage: Passage) -> Text {
  "{label} {time_range(passage.start_of(span.first), passage.end_of(span.end - 1))}\n"
}
