// Words takes.txt, which says what became of each piece in a form that can be passed back as
// fixes.
import ./align { Span, Timing }
import ./audio { time_range }
import ./session { Session }

pub fn text(split: Session) -> Text {
  reading = split.matched.reading
  var is_discarded = List.filled(split.timings.size, false)
  for span in reading.discards { is_discarded[span.first..span.end].fill(true) }

  var out = "", at: Size = 0, next_take = 0
  while at < split.timings.size {
    if reading.takes.get(next_take) is some(kept) and kept.span.first == at {
      out.add(clip_rows(split.lines[kept.line].name, split.timings[at..kept.span.end]))
      at = kept.span.end
      next_take += 1
    } else {
      label = if split.is_dropped(at) {
        "drop"
      } else if is_discarded[at] {
        "# Discarded"
      } else {
        "# Unused"
      }

      out.add(piece_row(label, split.timings[at]))
      at += 1
    }
  }

  with_clips = Set.of(split.clips.map(clip => clip.line))
  for index, line in split.lines {
    if not with_clips.has(index) { out.add("{line.name}: none\n") }
  }

  out
}

fn clip_rows(name: Str, pieces: [Timing]) -> Text {
  row = "{name}: {time_range(pieces[0].start, pieces[pieces.size - 1].end)}\n"
  if pieces.size == 1 { return row }
  row + pieces.map(piece => piece_row("# Piece", piece)).join("")
}

fn piece_row(label: Str, piece: Timing) -> Text { "{label} {time_range(piece.start, piece.end)}\n" }
