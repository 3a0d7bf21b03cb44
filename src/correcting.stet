// Obeys the fixes. The pins divide the sitting into *stretches*, and each is matched afresh,
// without its dropped phrases and the lines that are to have no clip.
//
// The matcher leans toward leaving out a stretch's last lines, as if the speaker had stopped early.
// That suits a pin on the first wrong clip of a shifted run, since it spares the clips before.
import ./align { Reading, Span, Take, Timing }
import ./fixes { Fix }
import ./matching { Match }

pub type Choice = open | no_clip | pinned(Span)

pub data Correction {
  applied: List<Fix>,
  choices: List<Choice>,   // for each line
  is_dropped: List<Bool>,  // for each phrase. A marked one never is.
  close_calls: Set<Size>,  // the open lines that some other reading of their stretch suits
  changed: Set<Size>,      // the lines that have a take which they wouldn't get with no fixes
}

// Replaces the reading that was made with no fixes, but keeps its pace and its cost.
pub fn apply(
  applied: [Fix],
  edit matched: Match,
  phrases: [Timing],
  line_count: Size,
) -> Correction {
  choices = choices_of(applied, line_count)
  is_dropped = find_dropped(applied, phrases)
  var reading = Reading { cost: matched.reading.cost }, close_calls = Set<Size>()
  var open = List<Size>(), from: Size = 0
  for line, choice in choices {
    match choice {
      :open => open.push(line)
      :no_clip => {}
      :pinned(span) => {
        stretch = Stretch(replace(edit open, []), from, span.first, phrases, is_dropped)
        stretch.add_match(matched, edit reading, edit close_calls)
        reading.takes.push(Take { line, span })
        from = span.end
      }
    }
  }

  last = Stretch(open, from, phrases.size, phrases, is_dropped)
  last.add_match(matched, edit reading, edit close_calls)
  unfixed = Map.of(matched.reading.takes, kept => (kept.line, kept.span))
  moved = reading.takes.filter(kept => unfixed.get(kept.line) != kept.span)
  changed = Set.of(moved.map(kept => kept.line))
  matched.reading = reading
  Correction { applied, choices, is_dropped, close_calls, changed }
}

fn choices_of(applied: [Fix], line_count: Size) -> List<Choice> {
  var choices = List.filled(line_count, Choice.open)
  for fix in applied {
    match fix {
      :pin(kept) => choices[kept.line] = :pinned(kept.span)
      :no_clip(line) => choices[line] = :no_clip
      :drop(_) => {}
    }
  }

  choices
}

fn find_dropped(applied: [Fix], phrases: [Timing]) -> List<Bool> {
  var is_dropped = List.filled(phrases.size, false)
  for fix in applied {
    :drop(span) = fix else continue
    for at in span.first..span.end { is_dropped[at] = not phrases[at].is_marked }
  }

  is_dropped
}

type Stretch {
  lines: List<Size>,
  phrases: List<Timing>,
  places: List<Size>,  // where each of those phrases is in the whole sitting
}

// Has what's left of the sitting's phrases `from..to`.
fn Stretch.new(
  take lines: List<Size>,
  from: Size,
  to: Size,
  sitting: [Timing],
  is_dropped: [Bool],
) -> Stretch {
  var phrases = List<Timing>(), places = List<Size>()
  for at in from..to {
    if is_dropped[at] { continue }
    pause_at_drop: F64? = if places.last() is some(last) and last + 1 < at {
      longest_pause(sitting[last..at + 1])
    } else {
      none
    }

    phrases.push(Timing { ..sitting[at], pause_at_drop })
    places.push(at)
  }

  Stretch { lines, phrases, places }
}

fn longest_pause(phrases: [Timing]) -> F64 {
  var longest = 0.0
  for at in 1..phrases.size { longest = max(longest, align.pause_before(phrases, at)) }
  longest
}

fn Stretch.add_match(self, unfixed: Match, edit reading: Reading, edit close_calls: Set<Size>) {
  if @phrases.is_empty() { return }

  expected = @lines.map(line => unfixed.expected[line])
  found = matching.match_stretch(@phrases, expected, unfixed.boundary)
  Reading { takes, discards, extras, .. } = found.reading
  reading.takes += takes.map(kept => Take { line: @lines[kept.line], span: @in_sitting(kept.span) })
  reading.discards += discards.map(span => @in_sitting(span))
  reading.extras += extras.map(span => @in_sitting(span))
  for line in found.close_calls(@phrases) { close_calls.add(@lines[line]) }
}

// A discard or an extra then includes any dropped phrases between its ends.
fn Stretch.in_sitting(self, span: Span) -> Span {
  Span { first: @places[span.first], end: @places[span.end - 1] + 1 }
}
