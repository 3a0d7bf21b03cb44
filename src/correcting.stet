// Obeys the fixes. The pins divide the sitting into *stretches*, and each is matched afresh,
// without its dropped pieces and the lines that are to have no clip.
//
// The matcher leans toward leaving out a stretch's last lines, as if the speaker had stopped early.
// That suits a pin on the first wrong clip of a shifted run, since it spares the clips before.
import ./align { Reading, Take }
import ./fixes { Fix }
import ./matching { Match }
import ./passages { Passage, Span }
import ./pieces { Piece }

pub type Choice = open | no_clip | pinned(Span)

pub data Correction {
  applied: List<Fix>,
  choices: List<Choice>,   // for each line
  is_dropped: List<Bool>,  // for each piece. The end of a bad take never is.
  close_calls: Set<Size>,  // the open lines that some other reading of their stretch suits
  changed: Set<Size>,      // the lines that have a take which they wouldn't get with no fixes
}

// Replaces the reading that was made with no fixes, but keeps its pace and its cost.
pub fn apply(
  applied: [Fix],
  edit matched: Match,
  passage: Passage,
  line_count: Size,
) -> Correction {
  proved require fixes.agree(applied)
  proved require every fix in applied {
    fix.fits(line_count, passage.size())
      and every at, piece in passage.pieces { not (piece.is_marked and fix.pins(at)) }
  }

  claim align.are_in_order(matched.reading.takes, passage.size(), line_count)
  claim result.applied == applied
  claim every fix in applied { fix.is_obeyed_by(matched.reading.takes) }

  // No take has a marked piece, and only a pin rescues one that's judged to be in a bad take.
  claim every kept in matched.reading.takes {
    every at in kept.span.first..kept.span.end {
      not passage.pieces[at].is_marked
        and (not passage.ends_bad_take(at) or applied.has(:pin(kept)))
    }
  }

  choices = choices_of(applied, line_count)
  is_dropped = find_dropped(applied, passage)
  var reading = Reading { cost: matched.reading.cost }, close_calls = Set<Size>()
  var open = List<Size>(), from: Size = 0
  for line, choice in choices {
    invariant from <= passage.size()
      and align.are_in_order(reading.takes, from, open.first() else line)
    invariant are_rising(open) and every each in open { each < line and choices[each] is :open }
    invariant every at, later in choices {
      if at >= line and later is :pinned(span) { from <= span.first }
    }

    invariant every at, earlier in choices {
      if at < line and earlier is :pinned(span) {
        any kept in reading.takes { kept.line == at and kept.span == span }
      }
    }

    invariant every kept in reading.takes {
      choices[kept.line] is not :no_clip
        and (applied.has(:pin(kept)) or is_clean(kept.span, passage, is_dropped))
    }

    match choice {
      :open => open.push(line)
      :no_clip => {}
      :pinned(span) => {
        stretch = Stretch(replace(edit open, []), from, span.first, passage, is_dropped)
        stretch.add_match(matched, edit reading, edit close_calls)
        reading.takes.push(Take { line, span })
        from = span.end
      }
    }
  }

  last = Stretch(open, from, passage.size(), passage, is_dropped)
  last.add_match(matched, edit reading, edit close_calls)
  prove every kept in reading.takes {
    kept.span.first < kept.span.end
      and (applied.has(:pin(kept)) or is_clean(kept.span, passage, is_dropped))
  }

  proof drops_are_obeyed(applied, reading.takes, passage, is_dropped, line_count)
  unfixed = Map.of(matched.reading.takes, kept => (kept.line, kept.span))
  moved = reading.takes.filter(kept => unfixed.get(kept.line) != kept.span)
  changed = Set.of(moved.map(kept => kept.line))
  matched.reading = reading
  Correction { applied, choices, is_dropped, close_calls, changed }
}

spec fn is_chosen(fix: Fix, choices: [Choice]) -> Bool {
  match fix {
    :pin(kept) => choices.get(kept.line) is some(:pinned(span)) and span == kept.span
    :no_clip(line) => choices.get(line) is some(:no_clip)
    :drop(_) => true
  }
}

spec fn are_rising(numbers: [Size]) -> Bool {
  every j in 0..numbers.size {
    every i in 0..j { numbers[i] < numbers[j] }
  }
}

// None of its pieces ends a bad take, or is dropped.
spec fn is_clean(span: Span, passage: Passage, is_dropped: [Bool]) -> Bool {
  every at in 0..passage.size() {
    if span.first <= at < span.end {
      not passage.ends_bad_take(at) and is_dropped.get(at) == false
    }
  }
}

fn choices_of(applied: [Fix], line_count: Size) -> List<Choice> {
  proved require fixes.agree(applied)
  claim result.size == line_count
  claim every fix in applied { is_chosen(fix, result) }
  claim every line, choice in result {
    if choice is :pinned(span) {
      any fix in applied {
        fix is :pin(kept) and kept.line == line and kept.span == span
      }
    }
  }

  var choices = List.filled(line_count, Choice.open)
  for fix in applied {
    match fix {
      :pin(kept) => choices[kept.line] = :pinned(kept.span)
      :no_clip(line) => choices[line] = :no_clip
      :drop(_) => {}
    }
  }

  choices
}

spec fn has_drops(is_dropped: [Bool], applied: [Fix], passage: Passage) -> Bool {
  is_dropped.size == passage.size() and every at in 0..passage.size() {
    is_picked = any fix in applied { fix is :drop(span) and span.first <= at < span.end }
    is_dropped[at] == (is_picked and not passage.ends_bad_take(at))
  }
}

fn find_dropped(applied: [Fix], passage: Passage) -> List<Bool> {
  claim has_drops(result, applied, passage)

  var is_dropped = List.filled(passage.size(), false)
  for fix in applied {
    :drop(span) = fix else continue
    for at in span.first..span.end { is_dropped[at] = not passage.ends_bad_take(at) }
  }

  is_dropped
}

proof fn drops_are_obeyed(
  applied: [Fix],
  takes: [Take],
  passage: Passage,
  is_dropped: [Bool],
  line_count: Size,
) {
  require fixes.agree(applied)
  require every fix in applied { fix.fits(line_count, passage.size()) }
  require every kept in takes {
    kept.span.first < kept.span.end
      and (applied.has(:pin(kept)) or is_clean(kept.span, passage, is_dropped))
  }

  require has_drops(is_dropped, applied, passage)
  claim every fix in applied {
    if fix is :drop(_) { fix.is_obeyed_by(takes) }
  }

  prove every fix in applied {
    every kept in takes {
      if fix is :drop(span) and kept.span.overlaps(span) {
        at = max(span.first, kept.span.first)
        passage.ends_bad_take(at) and is_dropped[at]
      }
    }
  }
}

type Stretch {
  lines: List<Size>,
  passage: Passage,
  places: List<Size>,  // where each of those pieces is in the whole sitting
}
  claim are_rising(@lines) and are_rising(@places) and @passage.size() == @places.size
  claim every at in 1..@places.size {
    @passage.follows_drop(at) or @places[at - 1] + 1 == @places[at]
  }

// The sitting's piece at this place is in the stretch, and isn't marked.
spec fn Stretch.can_use(self, place: Int) -> Bool {
  any at in 0..@places.size { @places[at] == place and not @passage.ends_bad_take(at) }
}

// Has what's left of the sitting's pieces `from..to`.
fn Stretch.new(
  take lines: List<Size>,
  from: Size,
  to: Size,
  sitting: Passage,
  is_dropped: [Bool],
) -> Stretch {
  proved require are_rising(lines), to <= sitting.size()
  claim result.lines == lines
  claim every index, place in result.places {
    from <= place < to
      and not is_dropped[place]
      and result.passage.ends_bad_take(index) == sitting.ends_bad_take(place)
  }

  var kept = List<Piece>(), pauses_at_drops = List<F64?>(), places = List<Size>()
  for at in from..to {
    if is_dropped[at] { continue }
    pause: F64? = if places.last() is some(last) and last + 1 < at {
      longest_pause(sitting, Span { first: last, end: at + 1 })
    } else {
      none
    }

    kept.push(sitting.pieces[at])
    pauses_at_drops.push(pause)
    places.push(at)
  }

  stops_in_bad_take =
    sitting.stops_in_bad_take and places.last() is some(last) and last + 1 == sitting.size()
  passage = Passage { pieces: kept, rate: sitting.rate, pauses_at_drops, stops_in_bad_take }
  Stretch { lines, passage, places }
}

fn longest_pause(passage: Passage, span: Span) -> F64 {
  var longest = 0.0
  for at in span.first + 1..span.end { longest = max(longest, passage.pause_before(at)) }
  longest
}

fn Stretch.add_match(self, unfixed: Match, edit reading: Reading, edit close_calls: Set<Size>) {
  if @places.is_empty() { return }

  expected = @lines.map(line => unfixed.expected[line])
  found = matching.match_stretch(@passage, expected, unfixed.boundary)
  Reading { takes, discards, extras, .. } = found.reading
  reading.takes += @takes_in_sitting(takes)
  reading.discards += discards.map(span => @in_sitting(span))
  reading.extras += extras.map(span => @in_sitting(span))
  for line in found.close_calls(@passage) { close_calls.add(@lines[line]) }
}

fn Stretch.takes_in_sitting(self, takes: [Take]) -> List<Take> {
  proved require align.are_in_order(takes, @passage.size(), @lines.size)
  proved require align.avoid_bad_ends(takes, @passage) and align.are_unbroken(takes, @passage)
  claim every index in 1..result.size { result[index].follows(result[index - 1]) }
  claim every kept in result {
    @lines.has(kept.line)
      and kept.span.first < kept.span.end
      and every place in kept.span.first..kept.span.end { @can_use(place) }
  }

  // Pieces with no drop between them are neighbors in the sitting too.
  prove every kept in takes {
    every place in @places[kept.span.first]..@places[kept.span.end - 1] + 1 { @can_use(place) }
  }

  takes.map(kept => Take { line: @lines[kept.line], span: @in_sitting(kept.span) })
}

// A discard or an extra then includes any dropped pieces between its ends.
fn Stretch.in_sitting(self, span: Span) -> Span {
  Span { first: @places[span.first], end: @places[span.end - 1] + 1 }
}
