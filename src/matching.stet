// Matches pieces to lines for a speaker whose habits aren't known. It guesses how fast they talk
// and how long they wait between lines, finds the best reading, and then improves the guess from
// that reading.
import ./align { Reading, Span, Take, Timing }
import ./script { Line }

// These stand in where a session gives nothing to measure.
const usual_pace = 1.0
const usual_gap = 1.2

const first_paces = [0.65, 0.85, 1.1, 1.45]
const refinements = 2

// Pauses shorter than this share of a typical gap between lines are more likely within a line.
const boundary_share = 0.6

// Fewer takes than this say too little about the speaker, and would just be fitted.
const min_takes_to_measure = 5

// For a line that's expected to take more seconds than this, a scrap is likely a false start.
const max_short_line = 1.0

data Speaker {
  pace: F64,  // how many times longer than its estimate a line takes
  gap: F64,   // the typical pause between lines, in seconds
}

pub data Match {
  reading: Reading,
  expected: List<F64>,  // each line's length at this speaker's pace, in seconds
  boundary: F64,        // the pause that's as likely within a line as between two, in seconds
}

// The takes follow the script, don't overlap, have no marked piece and run across no drop.
pub spec fn Match.is_usable(self, pieces: [Timing], line_count: Int) -> Bool {
  align.are_in_order(@reading.takes, pieces.size, line_count)
    and align.are_unmarked(@reading.takes, pieces)
    and align.are_unbroken(@reading.takes, pieces)
}

pub fn Match.close_calls(self, pieces: [Timing]) -> Set<Size> {
  align.close_calls(pieces, @expected, @boundary, @reading)
}

pub fn match_lines(pieces: [Timing], lines: [Line]) -> Match {
  claim result.is_usable(pieces, lines.size)

  var found = match_speaker(pieces, lines)
  found.spare_short_lines(pieces, lines.size)
  found
}

// Returns the pieces of the part that the user chose, and their match. If the part stops in the
// middle of a bad take, its last piece is marked, to stand for the rest of that take.
pub fn match_part(sitting: [Timing], part: Span, lines: [Line]) -> (List<Timing>, Match) {
  require part.first <= part.end <= sitting.size
  claim result.0.size == part.end - part.first and result.1.is_usable(result.0, lines.size)
  claim every at, piece in result.0 {
    if sitting[part.first + at].is_marked { piece.is_marked }
  }

  var pieces = copy sitting[part.first..part.end]
  var found = match_lines(pieces, lines)
  if edit pieces.last() is some(last)
      and not last.is_marked
      and runs_on_to_marker(sitting, part.end, found.boundary) {
    last.is_marked = true
    found = match_lines(pieces, lines)
  }

  (pieces, found)
}

// Whether the speech before `next` goes on to a double click, with no gap between lines on the way.
fn runs_on_to_marker(pieces: [Timing], next: Size, boundary: F64) -> Bool {
  for at in next..pieces.size {
    if align.pause_before(pieces, at) >= boundary { break }
    if pieces[at].is_marked { return true }
  }

  false
}

// Matches a stretch of the part, where the speaker's habits are already known from the whole.
pub fn match_stretch(pieces: [Timing], expected: List<F64>, boundary: F64) -> Match {
  claim result.is_usable(pieces, expected.size)

  (_, reading) = align.best_of(pieces, [expected], boundary)
  var found = Match { reading, expected, boundary }
  found.spare_short_lines(pieces, expected.size)
  found
}

fn match_speaker(pieces: [Timing], lines: [Line]) -> Match {
  claim result.is_usable(pieces, lines.size)

  gap = first_gap(pieces, lines.size)
  if min(pieces.size, lines.size) < min_takes_to_measure {
    return best_match([usual_pace], gap, pieces, lines)
  }

  var best = best_match(first_paces, gap, pieces, lines)
  var tried: Speaker? = none
  for _ in 0..refinements {
    speaker = measure(best.reading.takes, pieces, lines) else break
    if speaker == tried { break }  // The match would be the same.
    tried = speaker
    best = best_match([speaker.pace], speaker.gap, pieces, lines)
  }

  best
}

// Returns the match at whichever of these paces fits best.
fn best_match(paces: [F64], gap: F64, pieces: [Timing], lines: [Line]) -> Match {
  claim result.is_usable(pieces, lines.size)

  guesses = paces.map(pace => lines.map(line => match line.length {
    :given(length) => length.float_seconds()
    :estimated(length) => length.float_seconds() * pace
  }))

  boundary = gap * boundary_share
  (best, reading) = align.best_of(pieces, guesses, boundary)
  Match { reading, expected: guesses[best], boundary }
}

// A quick word may fit its line so badly that it's cheaper to discard it with the bad take after
// it. This gives it back. The reading keeps the cheapest one's cost, so each such line is a close
// call.
fn Match.spare_short_lines(edit self, pieces: [Timing], line_count: Size) {
  proved require @is_usable(pieces, line_count)
  claim @is_usable(pieces, line_count)

  swept = @swept_spans(pieces)
  var index: Size = 0  // of the first take that isn't of an earlier line
  for line in 0..line_count {
    invariant @is_usable(pieces, line_count) and index <= @reading.takes.size
    invariant if index > 0 { @reading.takes[index - 1].line < line }
    invariant if index < @reading.takes.size { line <= @reading.takes[index].line }

    expected = @expected[line]
    next = @reading.takes.get(index)
    if next?.line == line {
      index += 1
    } else if expected <= max_short_line {
      from = if index == 0 { 0 } else { @reading.takes[index - 1].span.end }
      to = next?.span.first else pieces.size
      in_place = swept.filter(each => from <= each.first and each.end <= to)
      span = likeliest_take(in_place, expected, pieces) else continue
      @reading.takes.insert(index, Take { line, span })
      @stop_discarding(span)
      index += 1
    }
  }
}

spec fn can_be_kept(span: Span, pieces: [Timing]) -> Bool {
  span.first < span.end <= pieces.size and every at in span.first..span.end {
    not pieces[at].is_marked and (at == span.first or not pieces[at].follows_drop())
  }
}

// Divides each discard at the pauses that look like gaps between lines, and leaves out its last
// span, which is marked. The rest are divided at drops too.
fn Match.swept_spans(self, pieces: [Timing]) -> List<Span> {
  claim every span in result { can_be_kept(span, pieces) }

  var spans = List<Span>()
  for discard in @reading.discards {
    var first = discard.first, end = discard.first, before_last_gap = spans.size
    while not pieces[end].is_marked {
      invariant first <= end and every at in first..end { not pieces[at].is_marked }
      invariant every at, piece in pieces {
        if first < at <= end { not piece.follows_drop() }
      }

      end += 1
      is_gap = align.pause_before(pieces, end) >= @boundary
      if is_gap or pieces[end].follows_drop() {
        spans.push(Span { first, end })
        first = end
      }

      if is_gap { before_last_gap = spans.size }
    }

    spans.truncate(before_last_gap)
  }

  spans
}

// The earliest span is the least likely to be part of the bad take. But one that's much too long
// is more likely a remark, or another take of the line before.
fn likeliest_take(spans: [Span], expected: F64, pieces: [Timing]) -> Span? {
  spans.first_where(span => not align.is_too_long(span.seconds(pieces), expected))
    else spans.first()
}

// What its discard has before `span` is cut off from the double click, and so is merely unused.
fn Match.stop_discarding(edit self, span: Span) {
  edit discard = @reading.discards.first_where(each => each.end > span.end)
    else panic("the span is in a discard")
  first = replace(edit discard.first, span.end)
  if first < span.first {
    at = @reading.extras.partition_point(extra => extra.first < first)
    @reading.extras.insert(at, Span { first, end: span.first })
  }
}

// Supposes that the longest pauses are the gaps between lines.
fn first_gap(pieces: [Timing], line_count: Size) -> F64 {
  var pauses = List<F64>()
  for at in 1..pieces.size {
    if not pieces[at - 1].is_marked { pauses.push(align.pause_before(pieces, at)) }
  }

  pauses.sort_by(pause => -pause)
  median(pauses.first_items(max(line_count - 1, 0))) else usual_gap
}

// Returns none if there are too few takes.
fn measure(takes: [Take], pieces: [Timing], lines: [Line]) -> Speaker? {
  if takes.size < min_takes_to_measure { return none }

  var paces = List<F64>(), gaps = List<F64>()
  for Take { line, span } in takes {
    if lines[line].length is :estimated(length) {
      paces.push(span.seconds(pieces) / length.float_seconds())
    }

    if span.end < pieces.size { gaps.push(align.pause_before(pieces, span.end)) }
  }

  // A take whose length is given says nothing about the pace.
  pace = if paces.size < min_takes_to_measure { usual_pace } else { try median(paces) }
  Speaker { pace, gap: try median(gaps) }
}

fn median(values: [F64]) -> F64? { values.sorted_by(value => value).get(values.size / 2) }
