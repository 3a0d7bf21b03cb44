// Matches pieces to lines for a speaker whose habits aren't known. It guesses how fast they talk
// and how long they wait between lines, finds the best reading, and then improves the guess from
// that reading.
import ./align { Reading, Take }
import ./passages { Passage, Span }
import ./script { Line }

// These stand in where a session gives nothing to measure.
const usual_pace = 1.0
const usual_gap = 1.2

const first_paces = [0.65, 0.85, 1.1, 1.45]
const refinements = 2

// Pauses shorter than this share of a typical gap between lines are more likely within a line.
const boundary_share = 0.6

// Fewer takes than this say too little about the speaker, and would just be fitted.
const min_takes_to_measure = 5

// For a line that's expected to take more seconds than this, a scrap is likely a false start.
const max_short_line = 1.0

data Speaker {
  pace: F64,  // how many times longer than its estimate a line takes
  gap: F64,   // the typical pause between lines, in seconds
}

pub data Match {
  reading: Reading,
  expected: List<F64>,  // each line's length at this speaker's pace, in seconds
  boundary: F64,        // the pause that's as likely within a line as between two, in seconds
}

// The takes follow the script, don't overlap, have no end of a bad take and run across no drop.
pub spec fn Match.is_usable(self, passage: Passage, line_count: Int) -> Bool {
  align.are_in_order(@reading.takes, passage.size(), line_count)
    and align.avoid_bad_ends(@reading.takes, passage)
    and align.are_unbroken(@reading.takes, passage)
}

pub fn Match.close_calls(self, passage: Passage) -> Set<Size> {
  align.close_calls(passage, @expected, @boundary, @reading)
}

pub fn match_lines(passage: Passage, lines: [Line]) -> Match {
  claim result.is_usable(passage, lines.size)

  var found = match_speaker(passage, lines)
  found.spare_short_lines(passage, lines.size)
  found
}

// Matches a stretch of the part, where the speaker's habits are already known from the whole.
pub fn match_stretch(passage: Passage, expected: List<F64>, boundary: F64) -> Match {
  claim result.is_usable(passage, expected.size)

  (_, reading) = align.best_of(passage, [expected], boundary)
  var found = Match { reading, expected, boundary }
  found.spare_short_lines(passage, expected.size)
  found
}

fn match_speaker(passage: Passage, lines: [Line]) -> Match {
  claim result.is_usable(passage, lines.size)

  gap = first_gap(passage, lines.size)
  if min(passage.size(), lines.size) < min_takes_to_measure {
    return best_match([usual_pace], gap, passage, lines)
  }

  var best = best_match(first_paces, gap, passage, lines)
  var tried: Speaker? = none
  for _ in 0..refinements {
    speaker = measure(best.reading.takes, passage, lines) else break
    if speaker == tried { break }  // The match would be the same.
    tried = speaker
    best = best_match([speaker.pace], speaker.gap, passage, lines)
  }

  best
}

// Returns the match at whichever of these paces fits best.
fn best_match(paces: [F64], gap: F64, passage: Passage, lines: [Line]) -> Match {
  claim result.is_usable(passage, lines.size)

  guesses = paces.map(pace => lines.map(line => match line.length {
    :given(length) => length.float_seconds()
    :estimated(length) => length.float_seconds() * pace
  }))

  boundary = gap * boundary_share
  (best, reading) = align.best_of(passage, guesses, boundary)
  Match { reading, expected: guesses[best], boundary }
}

// A quick word may fit its line so badly that it's cheaper to discard it with the bad take after
// it. This gives it back. The reading keeps the cheapest one's cost, so each such line is a close
// call.
fn Match.spare_short_lines(edit self, passage: Passage, line_count: Size) {
  proved require @is_usable(passage, line_count)
  claim @is_usable(passage, line_count)

  swept = @swept_spans(passage)
  var index: Size = 0  // of the first take that isn't of an earlier line
  for line in 0..line_count {
    invariant @is_usable(passage, line_count) and index <= @reading.takes.size
    invariant if index > 0 { @reading.takes[index - 1].line < line }
    invariant if index < @reading.takes.size { line <= @reading.takes[index].line }

    expected = @expected[line]
    next = @reading.takes.get(index)
    if next?.line == line {
      index += 1
    } else if expected <= max_short_line {
      from = if index == 0 { 0 } else { @reading.takes[index - 1].span.end }
      to = next?.span.first else passage.size()
      in_place = swept.filter(each => from <= each.first and each.end <= to)
      span = likeliest_take(in_place, expected, passage) else continue
      @reading.takes.insert(index, Take { line, span })
      @stop_discarding(span)
      index += 1
    }
  }
}

spec fn can_be_kept(span: Span, passage: Passage) -> Bool {
  span.first < span.end <= passage.size() and every at in span.first..span.end {
    not passage.ends_bad_take(at) and (at == span.first or not passage.follows_drop(at))
  }
}

// Divides each discard at the pauses that look like gaps between lines, and leaves out its last
// span, which is marked. The rest are divided at drops too.
fn Match.swept_spans(self, passage: Passage) -> List<Span> {
  claim every span in result { can_be_kept(span, passage) }

  var spans = List<Span>()
  for discard in @reading.discards {
    var first = discard.first, end = discard.first, before_last_gap = spans.size
    while not passage.ends_bad_take(end) {
      invariant first <= end and every at in first..end { not passage.ends_bad_take(at) }
      invariant every at in 0..passage.size() {
        if first < at <= end { not passage.follows_drop(at) }
      }

      end += 1
      is_gap = passage.pause_before(end) >= @boundary
      if is_gap or passage.follows_drop(end) {
        spans.push(Span { first, end })
        first = end
      }

      if is_gap { before_last_gap = spans.size }
    }

    spans.truncate(before_last_gap)
  }

  spans
}

// The earliest span is the least likely to be part of the bad take. But one that's much too long
// is more likely a remark, or another take of the line before.
fn likeliest_take(spans: [Span], expected: F64, passage: Passage) -> Span? {
  spans.first_where(span => not align.is_too_long(passage.length_of(span), expected))
    else spans.first()
}

// What its discard has before `span` is cut off from the double click, and so is merely unused.
fn Match.stop_discarding(edit self, span: Span) {
  edit discard = @reading.discards.first_where(each => each.end > span.end)
    else panic("the span is in a discard")
  first = replace(edit discard.first, span.end)
  if first < span.first {
    at = @reading.extras.partition_point(extra => extra.first < first)
    @reading.extras.insert(at, Span { first, end: span.first })
  }
}

// Supposes that the longest pauses are the gaps between lines.
fn first_gap(passage: Passage, line_count: Size) -> F64 {
  var pauses = List<F64>()
  for at in 1..passage.size() {
    if not passage.ends_bad_take(at - 1) { pauses.push(passage.pause_before(at)) }
  }

  pauses.sort_by(pause => -pause)
  median(pauses.first_items(max(line_count - 1, 0))) else usual_gap
}

// Returns none if there are too few takes.
fn measure(takes: [Take], passage: Passage, lines: [Line]) -> Speaker? {
  if takes.size < min_takes_to_measure { return none }

  var paces = List<F64>(), gaps = List<F64>()
  for Take { line, span } in takes {
    if lines[line].length is :estimated(length) {
      paces.push(passage.length_of(span) / length.float_seconds())
    }

    if span.end < passage.size() { gaps.push(passage.pause_before(span.end)) }
  }

  // A take whose length is given says nothing about the pace.
  pace = if paces.size < min_takes_to_measure { usual_pace } else { try median(paces) }
  Speaker { pace, gap: try median(gaps) }
}

fn median(values: [F64]) -> F64? { values.sorted_by(value => value).get(values.size / 2) }
