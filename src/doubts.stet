// Finds the reasons that someone should listen to a clip.
import ./align { Take }
import ./audio { seconds_in }
import ./clicks
import ./passages { Span }
import ./runs { min_quiet_length }
import ./session { Session }

pub table Doubt   | sentence: Str {
  changed         | "A fix changed it."
  possible_marker | "There is a click in it or just after it, so you may have meant to discard it."
  near_discard    | "A discarded take follows closely, so it may end with the start of that take."
  in_echo         | "It comes just after the echo of a double click, so its start may be missing."
  too_short       | "It is much shorter than expected."
  too_long        | "It is much longer than expected."
  close_call      | "A different choice of pauses fits nearly as well."
  cut_off         | "The recording starts or stops in the middle of it."
  lost_whisper    | "A soft sound just after it was left out, so its last word may be missing."
  near_outside    | "Speech outside the part is close to it, so it may not be a whole take."
}

// A pin settles which speech is the line's, but not whether that speech is whole and good.
table outlasts_pin(doubt: Doubt) -> Bool {
  :possible_marker or :in_echo or :cut_off or :lost_whisper                            => true
  :changed or :near_discard or :too_short or :too_long or :close_call or :near_outside => false
}

// Returns the doubts about each clip, the most serious first.
pub fn find(split: Session) -> List<List<Doubt>> {
  close_calls = split.correction?.close_calls else split.matched.close_calls(split.part.passage)
  split.matched.reading.takes.map(
    kept => Doubt.all.filter(doubt => applies(doubt, split, kept, close_calls))
  )
}

// Returns the speech that was taken for the start of a bad take, though a pause that looks like a
// gap between lines comes after it. It may be a take of its own.
pub fn swept_up(split: Session) -> List<Span> {
  var spans = List<Span>()
  for Span { first, end } in split.matched.reading.discards {
    for at in reverse first + 1..end {
      if split.part.passage.pause_before(at) >= split.matched.boundary {
        spans.push(Span { first, end: at })
        break
      }
    }
  }

  spans
}

fn applies(doubt: Doubt, split: Session, kept: Take, close_calls: Set<Size>) -> Bool {
  Take { line, span } = kept
  if split.is_pinned(line) and not outlasts_pin(doubt) { return false }

  last = split.part.pieces()[span.end - 1]
  length = split.part.passage.length_of(span)
  expected = split.matched.expected[line]
  match doubt {
    :changed => split.correction is some(made) and made.changed.has(line)
    :possible_marker => has_doubtful_click(split, span)
      or last.is_before_murmur(split.sounds, split.roles, split.settings)
      or is_before_marked_rustle(split, span)
    :near_discard => is_near_discard(split, span)
    :in_echo => follows_echo(split, span)
    :too_short => align.is_too_short(length, expected)
    :too_long => align.is_too_long(length, expected)
    :close_call => close_calls.has(line)
    :cut_off => is_cut_off(split, span)
    :lost_whisper => last.is_before_whisper(split.sounds, split.roles, split.settings)
    :near_outside => split.part.is_near_outside(span)
  }
}

// The bad take may have run across dropped speech.
fn is_near_discard(split: Session, span: Span) -> Bool {
  for next in span.end..split.part.passage.size() {
    if split.part.passage.pause_before(next) >= split.matched.boundary { break }
    if not split.is_dropped(next) {
      return split.matched.reading.discards.any(discard => discard.first == next)
    }
  }

  false
}

// A click counts from the take's first sound up to the next piece's, but a late one only in the
// take.
fn has_doubtful_click(split: Session, span: Span) -> Bool {
  first = split.part.pieces()[span.first].first_sound
  end = split.part.pieces()[span.end - 1].end_sound
  reach = split.part.piece_after(span).map(next => next.first_sound + 1) else split.roles.size
  split.roles[first..reach].any(role => role is :stray_click | :voice_or_click)
    or split.roles[first..end].has(:voice_with_late_click)
}

// If the next piece is only a rustle, its double click was meant for this take.
fn is_before_marked_rustle(split: Session, span: Span) -> Bool {
  next = split.part.piece_after(span) else return false
  next.is_marked and next.may_be_rustle(split.sounds, split.settings)
}

// Whether the echo of a double click ends less than a gap before the take.
fn follows_echo(split: Session, span: Span) -> Bool {
  start = split.part.passage.start_of(span.first)
  for at, sound in reverse split.sounds[..split.part.pieces()[span.first].first_sound] {
    if start - seconds_in(sound.end, split.settings.rate) >= split.matched.boundary { break }
    if clicks.may_hide_word(sound, split.roles[at], split.settings) { return true }
  }

  false
}

// Speech may pass through zero just as the recording ends, so it needn't touch the end exactly.
fn is_cut_off(split: Session, span: Span) -> Bool {
  before = split.part.passage.start_of(span.first)
  after =
    seconds_in(split.sample_count, split.settings.rate) - split.part.passage.end_of(span.end - 1)
  min(before, after) < min_quiet_length.float_seconds()
}
