// Finds the reasons that someone should listen to a clip.
import ./align
import ./audio { samples_in, seconds_in }
import ./clicks
import ./cuts { Clip }
import ./passages { Span }
import ./pieces { Rest }
import ./runs { min_quiet_length }
import ./session { Session }

const max_bare_click = 80ms  // This leaves no room for a word.

// A soft piece that's shorter than this may be a rustle, and no take.
const max_rustle_length = 300ms

pub table Doubt   | sentence: Str {
  changed         | "A fix changed it."
  possible_marker | "There is a click in it or just after it, so you may have meant to discard it."
  near_discard    | "A discarded take follows closely, so it may end with the start of that take."
  in_echo         | "It comes just after the echo of a double click, so its start may be missing."
  too_short       | "It is much shorter than expected."
  too_long        | "It is much longer than expected."
  close_call      | "A different choice of pauses fits nearly as well."
  cut_off         | "The recording starts or stops in the middle of it."
  lost_whisper    | "A soft sound just after it was left out, so its last word may be missing."
  near_outside    | "Speech outside the part is close to it, so it may not be a whole take."
}

// A pin settles which speech is the line's, but not whether that speech is whole and good.
table outlasts_pin(doubt: Doubt) -> Bool {
  :possible_marker or :in_echo or :cut_off or :lost_whisper                            => true
  :changed or :near_discard or :too_short or :too_long or :close_call or :near_outside => false
}

// Returns the doubts about each clip, the most serious first.
pub fn find(split: Session) -> List<List<Doubt>> {
  close_calls = split.correction?.close_calls else split.matched.close_calls(split.part.passage)
  List.filled_by(
    split.clips.size,
    index => Doubt.all.filter(doubt => applies(doubt, split, index, close_calls)),
  )
}

// Returns the speech that was taken for the start of a bad take, though a pause that looks like a
// gap between lines comes after it. It may be a take of its own.
pub fn swept_up(split: Session) -> List<Span> {
  var spans = List<Span>()
  for Span { first, end } in split.matched.reading.discards {
    for at in reverse first + 1..end {
      if split.part.passage.pause_before(at) >= split.matched.boundary {
        spans.push(Span { first, end: at })
        break
      }
    }
  }

  spans
}

fn applies(doubt: Doubt, split: Session, index: Size, close_calls: Set<Size>) -> Bool {
  clip = split.clips[index]
  if split.is_pinned(clip.line) and not outlasts_pin(doubt) { return false }

  span = split.matched.reading.takes[index].span
  length = split.part.passage.length_of(span)
  expected = split.matched.expected[clip.line]
  match doubt {
    :changed => split.correction is some(made) and made.changed.has(clip.line)
    :possible_marker => has_suspect_click(split, index)
      or rest_after(clip, split).opens_with_murmur()
      or is_before_marked_rustle(split, span)
    :near_discard => is_near_discard(split, span)
    :in_echo => follows_echo(split, index)
    :too_short => align.is_too_short(length, expected)
    :too_long => align.is_too_long(length, expected)
    :close_call => close_calls.has(clip.line)
    :cut_off => is_cut_off(split, span)
    :lost_whisper => rest_after(clip, split).opens_with_whisper()
    :near_outside => split.part.is_near_outside(span)
  }
}

// The bad take may have run across dropped speech.
fn is_near_discard(split: Session, span: Span) -> Bool {
  for next in span.end..split.part.passage.size() {
    if split.part.passage.pause_before(next) >= split.matched.boundary { break }
    if not split.is_dropped(next) {
      return split.matched.reading.discards.any(discard => discard.first == next)
    }
  }

  false
}

fn has_suspect_click(split: Session, index: Size) -> Bool {
  clip = split.clips[index]
  next_piece = split.part.piece_after(split.matched.reading.takes[index].span)
  for at in split.sounds.partition_point(sound => sound.start < clip.start)..split.sounds.size {
    if next_piece is some(next) and split.sounds[at].start > next.start { break }
    if split.roles[at] is :stray_click | :voice_or_click { return true }
    if split.roles[at] is :voice_with_late_click and split.sounds[at].start < clip.end {
      return true
    }
  }

  false
}

// If the next piece is only a rustle, its double click was meant for this take.
fn is_before_marked_rustle(split: Session, span: Span) -> Bool {
  next = split.part.piece_after(span) else return false
  next.is_marked
    and next.end - next.start < split.settings.samples_in(max_rustle_length)
    and clicks.starting_in(split.sounds, next.start, next.end)
      .all(sound => sound.peak <= split.settings.spike_level())
}

fn rest_after(clip: Clip, split: Session) -> Rest {
  next = split.sounds.partition_point(sound => sound.start < clip.end)
  Rest {
    start: split.sounds[next - 1].end,
    sounds: split.sounds[next..],
    roles: split.roles[next..],
    settings: split.settings,
  }
}

// A word that starts in the echo of a double click is part of its sound, and is left out with it.
fn follows_echo(split: Session, index: Size) -> Bool {
  start = split.part.passage.start_of(split.matched.reading.takes[index].span.first)
  first = split.sounds.partition_point(sound => sound.start < split.clips[index].start)
  for at, sound in reverse split.sounds[..first] {
    if start - seconds_in(sound.end, split.settings.rate) >= split.matched.boundary { break }
    if split.roles[at].has_marker() and sound.length() > split.settings.samples_in(max_bare_click) {
      return true
    }
  }

  false
}

// Speech may pass through zero just as the recording ends, so it needn't touch the end exactly.
fn is_cut_off(split: Session, span: Span) -> Bool {
  before = split.part.passage.start_of(span.first)
  after =
    seconds_in(split.sample_count, split.settings.rate) - split.part.passage.end_of(span.end - 1)
  min(before, after) < min_quiet_length.float_seconds()
}
