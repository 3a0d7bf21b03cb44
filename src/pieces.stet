// Groups sounds into pieces of speech. A *piece* has no pause long enough to separate two lines,
// so it's used or left out as a whole. Breaths and ticks that stand alone belong to no piece, so
// that they don't make one long gap look like two short pauses.
import ./audio { Rate, seconds_in, time_range }
import ./clicks { Role }
import ./runs { Level, Sound }
import ./tuning { Settings }

// A sound this close to speech is part of it, however slight it is, as a final "t" may be.
const max_pause_in_word = 200ms

const min_speech_length = 60ms

// A softer sound may be a whispered word if it comes this soon after speech, and lasts this long.
const max_whisper_wait = 500ms
const min_whisper_length = 250ms

// A soft piece that's shorter than this may be a rustle, and no take.
const max_rustle_length = 300ms

// It has the sounds `first_sound..end_sound`, which reach over the samples `start..end`.
pub data Piece {
  first_sound: Size,
  end_sound: Size,
  start: Size,
  end: Size,
  is_marked: Bool,  // A double click ends it, or comes before the next piece does.
}

pub fn Piece.times(self, rate: Rate) -> Text {
  time_range(seconds_in(@start, rate), seconds_in(@end, rate))
}

// It starts with its first sound, and ends with its last.
pub spec fn Piece.fits(self, sounds: [Sound]) -> Bool {
  @first_sound < @end_sound <= sounds.size
    and @start == sounds[@first_sound].start
    and @end == sounds[@end_sound - 1].end
}

// Each piece ends before any later one starts.
pub spec fn are_sorted(pieces: [Piece]) -> Bool {
  every j, piece in pieces {
    piece.start < piece.end and every i in 0..j { pieces[i].end <= piece.start }
  }
}

// The pieces are in order among the first `count` sounds.
pub spec fn are_in_order(pieces: [Piece], count: Int) -> Bool {
  every index, piece in pieces {
    piece.first_sound < piece.end_sound <= count
      and (index == 0 or pieces[index - 1].end_sound <= piece.first_sound)
  }
}

// They're in order, and none goes on after a double click.
pub spec fn are_clear_of_markers(pieces: [Piece], roles: [Role], count: Int) -> Bool {
  are_in_order(pieces, count) and every piece in pieces {
    not has_marker(roles, piece.first_sound, piece.end_sound - 1)
  }
}

// A piece is marked just when a double click ends it, or comes between it and the next.
pub spec fn are_marked_rightly(pieces: [Piece], roles: [Role], count: Int) -> Bool {
  every index, piece in pieces {
    next = if index + 1 < pieces.size { pieces[index + 1].first_sound } else { count }
    piece.is_marked == has_marker(roles, piece.end_sound - 1, next)
  }
}

pub spec fn has_marker(roles: [Role], first: Int, end: Int) -> Bool {
  any at, role in roles {
    first <= at < end and role is :marker | :marked_voice | :marked_murmur
  }
}

// This sound is long and loud enough to be speech all by itself.
pub spec fn is_word(sound: Sound, role: Role, settings: Settings) -> Bool {
  role is :voice | :voice_or_click | :voice_with_late_click | :marked_voice | :marked_murmur
    and sound.end - sound.start >= settings.rate * 60 / 1_000
    and sound.peak >= 3 * settings.quiet_level
}

// Every word among the first `count` sounds is in a piece.
pub spec fn have_every_word(
  pieces: [Piece],
  sounds: [Sound],
  roles: [Role],
  count: Int,
  settings: Settings,
) -> Bool {
  every at, sound in sounds {
    if at < count and roles.get(at) is some(role) and is_word(sound, role, settings) {
      any piece in pieces { piece.first_sound <= at < piece.end_sound }
    }
  }
}

pub spec fn has_voice(roles: [Role], first: Int, end: Int) -> Bool {
  any at, role in roles {
    first <= at < end
      and role is :voice | :voice_or_click | :voice_with_late_click | :marked_voice | :marked_murmur
  }
}

// A double click comes after this sound, before any other voice does.
pub spec fn is_last_before_marker(at: Int, roles: [Role]) -> Bool {
  any later, role in roles {
    later > at and role is :marker and not has_voice(roles, at + 1, later)
  }
}

// Only a double click, or a pause of at least `min_gap`, comes between two pieces.
spec fn are_separated(pieces: [Piece], sounds: [Sound], settings: Settings) -> Bool {
  every index in 1..pieces.size {
    (earlier, later) = (pieces[index - 1], pieces[index])
    earlier.is_marked
      or sounds.get(earlier.end_sound - 1) is some(last)
        and sounds.get(later.first_sound) is some(next)
        and not (F64(next.start - last.end) / F64(settings.rate) < settings.min_gap.float_seconds())
  }
}

pub fn group(sounds: [Sound], roles: [Role], settings: Settings) -> List<Piece> {
  require roles.size == sounds.size
  proved require every sound in sounds { sound.start < sound.end }
  claim every piece in result { piece.fits(sounds) }
  claim are_clear_of_markers(result, roles, sounds.size)
  claim are_marked_rightly(result, roles, sounds.size)
  claim have_every_word(result, sounds, roles, sounds.size, settings)
  claim every piece in result { has_voice(roles, piece.first_sound, piece.end_sound) }
  claim are_separated(result, sounds, settings)

  word_pause = pause_after_word(settings)
  gap = settings.min_gap.float_seconds()
  var pieces = List<Piece>(), at: Size = 0
  while at < sounds.size {
    // The claims hold of the sounds before `at`.
    invariant every piece in pieces { piece.fits(sounds) }
    invariant are_clear_of_markers(pieces, roles, at)
    invariant are_marked_rightly(pieces, roles, at)
    invariant have_every_word(pieces, sounds, roles, at, settings)
    invariant are_separated(pieces, sounds, settings)

    end = end_of_burst(sounds, roles, at, word_pause)
    if is_speech(sounds[at..end], roles[at..end], settings) {
      burst = Piece {
        first_sound: at,
        end_sound: end,
        start: sounds[at].start,
        end: sounds[end - 1].end,
        is_marked: false,
      }

      if edit pieces.last() is some(last)
          and not last.is_marked
          and seconds_in(burst.start - last.end, settings.rate) < gap {
        (last.end_sound, last.end) = (burst.end_sound, burst.end)
      } else {
        pieces.push(burst)
      }
    }

    if roles[end - 1].has_marker() and edit pieces.last() is some(last) { last.is_marked = true }
    at = end
  }

  pieces
}

pub fn Piece.may_be_rustle(self, sounds: [Sound], settings: Settings) -> Bool {
  @end - @start < settings.samples_in(max_rustle_length)
    and sounds[@first_sound..@end_sound].all(sound => sound.peak <= settings.spike_level())
}

// Whether the next speech is a murmur that runs into a double click. If that was only a rustle, the
// clicks were meant for this piece.
pub fn Piece.is_before_murmur(self, sounds: [Sound], roles: [Role], settings: Settings) -> Bool {
  proved require every sound in sounds { sound.start < sound.end }

  var at = @end_sound
  while at < sounds.size {
    end = end_of_burst(sounds, roles, at, pause_after_word(settings))
    if is_speech(sounds[at..end], roles[at..end], settings) {
      return roles[end - 1] is :marked_murmur
        and not is_speech(sounds[at..end - 1], roles[at..end - 1], settings)
    }

    at = end
  }

  false
}

// Whether a burst soon follows that's as long as a word, but too soft to be speech.
pub fn Piece.is_before_whisper(self, sounds: [Sound], roles: [Role], settings: Settings) -> Bool {
  proved require every sound in sounds { sound.start < sound.end }

  var at = @end_sound
  while at < sounds.size and sounds[at].start - @end <= settings.samples_in(max_whisper_wait) {
    end = end_of_burst(sounds, roles, at, pause_after_word(settings))
    if sounds[end - 1].end - sounds[at].start >= settings.samples_in(min_whisper_length)
        and not is_speech(sounds[at..end], roles[at..end], settings)
        and any index in at..end { may_be_whispered(sounds[index], roles[index], settings) } {
      return true
    }

    at = end
  }

  false
}

// A whisper may peak as early as a tick does, but a lip smack is brief too.
fn may_be_whispered(sound: Sound, role: Role, settings: Settings) -> Bool {
  is_smack = not role.has_voice() and sound.length() < settings.samples_in(min_speech_length)
  sound.peak <= settings.swell_level() and not is_smack
}

// Sounds that are closer than this many samples make one *burst*, as those of a word do.
fn pause_after_word(settings: Settings) -> Int {
  settings.samples_in(min(max_pause_in_word, settings.min_gap))
}

// Returns the first sound after `first` that is a marker, or follows one or a pause.
fn end_of_burst(sounds: [Sound], roles: [Role], first: Size, pause: Int) -> Size {
  require first < sounds.size, roles.size == sounds.size
  claim first < result <= sounds.size and not has_marker(roles, first, result - 1)

  var end: Size = first + 1
  while end < sounds.size
      and not roles[end - 1].has_marker()
      and roles[end] is not :marker
      and sounds[end].start - sounds[end - 1].end < pause {
    end += 1
  }

  end
}

fn is_speech(sounds: [Sound], roles: [Role], settings: Settings) -> Bool {
  require roles.size == sounds.size
  proved require every sound in sounds { sound.start < sound.end }
  claim if result { has_voice(roles, 0, roles.size) }
  claim every at, sound in sounds {
    if is_word(sound, roles[at], settings) { result }
  }

  var length = 0, peak: Level = 0
  for at, sound in sounds {
    if not roles[at].has_voice() { continue }
    length += sound.length()
    peak = max(peak, sound.peak)
  }

  length >= settings.samples_in(min_speech_length) and peak >= settings.min_speech_peak()
}

// Carries the order of neighbors to every pair.
pub proof fn share_no_sound(pieces: [Piece], count: Size) {
  require are_in_order(pieces, count)
  claim every j in 0..pieces.size {
    every i in 0..j { pieces[i].end_sound <= pieces[j].first_sound }
  }

  if pieces.size > 0 { share_no_sound(pieces[..pieces.size - 1], count) }
}

pub proof fn last_words_are_marked(pieces: [Piece], roles: [Role]) {
  require are_clear_of_markers(pieces, roles, roles.size)
  require are_marked_rightly(pieces, roles, roles.size)
  require every piece in pieces { has_voice(roles, piece.first_sound, piece.end_sound) }
  claim every piece in pieces {
    every at in piece.first_sound..piece.end_sound {
      if is_last_before_marker(at, roles) { piece.is_marked }
    }
  }
}
