// Groups sounds into phrases. A *phrase* is speech with no pause long enough to separate two lines,
// so it's used or left out as a whole. Breaths and ticks that stand alone belong to no phrase, so
// that they don't make one long gap look like two short pauses.
import ./audio { Rate, samples_in, seconds_in }
import ./clicks { Role }
import ./runs { Level, Sound }

// A sound this close to speech is part of it, however slight it is, as a final "t" may be.
const max_pause_in_word = 200ms

// Speech lasts at least this long, and rises about 10 dB above the quiet level.
const min_speech_length = 60ms
const min_speech_ratio = 3

// The sounds `first..end`.
pub data Phrase {
  first: Size,
  end: Size,
  is_marked: Bool,  // A double click comes after it, before any other phrase does.
}

// The phrases are in order among the first `count` sounds, and none holds part of a double click.
spec fn are_clear_of_markers(phrases: [Phrase], roles: [Role], count: Int) -> Bool {
  every index, phrase in phrases {
    phrase.first < phrase.end <= count
      and (index == 0 or phrases[index - 1].end <= phrase.first)
      and not has_marker(roles, phrase.first, phrase.end)
  }
}

// A phrase is marked just when a double click comes between it and the next.
spec fn are_marked_rightly(phrases: [Phrase], roles: [Role], count: Int) -> Bool {
  every index, phrase in phrases {
    next = if index + 1 < phrases.size { phrases[index + 1].first } else { count }
    phrase.is_marked == has_marker(roles, phrase.end, next)
  }
}

spec fn has_marker(roles: [Role], first: Int, end: Int) -> Bool {
  any at, role in roles { first <= at < end and role is :marker }
}

// `min_gap` is the shortest pause that may separate two lines.
pub fn group(
  sounds: [Sound],
  roles: [Role],
  quiet_level: Level,
  min_gap: Duration,
  rate: Rate,
) -> List<Phrase> {
  require roles.size == sounds.size
  claim are_clear_of_markers(result, roles, sounds.size)
  claim are_marked_rightly(result, roles, sounds.size)

  word_pause = samples_in(min(max_pause_in_word, min_gap), rate)
  gap = min_gap.float_seconds()
  var phrases = List<Phrase>(), at: Size = 0
  while at < sounds.size {
    invariant are_clear_of_markers(phrases, roles, at)
    invariant are_marked_rightly(phrases, roles, at)

    if roles[at] is :marker {
      if edit phrases.last() is some(last) { last.is_marked = true }
      at += 1
      continue
    }

    end = end_of_burst(sounds, roles, at, word_pause)
    if is_speech(sounds[at..end], roles[at..end], quiet_level, rate) {
      if edit phrases.last() is some(last)
          and not last.is_marked
          and seconds_in(sounds[at].start - sounds[last.end - 1].end, rate) < gap {
        last.end = end
      } else {
        phrases.push(Phrase { first: at, end, is_marked: false })
      }
    }

    at = end
  }

  phrases
}

// Returns the first sound after `first` that is a marker or follows a pause.
fn end_of_burst(sounds: [Sound], roles: [Role], first: Size, pause: Int) -> Size {
  require first < sounds.size, roles.size == sounds.size
  claim first < result <= sounds.size and not has_marker(roles, first + 1, result)

  var end: Size = first + 1
  while end < sounds.size
      and roles[end] is not :marker
      and sounds[end].start - sounds[end - 1].end < pause {
    end += 1
  }

  end
}

fn is_speech(sounds: [Sound], roles: [Role], quiet_level: Level, rate: Rate) -> Bool {
  require roles.size == sounds.size

  var length = 0, peak: Level = 0
  for at, sound in sounds {
    if roles[at] is not :voice { continue }
    length += sound.length()
    peak = max(peak, sound.peak)
  }

  length >= samples_in(min_speech_length, rate) and peak >= Int(quiet_level) * min_speech_ratio
}
