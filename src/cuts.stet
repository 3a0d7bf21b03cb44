// Turns takes into stretches of samples. The matcher only proposes takes: `place` tests on every
// run that they're in order and unmarked, and its claims follow from that.
import ./align { Take }
import ./audio { Rate, samples_in }
import ./phrases { Phrase }
import ./runs { Sound }

// The quiet that a clip keeps around its speech, so that soft starts and fading ends survive.
const lead = 100ms
const tail = 200ms

// The samples `start..end`, which say the script's line of that index.
pub data Clip { line: Size, start: Size, end: Size }

// A cut has a quiet sample on each side. The recording's own ends aren't cuts.
spec fn is_in_quiet(at: Int, sounds: [Sound], sample_count: Int) -> Bool {
  at == 0 or at == sample_count or every sound in sounds { at < sound.start or sound.end < at }
}

spec fn Clip.holds(self, phrase: Phrase, sounds: [Sound]) -> Bool {
  every at, sound in sounds {
    if phrase.first <= at < phrase.end { @start <= sound.start and sound.end <= @end }
  }
}

spec fn Clip.avoids(self, phrase: Phrase, sounds: [Sound]) -> Bool {
  every at, sound in sounds {
    if phrase.first <= at < phrase.end { sound.end <= @start or @end <= sound.start }
  }
}

pub fn place(
  takes: [Take],
  heard: [Phrase],
  sounds: [Sound],
  sample_count: Size,
  rate: Rate,
) -> List<Clip> {
  require are_apart(sounds, sample_count)
  require are_in_order(heard, sounds.size)
  require are_usable(takes, heard)

  // Each take gets a clip that holds all of it.
  claim result.size == takes.size
  claim every index, clip in result {
    Take { line, span } = takes[index]
    clip.line == line and every at in span.first..span.end { clip.holds(heard[at], sounds) }
  }

  // Clips lie within the recording, and are cut only in quiet stretches.
  claim every clip in result {
    clip.start < clip.end <= sample_count
      and is_in_quiet(clip.start, sounds, sample_count)
      and is_in_quiet(clip.end, sounds, sample_count)
  }

  // They follow the script's order, and don't overlap.
  claim every at in 1..result.size {
    result[at - 1].line < result[at].line and result[at - 1].end <= result[at].start
  }

  // No clip has any part of a marked phrase.
  claim every clip in result {
    every phrase in heard {
      if phrase.is_marked { clip.avoids(phrase, sounds) }
    }
  }

  proof sounds_are_sorted(sounds, sample_count)
  proof phrases_are_sorted(heard, sounds.size)
  takes.map(kept => Clip {
    line: kept.line,
    start: cut_before(heard[kept.span.first].first, sounds, rate),
    end: cut_after(heard[kept.span.end - 1].end - 1, sounds, sample_count, rate),
  })
}

// A clip takes at most half of a quiet run, which leaves the other half for its neighbor.
fn cut_before(at: Size, sounds: [Sound], rate: Rate) -> Size {
  start = sounds[at].start
  room = if at == 0 { start } else { (start - sounds[at - 1].end) / 2 }
  start - min(samples_in(lead, rate), room)
}

fn cut_after(at: Size, sounds: [Sound], sample_count: Size, rate: Rate) -> Size {
  end = sounds[at].end
  room = if at == sounds.size - 1 { sample_count - end } else { (sounds[at + 1].start - end) / 2 }
  end + min(samples_in(tail, rate), room)
}

fn are_apart(sounds: [Sound], sample_count: Int) -> Bool {
  every at, sound in sounds {
    sound.start < sound.end <= sample_count and (at == 0 or sounds[at - 1].end + 2 <= sound.start)
  }
}

fn are_in_order(heard: [Phrase], sound_count: Int) -> Bool {
  every at, phrase in heard {
    phrase.first < phrase.end <= sound_count and (at == 0 or heard[at - 1].end <= phrase.first)
  }
}

fn are_usable(takes: [Take], heard: [Phrase]) -> Bool {
  every index, kept in takes {
    kept.span.first < kept.span.end <= heard.size
      and (every at in kept.span.first..kept.span.end { not heard[at].is_marked })
      and (index == 0 or follows(kept, takes[index - 1]))
  }
}

fn follows(later: Take, earlier: Take) -> Bool {
  earlier.line < later.line and earlier.span.end <= later.span.first
}

// The checks only compare neighbors. These carry their order to every pair.
proof fn sounds_are_sorted(sounds: [Sound], sample_count: Size) {
  require are_apart(sounds, sample_count)
  claim every j in 0..sounds.size {
    every i in 0..j { sounds[i].end + 2 <= sounds[j].start }
  }

  if sounds.size > 0 { sounds_are_sorted(sounds[..sounds.size - 1], sample_count) }
}

proof fn phrases_are_sorted(heard: [Phrase], sound_count: Size) {
  require are_in_order(heard, sound_count)
  claim every j in 0..heard.size {
    every i in 0..j { heard[i].end <= heard[j].first }
  }

  if heard.size > 0 { phrases_are_sorted(heard[..heard.size - 1], sound_count) }
}
