// Turns takes into stretches of samples.
import ./align { Take }
import ./audio { Rate, samples_in }
import ./passages { Span }
import ./pieces { Piece }
import ./runs { Sound }

// The quiet that a clip keeps around its speech, so that soft starts and fading ends survive.
const lead = 100ms
const tail = 200ms

// The samples `start..end`, which say the script's line of that index.
pub data Clip { line: Size, start: Size, end: Size }

// No sound is within 10 ms of a cut. The recording's own ends aren't cuts.
pub spec fn is_in_quiet(at: Int, sounds: [Sound], sample_count: Int, rate: Rate) -> Bool {
  at == 0 or at == sample_count or every sound in sounds {
    at + rate / 100 <= sound.start or sound.end + rate / 100 <= at
  }
}

pub spec fn Clip.avoids(self, sound: Sound) -> Bool { sound.end <= @start or @end <= sound.start }

// The clip has all of the sounds from the take's first to its last, and no part of any other.
pub spec fn Clip.is_of(self, kept: Take, heard: [Piece], sounds: [Sound]) -> Bool {
  Span { first, end } = kept.span
  @line == kept.line and first < end <= heard.size and every at, sound in sounds {
    if heard[first].first_sound <= at < heard[end - 1].end_sound {
      @start <= sound.start and sound.end <= @end
    } else {
      @avoids(sound)
    }
  }
}

// The clips follow the script's order, lie within the recording and don't overlap.
pub spec fn are_in_order(clips: [Clip], line_count: Int, sample_count: Int) -> Bool {
  every at, clip in clips {
    clip.line < line_count
      and clip.start < clip.end <= sample_count
      and (at == 0 or clips[at - 1].line < clip.line and clips[at - 1].end <= clip.start)
  }
}

pub fn place(
  takes: [Take],
  heard: [Piece],
  sounds: [Sound],
  sample_count: Size,
  rate: Rate,
) -> List<Clip> {
  proved require runs.are_apart(sounds, sample_count, rate / 50)
  proved require pieces.are_in_order(heard, sounds.size)
  proved require are_usable(takes, heard)

  claim result.size == takes.size
  claim every index, clip in result { clip.is_of(takes[index], heard, sounds) }
  claim every clip in result {
    clip.start < clip.end <= sample_count
      and is_in_quiet(clip.start, sounds, sample_count, rate)
      and is_in_quiet(clip.end, sounds, sample_count, rate)
  }

  claim every at in 1..result.size { result[at - 1].end <= result[at].start }

  proof sounds_are_sorted(sounds, sample_count, rate / 50)
  proof pieces.share_no_sound(heard, sounds.size)
  takes.map(kept => Clip {
    line: kept.line,
    start: cut_before(heard[kept.span.first].first_sound, sounds, rate),
    end: cut_after(heard[kept.span.end - 1].end_sound - 1, sounds, sample_count, rate),
  })
}

// A clip takes at most half of a quiet run, which leaves the other half for its neighbor.
fn cut_before(at: Size, sounds: [Sound], rate: Rate) -> Size {
  start = sounds[at].start
  room = if at == 0 { start } else { (start - sounds[at - 1].end) / 2 }
  start - min(samples_in(lead, rate), room)
}

fn cut_after(at: Size, sounds: [Sound], sample_count: Size, rate: Rate) -> Size {
  end = sounds[at].end
  room = if at == sounds.size - 1 { sample_count - end } else { (sounds[at + 1].start - end) / 2 }
  end + min(samples_in(tail, rate), room)
}

fn are_usable(takes: [Take], heard: [Piece]) -> Bool {
  every index, kept in takes {
    kept.span.first < kept.span.end <= heard.size
      and (every at in kept.span.first..kept.span.end { not heard[at].is_marked })
      and (index == 0 or follows(kept, takes[index - 1]))
  }
}

fn follows(later: Take, earlier: Take) -> Bool {
  earlier.line < later.line and earlier.span.end <= later.span.first
}

// Carries the order of neighbors to every pair.
pub proof fn sounds_are_sorted(sounds: [Sound], sample_count: Size, gap: Size) {
  require runs.are_apart(sounds, sample_count, gap)
  claim every j in 0..sounds.size {
    every i in 0..j { sounds[i].end + gap <= sounds[j].start }
  }

  if sounds.size > 0 {
    sounds_are_sorted(sounds[..sounds.size - 1], sample_count, gap)
  }
}
