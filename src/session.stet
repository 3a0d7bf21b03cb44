// Takes a scanned recording and its script through each stage, from sounds to clips.
part proofs/session

import ./align { Take }
import ./audio { Rate }
import ./clicks { Role }
import ./correcting { Correction }
import ./cuts { Clip, is_in_quiet }
import ./fixes
import ./matching { Match }
import ./parts { Part }
import ./pieces { Piece }
import ./plain_scan
import ./ranges { Range }
import ./runs { Level, Scan, Scanner, Sound }
import ./script { Line }
import ./tuning { Settings }

// Only `split` makes one, so the report and the save can rely on its claims.
pub type Session {
  pub readonly lines: List<Line>,
  pub readonly sounds: List<Sound>,
  pub readonly sample_count: Size,
  pub readonly settings: Settings,
  pub readonly roles: List<Role>,  // for each sound
  pub readonly part: Part,         // with every piece of speech
  pub readonly matched: Match,
  pub readonly correction: Correction?,  // if there's a file of fixes
  pub readonly clips: List<Clip>,        // for each take
}
  claim every sound in @sounds { sound.start < sound.end }

  // Clips follow the script's order, lie within the recording and don't overlap.
  claim cuts.are_in_order(@clips, @lines.size, @sample_count)

  // Each take gets a clip that holds all of its speech, and no other.
  claim @clips.size == @matched.reading.takes.size
  claim every index, clip in @clips {
    clip.is_of(@matched.reading.takes[index], @part.pieces(), @sounds)
  }

  // Every fix is obeyed.
  claim if @correction is some(made) {
    every fix in made.applied { fix.is_obeyed_by(@matched.reading.takes) }
  }

  // Cuts fall only in quiet stretches.
  claim every clip in @clips {
    is_in_quiet(clip.start, @sounds, @sample_count, @settings.rate)
      and is_in_quiet(clip.end, @sounds, @sample_count, @settings.rate)
  }

pub fn Session.is_pinned(self, line: Size) -> Bool {
  @correction is some(made) and made.choices[line] is :pinned(_)
}

pub fn Session.is_dropped(self, piece: Size) -> Bool {
  @correction is some(made) and made.is_dropped[piece]
}

pub spec fn Session.has_clip(self, line: Int) -> Bool {
  any clip in @clips { clip.line == line }
}

pub spec fn Session.leaves_out(self, sound: Sound) -> Bool {
  every clip in @clips { clip.avoids(sound) }
}

// Every sample within 10 ms of a cut is quiet. The recording's own ends aren't cuts.
pub spec fn Session.cuts_in_quiet(self, raw: [u8], quiet_level: Level) -> Bool {
  @sample_count == raw.size / 2 and every clip in @clips {
    is_quiet_around(clip.start, raw, quiet_level, @settings.rate)
      and is_quiet_around(clip.end, raw, quiet_level, @settings.rate)
  }
}

spec fn is_quiet_around(cut: Int, raw: [u8], quiet_level: Level, rate: Rate) -> Bool {
  cut == 0 or cut == raw.size / 2 or every at in 0..raw.size / 2 {
    if cut - rate / 100 <= at < cut + rate / 100 { plain_scan.sample_level(raw, at) <= quiet_level }
  }
}

// `range` is the part of the recording where the script was read.
pub fn split(
  take lines: List<Line>,
  take scan: Scan,
  settings: Settings,
  range: Range,
  fixes_text: Str?,
) -> Session {
  proved require runs.are_apart(scan.sounds, scan.sample_count, settings.rate / 50)  // 20 ms
  claim if fixes_text is none { succeeds }
  claim if succeeds { result.lines == lines and result.settings == settings }
  claim if succeeds {
    result.sounds == scan.sounds and result.sample_count == scan.sample_count
  }

  claim if succeeds { result.roles == clicks.classify(scan, settings) }

  claim if succeeds {
    result.part.all_pieces() == pieces.group(scan.sounds, result.roles, settings)
  }

  // The speech that's matched is just that in the part, which by default is all of it.
  claim fails or every piece in result.part.all_pieces() {
    result.part.pieces().has(piece) == parts.is_inside(piece, range, settings.rate)
  }

  claim if succeeds and range == parts.everything {
    result.part.pieces() == result.part.all_pieces()
  }

  // No clip has any other piece.
  claim fails or every piece in result.part.all_pieces() {
    every at, sound in result.sounds {
      if not parts.is_inside(piece, range, settings.rate)
          and piece.first_sound <= at < piece.end_sound {
        result.leaves_out(sound)
      }
    }
  }

  // Whatever the pieces are, nobody hears a sound that reaches over 0.1 seconds outside the part.
  claim fails or every sound in result.sounds {
    if parts.sticks_out(sound.start, sound.end, range, settings.rate) { result.leaves_out(sound) }
  }

  // The fixes that are obeyed are those of the file.
  claim if succeeds and fixes_text is some(text) {
    result.part.passage.rate == settings.rate
      and result.correction is some(made)
      and made.applied == fixes.parse(text, lines, result.part)
  }

  // No clip has any part of a marked piece.
  claim fails or every piece in result.part.all_pieces() {
    every at, sound in result.sounds {
      if piece.is_marked and piece.first_sound <= at < piece.end_sound { result.leaves_out(sound) }
    }
  }

  // Whatever the pieces are, nobody hears a double click in a clip, or the last word before one.
  claim fails or every at, sound in result.sounds {
    if result.roles[at] is :marker | :marked_voice | :marked_murmur { result.leaves_out(sound) }
  }

  claim fails or every at, sound in result.sounds {
    if pieces.is_word(sound, result.roles[at], settings)
        and pieces.is_last_before_marker(at, result.roles) {
      result.leaves_out(sound)
    }
  }

  // Clicks and cuts go by the whole recording, since the part may stop just short of a double
  // click, or in a sound.
  rate = settings.rate
  roles = clicks.classify(scan, settings)
  Scan { sounds, swells, spikes, peaks, start: _, sample_count } = take scan
  _ = (take swells, take spikes, take peaks)  // The matcher can use their memory.
  heard = pieces.group(sounds, roles, settings)
  proof cuts.sounds_are_sorted(sounds, sample_count, rate / 50)
  proof pieces.share_no_sound(heard, sounds.size)

  var part = Part(range, heard, rate)
  var matched = part.match_lines(lines), correction: Correction? = none
  if fixes_text is some(text) {
    applied = fixes.parse(text, lines, part)
    correction = correcting.apply(applied, edit matched, part.passage, lines.size)
  }

  clips = cuts.place(matched.reading.takes, part.pieces(), sounds, sample_count, rate)
  proof takes_are_clean(matched.reading.takes, part.earlier.size, heard, roles)
  proof clips_are_in_part(
    clips,
    matched.reading.takes,
    part.pieces(),
    sounds,
    sample_count,
    range,
    rate,
  )
  proof pieces.last_words_are_marked(heard, roles)
  Session { lines, sounds, sample_count, settings, roles, part, matched, correction, clips }
}
