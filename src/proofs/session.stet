// The lemmas that carry each stage's claims over to the clips.
part of session

// A run of unmarked pieces has no double click in it, and no sound of a marked piece. The takes
// count pieces from the one at `offset`.
proof fn takes_are_clean(takes: [Take], offset: Size, heard: [Piece], roles: [Role]) {
  require pieces.are_clear_of_markers(heard, roles, roles.size)
  require pieces.are_marked_rightly(heard, roles, roles.size)
  require every kept in takes {
    kept.span.first < kept.span.end <= heard.size - offset
      and every at in offset + kept.span.first..offset + kept.span.end { not heard[at].is_marked }
  }

  claim every kept in takes {
    (first, end) =
      (heard[offset + kept.span.first].first_sound, heard[offset + kept.span.end - 1].end_sound)
    not pieces.has_marker(roles, first, end) and every piece in heard {
      if piece.is_marked { piece.end_sound <= first or end <= piece.first_sound }
    }
  }

  pieces.share_no_sound(heard, roles.size)
}

// A clip's sounds lie between the start of one piece in the part and the end of another.
proof fn clips_are_in_part(
  clips: [Clip],
  takes: [Take],
  inside: [Piece],
  sounds: [Sound],
  sample_count: Size,
  range: Range,
  rate: Rate,
) {
  require runs.are_apart(sounds, sample_count, rate / 50)
  require every piece in inside { piece.fits(sounds) and parts.is_inside(piece, range, rate) }
  require clips.size == takes.size
  require every index, clip in clips { clip.is_of(takes[index], inside, sounds) }
  claim every clip in clips {
    every sound in sounds {
      if parts.sticks_out(sound.start, sound.end, range, rate) { clip.avoids(sound) }
    }
  }

  cuts.sounds_are_sorted(sounds, sample_count, rate / 50)
}

pub proof fn Session.cuts_between_sounds(self, scanner: Scanner, scan: Scan) {
  require @sounds == scan.sounds, @sample_count == scan.sample_count
  claim every raw: List<u8> {
    if scanner.matches_plain(scan, raw) { @cuts_in_quiet(raw, scanner.quiet_level) }
  }

  prove every raw: List<u8> {
    if scanner.matches_plain(scan, raw) { @cuts_in_quiet(raw, scanner.quiet_level) }
  } by {
    prove every at in 0..@sample_count {
      if every sound in @sounds { at < sound.start or sound.end <= at } {
        plain_scan.sample_level(raw, at) <= scanner.quiet_level
      }
    } by {
      scanner.rest_is_quiet(scan, raw, at)
    }
  }
}

pub proof fn Session.counts_its_clips(self) {
  claim (@clips.size >= @lines.size) == every line in 0..@lines.size { @has_clip(line) }

  if @clips.size < @lines.size {
    first = range_list(0, @clips.size).find_where(at => @clips[at].line > at) else @clips.size
    prove every at in 0..first { @clips[at].line == at }
  }
}
