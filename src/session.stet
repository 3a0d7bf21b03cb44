// Takes a scanned recording and its script through each stage, from sounds to clips.
import ./align { Timing }
import ./audio { Rate, seconds_in }
import ./clicks { Role }
import ./cuts { Clip }
import ./matching { Match }
import ./phrases
import ./runs { Level, Scan, Sound }
import ./script { Line }

pub data Settings { rate: Rate, quiet_level: Level, click_level: Level, min_gap: Duration }

pub data Session {
  lines: [Line],
  sounds: List<Sound>,
  sample_count: Size,
  rate: Rate,
  roles: List<Role>,      // for each sound
  timings: List<Timing>,  // for each phrase
  matched: Match,
  clips: List<Clip>,  // for each take
}

pub fn split(lines: [Line], take scan: Scan, settings: Settings) -> Session {
  proved require runs.are_apart(scan.sounds, scan.sample_count, settings.rate / 50)  // 20 ms

  Scan { sounds, spikes, sample_count } = take scan
  Settings { rate, quiet_level, click_level, min_gap } = settings
  roles = clicks.classify(sounds, spikes, click_level, rate)
  _ = take spikes  // The matcher can use their memory.
  heard = phrases.group(sounds, roles, quiet_level, min_gap, rate)
  timings = heard.map(phrase => Timing {
    start: seconds_in(sounds[phrase.first].start, rate),
    end: seconds_in(sounds[phrase.end - 1].end, rate),
    is_marked: phrase.is_marked,
  })

  matched = matching.match_lines(timings, lines)
  clips = cuts.place(matched.reading.takes, heard, sounds, sample_count, rate)
  Session { lines, sounds, sample_count, rate, roles, timings, matched, clips }
}
