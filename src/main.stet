// voice-split RECORDING SCRIPT FOLDER --rate HZ
import cli
import error
import io
import system
import ./audio { Decibels, Rate, level_at }
import ./fixes
import ./parts
import ./recording
import ./runs { Scanner }
import ./saving
import ./script
import ./session
import ./tuning { Settings }

const some_lines_missing: u8 = 1
const bad_input: u8 = 2
const not_saved: u8 = 3

// Splits a recording of raw 16-bit little-endian mono samples into a new folder of WAV clips, one
// for each line of a script, and lists the doubtful matches. A script's lines look like
// "door_locked: The door is locked." A loud double click discards the take before it.
data Options {
  recording: cli.File,
  script: cli.File,
  folder: cli.File,
  rate: Rate,                 // the recording's samples a second, such as 48000
  quiet_db: Decibels = -40,   // samples up to this level are quiet
  click_db: Decibels = -12,   // both clicks of a double click reach this level
  min_gap: Duration = 250ms,  // a shorter pause never separates two takes
  fixes: cli.File?,           // corrections, in the forms that the folder's takes.txt has
  from: Text?,                // where the script starts in the recording, such as 95 or 95.25
  to: Text?,                  // where it ends
} where level_at(quiet_db) < level_at(click_db), "--click-db has to be above --quiet-db"

Options is cli.Cli {
  recording as "RECORDING",
  script as "SCRIPT",
  folder as "FOLDER",
  rate as "--rate HZ",
  from as "--from SECONDS",
  to as "--to SECONDS"
}

fn Options.settings(self) -> Settings {
  Settings {
    rate: @rate,
    quiet_level: level_at(@quiet_db),
    click_level: level_at(@click_db),
    min_gap: @min_gap,
  }
}

fn run(options: Options) -> u8 {
  // Whatever samples the recording holds, the clips that are saved are cut only where they're
  // quiet.
  claim before saving.save(_, source, split) {
    split.settings.rate == options.rate and every raw: List<u8> {
      if source.holds(raw) { split.cuts_in_quiet(raw, level_at(options.quiet_db)) }
    }
  }

  // With neither --from nor --to, all of the recording's speech is matched.
  claim before saving.save(_, _, split) {
    if options.from is none and options.to is none {
      split.part.pieces() == split.part.all_pieces()
    }
  }

  // No clip that's saved has a sound that reaches over 0.1 seconds outside the part they give.
  claim before saving.save(_, _, split) {
    last parts.parse(options.from, options.to, _, options.rate) returned range
      and every sound in split.sounds {
        if parts.sticks_out(sound.start, sound.end, range, options.rate) { split.leaves_out(sound) }
      }
  }

  // The exit code is 0 just when every line has a clip.
  claim if succeeds {
    any saving.save(_, _, split) returned _ {
      (result == 0) == every line in 0..split.lines.size { split.has_clip(line) }
    }
  }

  // The lines are the script's, and the list that's printed is the one that was saved.
  claim before saving.save(_, _, split) {
    last script.parse returned lines and split.lines == lines
  }

  claim if succeeds {
    any saving.save(_, _, _) returned listed { Console.print(listed.trim_end()) called }
  }

  // Nothing else writes, which would make `holds` false.
  claim never uses files except [files.read, saving.save]
  claim saving.save.calls.size <= 1

  lines = script.parse(io.read_text(options.script.path()))
  fixes_text: Text? = if options.fixes is some(file) { io.read_text(file.path()) } else { none }
  source = recording.open(options.recording.path())
  settings = options.settings()
  range = parts.parse(options.from, options.to, source.sample_count(), options.rate)
  scanned = source.scan(settings)
  spec scanner = Scanner(settings)
  spec found = scanned
  split = session.split(lines, scanned, settings, range, fixes_text)
  proof split.cuts_between_sounds(scanner, found)
  proof split.counts_its_clips()
  listed = saving.save(options.folder.path(), source, split)
  Console.print(listed.trim_end())
  if split.clips.size < split.lines.size { some_lines_missing } else { 0 }
}

fn complain(exit_code: u8, message: Str) -> u8 {
  io.report(exit_code, "voice-split: {system.unquoted_line(message)}")
}

fn main() -> u8 {
  options = cli.read<Options>("voice-split") catch e { return cli.report(e) }
  run(options) catch failure {
    match failure {
      script.Error(e) => complain(bad_input, "{e}")
      fixes.Error(e) => complain(bad_input, e.message(options.rate))
      parts.Problem(problem) => complain(bad_input, problem.message)
      recording.Problem(problem) => complain(bad_input, problem.message)
      io.Error(e) => complain(bad_input, "{e}")
      error.Error(e) => complain(not_saved, "couldn't save the clips: {e.operator_message()}")
    }
  }
}
