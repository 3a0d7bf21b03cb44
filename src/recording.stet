// Reads the recording a piece at a time, so that its length doesn't matter.
import io
import system
import ./audio { Rate, samples_in }
import ./clicks
import ./runs { Level, Scanner, Sound, sample_bytes }
import ./wav

const piece_bytes = 256 * 1024  // This fits in a core's cache.

// This is longer than a cycle of the deepest voice, and shorter than the quiet in a double click.
pub const min_quiet = 20ms

pub table Problem | message: Str {
  is_wav          | "the recording is a WAV file. Export it as raw 16-bit mono samples, with no header"
  half_sample     | "the recording ends in half a sample, so it's cut short or isn't 16-bit"
}

pub type Recording { file: io.File, size: Size, modified: system.FileTime }

pub fn open(path: Path) -> Recording {
  file = io.open(path)
  stat = file.stat()
  if stat.kind is not :file { fail file.error(:not_file) }  // A pipe can't be read twice.
  if file.read_exact(0, wav.header_bytes) is some(start) and wav.has_header(start) {
    fail Problem.is_wav
  }

  if stat.size % sample_bytes != 0 { fail Problem.half_sample }
  Recording { file, size: stat.size, modified: stat.modified }
}

// Cuts that were chosen for one version of the file could land anywhere in another.
pub fn Recording.fail_if_changed(self) {
  stat = @file.stat()
  if stat.size != @size or stat.modified != @modified { fail @file.error(:changed) }
}

pub data Scan { sounds: List<Sound>, spikes: List<Sound>, sample_count: Size }

pub fn Recording.scan(self, quiet_level: Level, click_level: Level, rate: Rate) -> Scan {
  var low = Scanner(quiet_level, samples_in(min_quiet, rate))
  var high = Scanner(clicks.spike_level(click_level), samples_in(min_quiet, rate))
  @read_samples(0, @size / sample_bytes, piece => {
    low.add(piece)
    high.add(piece)
  })

  Scan { sounds: low.sounds, spikes: high.sounds, sample_count: low.sample_count }
}

// Passes the bytes of the samples `start..end` to `add`, in order.
pub fn Recording.read_samples<E>(self, start: Size, end: Size, add: fn([u8]) fails E) {
  require start <= end

  (from, to) = (start * sample_bytes, end * sample_bytes)
  var buffer = List.filled(min(piece_bytes, to - from), u8(0))
  for at in from..to by piece_bytes {
    size = min(piece_bytes, to - at)
    if @file.read_at(at, edit buffer[..size]) < size { fail @file.error(:changed) }
    add(buffer[..size])
  }
}
