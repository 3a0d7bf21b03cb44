// Reads the recording a piece at a time, so that its length doesn't matter.
import cores
import io
import system
import ./audio { Rate, samples_in }
import ./clicks
import ./runs { Level, Scan, Scanner, sample_bytes }
import ./wav

const piece_bytes = 128 * 1024           // This fits in a core's cache.
const stretch_samples = 2 * 1024 * 1024  // A core scans this many at a time.
const long_list_size = 64 * 1024

// This is longer than a cycle of the deepest voice, and shorter than the quiet in a double click.
pub const min_quiet = 20ms

pub table Problem | message: Str {
  is_wav          | "the recording is a WAV file. Export it as raw 16-bit mono samples, with no header"
  half_sample     | "the recording ends in half a sample, so it's cut short or isn't 16-bit"
}

pub type Recording { file: io.File, size: Size, modified: system.FileTime }

pub fn open(path: Path) -> Recording {
  file = io.open(path)
  stat = file.stat()
  if stat.kind is not :file { fail file.error(:not_file) }  // A pipe can't be read twice.
  if file.read_exact(0, wav.header_bytes) is some(start) and wav.has_header(start) {
    fail Problem.is_wav
  }

  if stat.size % sample_bytes != 0 { fail Problem.half_sample }
  Recording { file, size: stat.size, modified: stat.modified }
}

// Cuts that were chosen for one version of the file could land anywhere in another.
pub fn Recording.fail_if_changed(self) {
  stat = @file.stat()
  if stat.size != @size or stat.modified != @modified { fail @file.error(:changed) }
}

pub fn Recording.scan(self, quiet_level: Level, click_level: Level, rate: Rate) -> Scan {
  scanner = Scanner {
    quiet_level,
    spike_level: clicks.spike_level(click_level),
    min_quiet: samples_in(min_quiet, rate),
  }

  @scan_stretches(scanner, stretch_samples)
}

fn Recording.scan_stretches(self, scanner: Scanner, length: Size) -> Scan {
  require length > 0

  sample_count = @size / sample_bytes

  // Room that isn't used costs no memory, but a short list that grew would leave its old copies.
  var whole = Scan {}
  room = min(sample_count / scanner.min_quiet + 1, long_list_size)
  whole.sounds.reserve_exact(room)
  whole.spikes.reserve_exact(room)
  cores.fold(
    List.filled_by(sample_count.ceil_div(length), index => index * length),
    :in_order,
    whole,
    start => {
      var scan = Scan {}, buffer = List<u8>()
      end = min(start + length, sample_count)
      @read_samples(start, end, [], edit buffer, piece => scanner.add(edit scan, piece))
      scan
    },
    (edit scan, take later) => scanner.append(edit scan, later),
  )
}

// Passes `header` and then the bytes of the samples `start..end` to `add`, in order. The header is
// part of the first piece, so that a file that's written from the pieces gets whole pages.
pub fn Recording.read_samples<E>(
  self,
  start: Size,
  end: Size,
  header: [u8],
  edit buffer: List<u8>,
  add: fn([u8]) fails E,
) {
  require start <= end, header.size < piece_bytes

  total = header.size + (end - start) * sample_bytes
  buffer.grow_to(min(piece_bytes, total), 0)
  buffer[..header.size].copy_from(header)
  for done in 0..total by piece_bytes {
    (from, size) = (if done == 0 { header.size } else { 0 }, min(piece_bytes, total - done))
    at = start * sample_bytes + done + from - header.size
    if @file.read_at(at, edit buffer[from..size]) < size - from { fail @file.error(:changed) }
    add(buffer[..size])
  }
}
