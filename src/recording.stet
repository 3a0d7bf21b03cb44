// Reads the recording a chunk at a time, so that its length doesn't matter.
import cores
import io
import system
import ./runs { Scan, Scanner, sample_bytes }
import ./tuning { Settings }
import ./wav

const chunk_bytes = 128 * 1024           // This fits in a core's cache.
const stretch_samples = 2 * 1024 * 1024  // A core scans this many at a time.
const long_list_size = 64 * 1024

pub table Problem | message: Str {
  is_wav          | "the recording is a WAV file. Export it as raw 16-bit mono samples, with no header"
  half_sample     | "the recording ends in half a sample, so it's cut short or isn't 16-bit"
}

pub type Recording { file: io.File, size: Size, modified: system.FileTime }
  claim @size % sample_bytes == 0

// The file had the size of `raw` when it was opened, and every read so far has agreed with it.
pub spec fn Recording.holds(self, raw: [u8]) -> Bool {
  raw.size == @size and io.holds(@file.name, raw)
}

pub fn open(path: Path) -> Recording {
  file = io.open(path)
  stat = file.stat()
  if stat.kind is not :file { fail file.error(:not_file) }  // A pipe can't be read twice.
  if file.read_exact(0, wav.header_bytes) is some(start) and wav.has_header(start) {
    fail Problem.is_wav
  }

  if stat.size % sample_bytes != 0 { fail Problem.half_sample }
  Recording { file, size: stat.size, modified: stat.modified }
}

pub fn Recording.sample_count(self) -> Size { @size / sample_bytes }

// Cuts that were chosen for one version of the file could land anywhere in another.
pub fn Recording.fail_if_changed(self) {
  stat = @file.stat()
  if stat.size != @size or stat.modified != @modified { fail @file.error(:changed) }
}

// Finds the plain scan's runs in all of the file, and its envelope.
pub fn Recording.scan(self, settings: Settings) -> Scan {
  claim never uses files except [files.read]
  claim if succeeds { Scanner(settings).is_spaced(result) }

  claim every raw: List<u8> {
    if succeeds and @holds(raw) { Scanner(settings).matches_plain(result, raw) }
  }

  @scan_stretches(Scanner(settings), stretch_samples)
}

// The samples `start..end`.
data Stretch { start: Size, end: Size }

spec fn end_of(stretches: [Stretch]) -> Int {
  if stretches.last() is some(last) { last.end } else { 0 }
}

fn Recording.scan_stretches(self, scanner: Scanner, length: Size) -> Scan {
  require length > 0
  claim if succeeds { scanner.is_spaced(result) }
  claim every raw: List<u8> {
    if succeeds and @holds(raw) { scanner.matches_plain(result, raw) }
  }

  sample_count = @sample_count()
  stretches = List.filled_by(sample_count.ceil_div(length), index => Stretch {
    start: index * length,
    end: min((index + 1) * length, sample_count),
  })

  @scan_each(scanner, stretches)
}

// The stretches follow one another from the start of the recording.
fn Recording.scan_each(self, scanner: Scanner, stretches: [Stretch]) -> Scan {
  proved require every at, stretch in stretches {
    stretch.start == end_of(stretches[..at])
      and stretch.start <= stretch.end <= @size / sample_bytes
  }

  claim if succeeds {
    result.sample_count == end_of(stretches) and scanner.is_spaced(result)
  }

  claim every raw: List<u8> {
    if succeeds and @holds(raw) {
      scanner.matches_plain(result, raw[..end_of(stretches) * sample_bytes])
    }
  }

  // Room that isn't used costs no memory, but a short list that grew would leave its old copies.
  var whole = Scan {}
  room = min(@size / sample_bytes / scanner.min_quiet + 1, long_list_size)
  whole.sounds.reserve_exact(room)
  whole.swells.reserve_exact(room)
  whole.spikes.reserve_exact(room)
  whole.peaks.reserve_exact(@sample_count().ceil_div(scanner.frame_size))
  cores.fold(
    stretches,
    :in_order,
    whole,
    stretch => @scan_stretch(scanner, stretch.start, stretch.end),
    (edit scan, take later) => scanner.append(edit scan, later),
  )
}

fn Recording.scan_stretch(self, scanner: Scanner, start: Size, end: Size) -> Scan {
  require start <= end <= @size / sample_bytes
  claim if succeeds {
    result.sample_count == end - start and scanner.is_spaced(result)
  }

  claim every raw: List<u8> {
    if succeeds and @holds(raw) {
      scanner.matches_plain(result, raw[start * sample_bytes..end * sample_bytes])
    }
  }

  var scan = Scan { start }
  var buffer = List.filled(min(chunk_bytes, (end - start) * sample_bytes), u8(0))
  while start + scan.sample_count < end {
    // The scan is right for the part of the stretch that has been read.
    invariant every raw: List<u8> {
      if @holds(raw) {
        scanner.matches_plain(
          scan,
          raw[start * sample_bytes..(start + scan.sample_count) * sample_bytes],
        )
      }
    }

    at = (start + scan.sample_count) * sample_bytes
    size = min(buffer.size, end * sample_bytes - at)
    @read_into(at, edit buffer[..size])
    scanner.add(edit scan, buffer[..size])
  }

  scan
}

fn Recording.read_into(self, at: Int, edit bytes: [u8]) {
  claim every raw: List<u8> {
    if succeeds and @holds(raw) and 0 <= at <= raw.size { appears_at(raw, bytes, at) }
  }

  if @file.read_at(at, edit bytes) < bytes.size { fail @file.error(:changed) }
}

// Passes `header` and then the bytes of the samples `start..end` to `add`, in order, with each
// chunk's offset. The header is part of the first chunk, so that a file that's written from the
// chunks gets whole pages.
pub fn Recording.read_samples<E>(
  self,
  start: Size,
  end: Size,
  header: [u8],
  edit buffer: List<u8>,
  add: fn(Size, [u8]) fails E,
) {
  require start <= end <= @size / sample_bytes, header.size < chunk_bytes

  // Each chunk has just the bytes that belong at its offset.
  claim before pass_on(at, chunk, _) {
    every raw: List<u8> {
      if @holds(raw) { appears_at(header + raw[2 * start..2 * end], chunk, at) }
    }
  }

  // Each starts where the one before it ended, and the last reaches the end.
  claim before pass_on(at, _, _) { has_passed_on(at) }
  claim if succeeds { has_passed_on(header.size + 2 * (end - start)) }

  total = header.size + (end - start) * sample_bytes
  buffer.grow_to(min(chunk_bytes, total), 0)
  buffer[..header.size].copy_from(header)
  var done: Size = 0
  while done < total {
    invariant done <= total and has_passed_on(done) and buffer.size >= min(chunk_bytes, total)
    invariant if done == 0 { buffer[..header.size] == header } else { done >= header.size }

    (from, size) = (if done == 0 { header.size } else { 0 }, min(chunk_bytes, total - done))
    @read_into(start * sample_bytes + done + from - header.size, edit buffer[from..size])
    pass_on(done, buffer[..size], add)
    done += size
  }
}

// A claim can't name the calls of a parameter, so they all go through here.
fn pass_on<E>(at: Size, chunk: [u8], add: fn(Size, [u8]) fails E) { add(at, chunk) }

spec fn has_passed_on(count: Int) -> Bool {
  (count == 0 and not pass_on called)
    or (last pass_on(at, chunk, _) returned _ and at + chunk.size == count)
}
