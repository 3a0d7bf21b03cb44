// Follows how the recording's loudness rises and falls, which its runs at a few levels can't show.
// Its *envelope* is the peak of each frame, as the scan found them.
import ./runs { Level, Sound, frame_length }
import ./tuning { Settings }

const window_frames = 4  // Together they last longer than a cycle of the deepest voice.

// A click dies away within this time, and a word doesn't.
const min_steady = 100ms
const settling = 10ms  // Either may still be rising until then.

// Speech holds a level for this many windows, which a tick doesn't.
const hold_windows = 3

// Even a slow echo loses a hundredth of its level in each window. After this many, that shows
// through its roughness.
const fade_windows = 10

pub data Envelope { peaks: [Level], settings: Settings }

fn Envelope.frame_size(self) -> Size { @settings.samples_in(frame_length) }

// Returns the loudness of each whole *window* of 20 ms in the samples `start..end`.
fn Envelope.windows(self, start: Int, end: Int) -> List<Level> {
  size = @frame_size()
  frames = @peaks[min(start / size, @peaks.size)..].first_items(max(end - start, 0) / size)
  List.filled_by(
    frames.size / window_frames,
    at => frames[at * window_frames..(at + 1) * window_frames].max() else panic("it has frames"),
  )
}

// Whether a run that peaks at once stays loud enough for speech, and within 3 dB of that peak, for
// as long as a click would take to die away.
pub fn Envelope.keeps_loudness(self, run: Sound) -> Bool {
  (start, length) = (run.start + @settings.samples_in(settling), @settings.samples_in(min_steady))
  run.length() >= length
    and @windows(start, start + length).all(
      level => level > @settings.swell_level() and 2 * Int(level).pow(2) >= Int(run.peak).pow(2)
    )
}

// Whether the samples `start..end` have speech that doesn't die away as an echo does. So it has to
// be nearly as loud as it was a while before, or swell again after a dip.
pub fn Envelope.has_lasting_speech(self, start: Int, end: Int) -> Bool {
  levels = @windows(start, end)
  wait = min(fade_windows, levels.size / 2)
  hold = min(hold_windows, levels.size - wait)
  for at in 1..=levels.size - hold {
    held: Int = levels[at..at + hold].min() else panic("it has windows")
    is_steady = at >= wait and 100 * held >= (100 - wait) * levels[at - wait]
    has_swelled = levels[..at].any(dip => held >= 2 * Int(dip))
    if held > @settings.swell_level() and (is_steady or has_swelled) { return true }
  }

  false
}

// Returns the frames of the sound that reach `level`, and have doubled in loudness within `attack`.
pub fn Envelope.jumps(self, sound: Sound, level: Level, attack: Duration) -> List<Sound> {
  size = @frame_size()
  back = @settings.samples_in(attack) / size + 1
  var found = List<Sound>()
  for at in max(sound.start / size, back)..sound.end.ceil_div(size) {
    if @peaks[at] >= level and @peaks[at] / 2 >= @peaks[at - back] { found.push(@frame(at)) }
  }

  found
}

// Returns the runs above `level` among the samples `start..end`, to within a frame.
pub fn Envelope.runs_above(self, level: Level, start: Int, end: Int) -> List<Sound> {
  size = @frame_size()
  var runs = List<Sound>()
  for at in max(start, 0) / size..min(end / size, @peaks.size) {
    if @peaks[at] <= level { continue }
    loud = @frame(at)
    if edit runs.last() is some(last) and loud.start - last.end <= window_frames * size {
      last.end = loud.end
      if loud.peak > last.peak { (last.peak, last.peak_at) = (loud.peak, loud.peak_at) }
    } else {
      runs.push(loud)
    }
  }

  runs
}

// Each frame counts as an instant, so that a run doesn't seem longer than it is.
fn Envelope.frame(self, at: Size) -> Sound {
  start = at * @frame_size()
  Sound { start, end: start, peak: @peaks[at], peak_at: start }
}
