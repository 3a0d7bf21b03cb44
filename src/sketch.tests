// Lets a test sketch a recording as a list of what's heard in it.
import random
import ./runs { Level, Scan, Sound }
import ./tuning { Settings }

pub const rate = 8_000
pub const quiet_level = 328
pub const click_level = 8_231
pub const settings = Settings { rate, quiet_level, click_level, min_gap: 250ms }

pub type Event =
  | quiet(Duration)
  | speech(Duration)
  | murmur(Duration)  // speech that's too soft to make a spike
  | shout(Duration)
  | breath(Duration)
  | click
  | soft_click
  | tick

pub const double_click: List<Event> = [:click, :quiet(150ms), :click]

pub fn samples(length: Duration) -> Int { length.ms() * 8 }

pub fn Event.shape(self) -> (Duration, u16, Duration) {
  // The length, the peak and the time that it takes to reach it
  match self {
    :quiet(length) => (length, 0, 0ms)
    :speech(length) => (length, 7_000, length / 2)
    :murmur(length) => (length, 3_000, length / 2)
    :shout(length) => (length, 30_000, length / 2)
    :breath(length) => (length, 600, length / 2)
    :click => (30ms, 25_000, 1ms)
    :soft_click => (30ms, 5_000, 1ms)
    :tick => (5ms, 1_500, 1ms)
  }
}

// A sound rises evenly from just above the quiet level, and falls back to it.
pub fn Event.level_at(self, at: Int) -> F64 {
  (length, peak, attack) = @shape()
  (count, top) = (samples(length), samples(attack))
  low = F64(min(peak, quiet_level + 1))
  share = if at < top { F64(at) / F64(top) } else { F64(count - at) / F64(count - top) }
  low + share * (F64(peak) - low)
}

pub fn scan(events: [Event]) -> Scan {
  Scan {
    sounds: sounds(events),
    swells: sounds(events).filter(sound => sound.peak >= 3 * quiet_level),
    spikes: sounds(events).filter(sound => sound.peak > click_level / 2),
    peaks: peaks(events),
    sample_count: events.sum(event => samples(event.shape().0)),
  }
}

// Takes each frame's level at its first sample.
fn peaks(events: [Event]) -> List<Level> {
  var found = List<Level>(), start = 0
  for event in events {
    end = start + samples(event.shape().0)
    for at in found.size * samples(runs.frame_length)..end by samples(runs.frame_length) {
      found.push(u16(event.level_at(at - start).to_int_clamped(0, 32_767)))
    }

    start = end
  }

  found
}

pub fn sounds(events: [Event]) -> List<Sound> {
  var found = List<Sound>(), at = 0
  for event in events {
    (length, peak, attack) = event.shape()
    end = at + samples(length)
    if peak > 0 {
      found.push(Sound { start: at, end, peak, peak_at: at + samples(attack) })
    }

    at = end
  }

  found
}

// Returns raw samples. Even the quiet is noisy, so that a slice can only match in one place.
pub fn render(events: [Event]) -> List<u8> {
  var bytes = List<u8>(), rng = random.new(1)
  for event in events {
    (length, peak, attack) = event.shape()
    (low, high) = if peak == 0 { (0, 50) } else { (quiet_level + 1, Int(peak)) }
    for at in 0..samples(length) {
      level = if at == samples(attack) { Int(peak) } else { low + rng.below(high - low) }
      bytes.put_le16(u16.wrap(if at % 2 == 0 { level } else { -level }))
    }
  }

  bytes
}
