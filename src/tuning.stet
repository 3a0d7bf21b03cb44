// The user's settings, and the levels that follow from them.
import ./audio { Rate }
import ./runs { Level }

// Speech rises about 10 dB above the quiet level.
const min_speech_ratio = 3

pub data Settings {
  rate: Rate,
  quiet_level: Level,
  click_level: Level,
  min_gap: Duration,  // the shortest pause that may separate two takes
}

// A sound has to rise above this to be speech. None can, if that's beyond full scale.
pub fn Settings.swell_level(self) -> Level { Level(min(@min_speech_peak() - 1, 32_768)) }

pub fn Settings.min_speech_peak(self) -> Int { Int(@quiet_level) * min_speech_ratio }

// This is 6 dB below the click level, and above most echoes.
pub fn Settings.spike_level(self) -> Level { @click_level / 2 }

// Clicks that are within 12 dB of the click level may have been meant to reach it.
pub fn Settings.soft_click_level(self) -> Level { @click_level / 4 }

pub fn Settings.samples_in(self, length: Duration) -> Int { audio.samples_in(length, @rate) }
