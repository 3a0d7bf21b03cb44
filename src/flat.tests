// Lets a test join raw samples into a recording whose levels are flat, so that they're exact.
import ./sketch { samples }

// With these, `hush` is quiet, `talk` is speech and `click` is loud enough to be one.
pub const options = "--quiet-db -22 --click-db -1"

const talk_level = 12_336
const talk_rise = 257

pub const click = steady(samples(10ms), 32_382)
pub const double_click = click + hush(150ms) + click

pub fn hush(length: Duration) -> List<u8> { steady(samples(length), 2_336) }

// Speech peaks halfway through, at one sample that's a little louder.
pub fn talk(length: Duration, level: u16 = talk_level) -> List<u8> {
  steady(samples(length / 2), level) + abrupt_talk(length / 2, level)
}

// This peaks at its first sample, as a click does.
pub fn abrupt_talk(length: Duration, level: u16 = talk_level) -> List<u8> {
  steady(1, level + talk_rise) + steady(samples(length) - 1, level)
}

fn steady(count: Int, level: u16) -> List<u8> {
  var raw = List<u8>()
  for _ in 0..count { raw.put_le16(level) }
  raw
}
