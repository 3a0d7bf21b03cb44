// Converts between a recording's own units and those that people use.

// Samples a second, from a telephone's to the most that any recorder makes.
pub type Rate = Int where 8_000 <= it <= 768_000

// Relative to full scale. 16-bit samples reach no lower than this.
pub type Decibels = Int where -90 <= it < 0

pub fn level_at(decibels: Decibels) -> u16 {
  level = 32_768.0 * F64(10).pow(F64(decibels) / 20.0)
  u16(level.round().to_int() else panic("a level is below full scale"))
}

pub fn samples_in(length: Duration, rate: Rate) -> Int { length.ms() * rate / 1_000 }

pub fn seconds_in(samples: Int, rate: Rate) -> F64 { F64(samples) / F64(rate) }

// Both times are in seconds.
pub fn time_range(start: F64, end: F64) -> Text { "{start.to_fixed(2)} to {end.to_fixed(2)}" }

expect samples_in(20ms, 44_100) == 882
expect seconds_in(72_000, 48_000) == 1.5
expect level_at(-40) == 328 and level_at(-12) == 8_231 and level_at(-90) == 1
