// Converts between a recording's own units and those that people use.

// Samples a second, from a telephone's to the most that any recorder makes.
pub type Rate = Int where 8_000 <= it <= 768_000

pub fn samples_in(length: Duration, rate: Rate) -> Int { length.ms() * rate / 1_000 }

pub fn duration_of(samples: Int, rate: Rate) -> Duration {
  Duration.from_ms(samples * 1_000 / rate)
}

expect samples_in(20ms, 44_100) == 882
expect duration_of(72_000, 48_000) == 1.5s
