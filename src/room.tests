// Plays a sketch in a room that echoes, so that its sounds may run together, and scans the result.
import ./mix { Layer }
import ./runs { Scan, Scanner }
import ./sketch { Event }

pub type Percent = Int where 0 <= it <= 50
pub type EchoMs = Int where 1 <= it <= 1_000

pub data Room {
  echo: Percent,    // of the sound that makes it
  echo_ms: EchoMs,  // the time that it takes to fall by 60 dB
}

pub const dry = Room { echo: 0, echo_ms: 1 }

pub fn Room.scan(self, events: [Event]) -> Scan { @scan_levels(events.flat_map(levels_of)) }

pub fn Room.scan_mix(self, layers: [Layer]) -> Scan { @scan_levels(mix.levels(layers)) }

pub fn Room.scan_levels(self, levels: [F64]) -> Scan {
  decay = F64(0.001).pow(1.0 / F64(sketch.samples(1ms * @echo_ms)))
  var bytes = List<u8>(), echo = 0.0
  for direct in levels {
    echo = max(echo * decay, direct * F64(@echo) / 100.0)
    bytes.put_le16(u16(max(direct, echo).round().to_int_clamped(0, 32_767)))
  }

  var scan = Scan {}
  Scanner(sketch.settings).add(edit scan, bytes)
  scan
}

fn levels_of(event: Event) -> List<F64> {
  List.filled_by(sketch.samples(event.shape().0), at => event.level_at(at))
}
