// Lets a test mix a recording from sounds that may overlap, as a click over a word does.
import math { tau }
import ./sketch { samples }

const pitch = 150.0

pub data Layer { from: Duration, to: Duration, peak: Int, fade: Duration, is_tone: Bool }

// A steady tone that fades in and out.
pub fn voice(from: Duration, to: Duration, peak: Int = 6_000, fade: Duration = 50ms) -> Layer {
  Layer { from, to, peak, fade, is_tone: true }
}

// Every sample of it is at this level, so its length and its peak are exact.
pub fn hum(from: Duration, to: Duration, peak: Int) -> Layer {
  Layer { from, to, peak, fade: 0ms, is_tone: false }
}

pub fn click(at: Duration, peak: Int = 30_000) -> Layer { hum(at, at + 8ms, peak) }

pub fn double_click(at: Duration) -> List<Layer> { [click(at), click(at + 150ms)] }

// Returns the loudest layer's level at each sample, and then two seconds of silence.
pub fn levels(layers: [Layer]) -> List<F64> {
  end = layers.map(layer => layer.to).max() else 0ms
  var mixed = List.filled(samples(end + 2s), 0.0)
  for layer in layers {
    (start, count) = (samples(layer.from), samples(layer.to - layer.from))
    for at in 0..count {
      share = min(F64(min(at + 1, count - at)) / F64(samples(layer.fade) + 1), 1.0)
      wave = if layer.is_tone {
        (tau * pitch * F64(at) / F64(sketch.rate)).cos().abs()
      } else {
        1.0
      }

      mixed[start + at] = max(mixed[start + at], F64(layer.peak) * share * wave)
    }
  }

  mixed
}
