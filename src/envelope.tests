type LowRate = Int where 8_000 <= it <= 12_000

test "the peaks are each frame's, however the samples are divided" (
  pattern: List<i16>,
  rate: LowRate,
  pieces: List<u8>,
) {
  samples = pattern.flat_map(sample => [sample] + List.filled(16, i16(0)))
  var bytes = List<u8>()
  for sample in samples { bytes.put_le16(u16.wrap(sample)) }

  // Pieces of an odd size are followed by themselves, and appended.
  var peaks = List<Level>(), at: Size = 0
  for piece in pieces {
    end = min(at + Int(piece), samples.size)
    if piece % 2 == 0 {
      add(edit peaks, bytes[2 * at..2 * end], at, rate)
    } else {
      var alone = List<Level>()
      add(edit alone, bytes[2 * at..2 * end], at, rate)
      append(edit peaks, alone, at, rate)
    }

    at = end
  }

  add(edit peaks, bytes[2 * at..], at, rate)
  expect peaks.map(peak => Int(peak))
    == samples.chunks(rate / 200).map(frame => frame.map(sample => Int(sample).abs()).max() else 0)
}
