import system { FakeDisk }
import ./sketch

with Fs, Disk, FileInfo, FileControl = FakeDisk.new()

test "a recording that's still growing is noticed" {
  io.save("raw", [1, 0])
  source = open("raw")
  source.fail_if_changed()
  io.open_to_write("raw").add([2, 0])
  expect source.fail_if_changed() fails io.Error { reason: :changed, .. }
}

test "a recording that has shrunk gives no short clip" {
  io.save("raw", [1, 0, 2, 0])
  source = open("raw")
  io.open_to_write("raw").resize(2)
  var buffer = List<u8>()
  expect source.read_samples(0, 2, [], edit buffer, (_, _) => {}) fails io.Error {
    reason: :changed,
    ..,
  }
}

test "a recording that has shrunk gives no short scan" {
  io.save("raw", [1, 0, 2, 0])
  source = open("raw")
  io.open_to_write("raw").resize(2)
  expect source.scan(sketch.settings) fails io.Error { reason: :changed, .. }
}

test "a scan is the same wherever it's divided among the cores" {
  io.save("raw", sketch.render([:quiet(30ms), :speech(90ms), :quiet(20ms), :click, :tick]))
  scanner = Scanner(sketch.settings)
  var whole = Scan {}
  scanner.add(edit whole, io.read("raw"))
  expect whole.sounds.size == 2
  expect open("raw").scan_stretches(scanner, each(7, 64, 500, 9_000)) == whole
}
