import system { FakeDisk }

with Fs, Disk, FileInfo, FileControl = FakeDisk.new()

test "a recording that's still growing is noticed" {
  io.save("raw", [1, 0])
  source = open("raw")
  source.fail_if_changed()
  io.open_to_write("raw").add([2, 0])
  expect source.fail_if_changed() fails io.Error { reason: :changed, .. }
}

test "a recording that has shrunk gives no short clip" {
  io.save("raw", [1, 0, 2, 0])
  source = open("raw")
  io.open_to_write("raw").resize(2)
  expect source.read_samples(0, 2, _ => {}) fails io.Error { reason: :changed, .. }
}
