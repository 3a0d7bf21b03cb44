import system { FakeDisk }
import tasks
import unix { FakeProcess, Process }
import ./sketch
import ./trial

with Fs, Disk, FileInfo, FileControl = FakeDisk.new(), Process = FakeProcess.new()

test "nothing is saved if the recording is edited after its scan, even in place" {
  io.save("raw", sketch.render([:quiet(300ms), :speech(700ms), :quiet(300ms)]))
  source = recording.open("raw")
  scan = source.scan(sketch.settings)
  split = trial.split(scan, "start: New game")
  _ = save("before", source, split)

  _ = tasks.sleep(1s)
  io.open_to_write("raw").write_at(4_000, [0xff, 0x7f])
  expect save("after", source, split) fails io.Error { reason: :changed, .. }
  expect io.list_names(".") == ["before", "raw"]
}
