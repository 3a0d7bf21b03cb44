import system { FakeDisk }
import unix { FakeProcess, FileControl, Process }

with Fs, Disk, FileInfo, FileControl = FakeDisk.new(), Process = FakeProcess.new()

const options = system.TreeOptions { max_total_bytes: system.no_limit }

fn save_with_draft(target: Path, name: Str) {
  file_trees.save_tree_with(target, options, (edit tree) => {
    shared = begin(edit tree, target, "first", add => add("1")) else panic("there's no draft")
    shared.add_file(name, add => {
      add(0, "2")
      add(1, "3")
    })
  })
}

test "a file that's added to the draft is saved with the tree, and survives a power cut" {
  save_with_draft("clips", "second")
  Disk.restart(each(0..10))
  expect io.list_names("clips") == ["first", "second"]
  expect io.read_text("clips/first") == "1" and io.read_text("clips/second") == "23"
}

test "a name that's taken fails the whole save" {
  expect save_with_draft("clips", "first") fails error.Error { subject: "first", .. }
  expect io.list_names(".").is_empty()
}

test "another save's tree is never taken for the draft" {
  io.make_folders(".partial-tree-of-other/tree")
  file_trees.save_tree_with("clips", options, (edit tree) => {
    expect begin(edit tree, "other", "first", add => add("1")) is none
  })
}

fn save_while_flushing() {
  file_trees.save_tree_with("clips", options, (edit tree) => {
    shared = begin(edit tree, "clips", "first", add => add("1")) else panic("there's no draft")
    _ = shared.flush_during("clips", () => tasks.sleep(10ms))
  })
}

test "a flush that fails means that nothing is saved, though later ones succeed" {
  FileControl.sync_filesystem.answer_next(:failed(each(:other, :full)))
  expect save_while_flushing() fails error.Error { subject: "clips", .. }
  expect io.list_names(".").is_empty()
}

test "a flush that can't be tried does no harm" {
  reason = each(FsError.invalid, FsError.busy)
  FileControl.sync_filesystem.answer_next(:failed(reason))
  save_while_flushing()
  expect (FileControl.sync_filesystem.calls.size > 1) == (reason is :busy)
  expect io.read_text("clips/first") == "1"
}
