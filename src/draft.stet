// Lets several cores add files to a folder that file_trees is saving.
//
// Its TreeWriter takes one file at a time. But it keeps the unfinished tree in a private folder
// beside the target, and syncs all that's there before it renames the tree into place. So files
// that are made there directly are saved with the rest, whole or not at all.
import error
import file_trees { TreeWriter }
import io
import system { Disk, FsError, OpenFile }
import tasks
import unix { FileControl, FileInfo }

pub const file_mode = 0o666

const pause_between_flushes = 1ms

// The unfinished tree.
pub type Draft { folder: OpenFile }

// Adds the first file to the tree that's being saved at `target`, and returns that tree. Returns
// none unless the file appears just where it's expected, and then the writer has to add the rest.
pub fn begin<E>(
  edit tree: TreeWriter,
  target: Path,
  name: Str,
  fill: fn(fn([u8]) fails error.Error) fails E | error.Error,
) -> Draft? {
  found = find_empty_tree(target)
  tree.add_file(name, fill: fill)
  folder = try take found
  :ok([entry]) = FileInfo.read_folder(folder) else return none
  if entry.name == name.bytes { Draft { folder } } else { none }
}

fn find_empty_tree(target: Path) -> OpenFile? {
  :ok(parent) = FileInfo.open_parent(target, :manage) else return none
  stage = try open_folder(parent, system.raw_name_bytes(".partial-tree-of-{try target.name()}"))
  :ok(entries) = FileInfo.read_folder(stage) else return none
  [entry] = entries.filter(entry => entry.kind is :folder) else return none
  tree = try open_folder(stage, entry.name)
  if FileInfo.read_folder(tree) is :ok([]) { tree } else { none }
}

fn open_folder(parent: OpenFile, name: [u8]) -> OpenFile? {
  :ok(folder) = Disk.open(parent.entry(name), :manage, :default) else return none
  folder
}

// Like `TreeWriter.add_file`, but any core may call it, and each chunk comes with its offset.
pub fn Draft.add_file<E>(
  self,
  name: Str,
  fill: fn(fn(Size, [u8]) fails error.Error) fails E | error.Error,
) {
  file = match Disk.open(@folder.entry(name), :create_new, :mode(file_mode)) {
    :ok(handle) => io.File.of(handle, name)
    :failed(reason) => fail not_saved(name, reason)
  }

  fill((at, bytes) => file.write_at(at, bytes) catch e { fail not_saved(name, e.reason) })
  file.close() catch e { fail not_saved(name, e.reason) }
}

// Keeps the disk writing while `work` adds files. The system would otherwise hold them all in
// memory until the sync that ends the save. This flushes other programs' files too, as that sync
// does for a large tree.
pub fn Draft.flush_during<T: Owned, E>(
  self,
  target: Path,
  work: fn() -> T fails E | error.Error,
) -> T {
  (made, failure) = tasks.all(
    () => {
      done = work()
      tasks.cancel_siblings()
      done
    },
    () => @flush_until_canceled(),
  )

  if failure is some(reason) { fail not_saved("{target}", reason) }
  made
}

// Returns why a flush failed. That has to fail the save, since no later sync may report it again.
fn Draft.flush_until_canceled(self) -> FsError? {
  while tasks.sleep(pause_between_flushes) is :woke {
    match tasks.uncanceled(forever, () => FileControl.sync_filesystem(@folder)) {
      :done | :failed(:busy) => {}
      :failed(:invalid) => return none  // This disk can only sync one file at a time.
      :failed(reason) => return reason
      else => return :other
    }
  }

  none
}

fn not_saved(name: Str, reason: FsError) -> error.Error { error.with_subject(reason.error(), name) }
