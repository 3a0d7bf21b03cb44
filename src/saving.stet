// Writes the folder of clips.
import cores
import error
import file_trees { TreeWriter }
import io
import system
import ./cuts { Clip }
import ./draft { Draft }
import ./recording { Recording }
import ./report
import ./session { Session }
import ./takes
import ./wav

const clips_in_batch = 8  // A core writes this many at a time.

// With fewer files than this, the save ends by syncing each of them, and not the whole disk.
const min_clips_to_flush = 32

// Returns the list of doubts, which is saved too, as is that of takes. The folder appears whole or
// not at all, and never holds a stale clip from an earlier run.
pub fn save(folder: Path, source: Recording, split: Session) -> Text {
  claim if succeeds { report.lists_missing_lines(result, split) }

  // Nothing is saved if the recording has changed since it was opened.
  claim if succeeds { Recording.fail_if_changed(source) returned _ }

  options = system.TreeOptions {
    max_total_bytes: system.no_limit,
    mode: draft.file_mode,
    allow_empty_target: true,
  }

  var listed = ""
  file_trees.save_tree_with(folder, options, (edit tree) => {
    listed = add_clips(edit tree, folder, source, split)
    tree.add_file("doubts.txt", add => add(listed))
    tree.add_file("takes.txt", add => add(takes.text(split)))
    source.fail_if_changed()
  })

  listed
}

// Returns the list of doubts, which is worked out while the disk catches up.
fn add_clips(edit tree: TreeWriter, folder: Path, source: Recording, split: Session) -> Text {
  claim if succeeds { report.lists_missing_lines(result, split) }
  claim if succeeds {
    every clip in split.clips { copy_clip(clip) returned _ }
  }

  first = split.clips.first() else return report.text(split)
  rest = split.clips[1..]
  var buffer = List<u8>()
  shared = draft.begin(
    edit tree,
    folder,
    file_name(first, split),
    add => copy_clip(first, split, source, edit buffer, (_, chunk) => add(chunk)),
  ) else {
    for clip in rest {
      tree.add_file(
        file_name(clip, split),
        add => copy_clip(clip, split, source, edit buffer, (_, chunk) => add(chunk)),
      )
    }

    return report.text(split)
  }

  if split.clips.size < min_clips_to_flush { return add_on_all_cores(shared, rest, source, split) }
  shared.flush_during(folder, () => add_on_all_cores(shared, rest, source, split))
}

fn add_on_all_cores(shared: Draft, clips: [Clip], source: Recording, split: Session) -> Text {
  claim if succeeds { report.lists_missing_lines(result, split) }
  claim if succeeds {
    every clip in clips { copy_clip(clip) returned _ }
  }

  batches = clips.chunks(clips_in_batch).list()
  _ = cores.map(batches, batch => add_batch(shared, batch, split, source))
  prove every batch in batches { add_batch(_, batch, _, _) returned _ }
  prove every batch in batches {
    every clip in batch { copy_clip(clip) returned _ }
  }

  report.text(split)
}

fn add_batch(shared: Draft, clips: [Clip], split: Session, source: Recording) {
  claim if succeeds {
    every clip in clips { copy_clip(clip) returned _ }
  }

  var buffer = List<u8>()
  for clip in clips { add_to_draft(shared, clip, split, source, edit buffer) }
}

fn add_to_draft(
  shared: Draft,
  clip: Clip,
  split: Session,
  source: Recording,
  edit buffer: List<u8>,
) {
  claim if succeeds { copy_clip(clip) returned _ }

  // Each byte that's written is the header's or the slice's, and goes in its own place.
  claim before io.File.write_at(_, at, data) {
    clip.start <= clip.end
      and wav.header(clip.end - clip.start, split.settings.rate) is some(header)
      and every raw: List<u8> {
        if source.holds(raw) {
          appears_at(header + raw[2 * clip.start..2 * clip.end], data, at)
        }
      }
  }

  shared.add_file(file_name(clip, split), add => copy_clip(clip, split, source, edit buffer, add))
}

fn file_name(clip: Clip, split: Session) -> Text { "{split.lines[clip.line].name}.wav" }

fn copy_clip(
  clip: Clip,
  split: Session,
  source: Recording,
  edit buffer: List<u8>,
  add: fn(Size, [u8]) fails error.Error,
) {
  claim before Recording.read_samples(_, start, end, header, _, _) {
    start == clip.start
      and end == clip.end
      and wav.describes(header, end - start, split.settings.rate)
  }

  claim if succeeds {
    Recording.read_samples.calls.size == 1 and Recording.read_samples never failed
  }

  header = wav.header(clip.end - clip.start, split.settings.rate)
    else fail error.other("{file_name(clip, split)} is too long for a WAV file")
  source.read_samples(clip.start, clip.end, header, edit buffer, add)
}
