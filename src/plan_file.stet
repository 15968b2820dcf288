// The file that the plan is kept in, which others may change while this run has it open.
import file_changes { Snapshot }
import io
import json
import ./plan { Plan }

// As for any document, less the umask. Without it a new file would be private.
const new_file_mode = 0o666

// What a save does if the file has changed since this run last read or wrote it.
pub type IfChanged = stop | overwrite

pub type SaveResult = saved(file_name: Text) | file_changed | failed(io.Error)

// How the keys save a plan. Main passes in its PlanFile's `save`, and tests can do without a disk.
pub type Save = fn(Plan, IfChanged) -> SaveResult

// `known` is what this run last read from the file, or wrote to it.
pub type PlanFile { path: Path, known: Snapshot }

// The plan is none if there's no file yet.
pub fn open(path: Path) -> (PlanFile, Plan?) {
  file = PlanFile { path, known: file_changes.snapshot(path) }
  bytes = file.known.bytes else return (file, none)
  loaded = json.decode_strict<Plan>(bytes)
  if loaded.flaw() is some(flaw) { fail flaw }
  (file, loaded)
}

pub fn PlanFile.save(edit self, made: Plan, if_changed: IfChanged) -> SaveResult {
  @write(made, if_changed) catch e {
    return if e.reason is :changed { :file_changed } else { :failed(e) }
  }

  :saved(@path.display())
}

// Fails with `changed` if the file holds something other than `known`, and may not be overwritten.
fn PlanFile.write(edit self, made: Plan, if_changed: IfChanged) {
  // Saving never replaces contents that this run hasn't read or written, unless it's told to.
  claim before Snapshot.replace_if_unchanged(replaced, _, _, _) {
    if_changed is :overwrite or replaced.bytes is none or replaced.bytes == (old @known).bytes
  }

  claim if succeeds {
    any Snapshot.replace_if_unchanged(_, _, written, _) returned _ { @known.bytes == written }
  } else {
    @known.bytes == (old @known).bytes
  }

  // Reading a pipe would hold up the screen until someone wrote to it.
  if io.stat(@path) is some(stat) and stat.kind is not :file | :folder {
    fail io.error(@path, :not_file)
  }

  found = file_changes.snapshot(@path)
  if found.bytes is not none and found.bytes != @known.bytes and if_changed is :stop {
    fail io.error(@path, :changed)
  }

  bytes = json.encode(made).into_bytes()
  found.replace_if_unchanged(@path, bytes, new_file_mode)
  @known = Snapshot { bytes }
}
