// Writes a summary to --out. Commands that write the same file take turns. A turn is a lock on the
// file itself, so it's shared by all of that file's names, and ends if its command is killed.
part of main

// A summary that's ready to be written.
type Packed { path: Path, bytes: List<u8>, turn: Turn }

// A file that isn't there can't be locked. A command that found none may only make a new one, and
// has to give way if another command is first to do that.
type Turn = locked(io.File) | no_file

// How one attempt to save ended.
type Attempt =
  | saved
  | gave_way               // Nothing has been printed or changed, so it can be tried again.
  | lost(io.Error)         // The old file is as it was, or absent.
  | unsynced(io.Error)     // The new file has the name, but a power cut may bring the old one back.
  | unconfirmed(io.Error)  // Either file may have the name.

// A save failed at its end, and the file couldn't be read to see whether it had been replaced.
type Unconfirmed { error: io.Error }

// There's no lock to wait for while another command drafts a new file. So a command that gave way
// has to keep looking, and this keeps it from spinning.
const pause_after_giving_way = 10ms

fn wait_for_turn(out: Path) -> Turn {
  claim never uses files except [files.read, io.open_to_write, io.File.lock]
  claim before io.open_to_write(_, create, _) { not create }

  loop {
    if io.stat(out)?.kind != :file { return :no_file }
    file = io.open_to_write(out, create: false) catch e {
      refuse_unless_summary(out)  // Rows are refused as such, even if they're read-only.
      fail e
    }

    // The command before this one may have given the name to a new file.
    file.lock()
    if io.stat(out) is some(named) and named.is_same_file(file.stat()) { return :locked(file) }
  }
}

fn refuse_unless_summary(out: Path) {
  file = file_details.open_regular_file(out) catch io.Error { reason: :missing, .. } { return }
  var reader = file.reader()
  _ = reader.fill(parcels.heading_size)
  if not parcels.begins_as_summary(reader.buffered()) {
    fail BadInput { message: "{out}: --out would overwrite a file that isn't a summary" }
  }
}

fn save_in_turn(take packed: Packed, text: Str) {
  // --out is only refused while nothing has been printed or changed.
  claim if fails BadInput(_) {
    every attempt_save returned attempt { attempt is :gave_way }
  }

  loop {
    // Another command may have made the file since this one looked.
    if packed.turn is :no_file { packed.turn = wait_for_turn(packed.path) }
    refuse_unless_summary(packed.path)
    match attempt_save(packed, text) {
      :saved => return
      :gave_way => _ = tasks.sleep(pause_after_giving_way)
      :lost(error) => fail error
      :unsynced(error) => {
        Log.line("tallies: warning: the summary may not survive a power cut: {error}")
        return
      }
      :unconfirmed(error) => fail Unconfirmed { error }
    }
  }
}

fn attempt_save(packed: Packed, text: Str) -> Attempt {
  claim if result is :gave_way {
    io.write_stdout never called and file_changes.PendingFile.commit never called
  }

  // This is kept outside the closure, since a failure to close the draft can't undo what was done.
  var attempt: Attempt? = none
  with_draft(packed, draft => attempt = save_and_print(draft, packed, text)) catch e {
    if attempt is none {
      return if e.reason is :busy { :gave_way } else { :lost(io.error(packed.path, e.reason)) }
    }
  }

  attempt else panic("a draft that was opened has been used")
}

// The draft of a new file replaces nothing, and keeps out other drafts of it, which fail with
// :busy.
fn with_draft(packed: Packed, fill: fn(file_changes.PendingFile) fails io.Error) {
  options = file_changes.SaveOptions {
    mode: 0o666,
    overwrite: if packed.turn is :no_file { :nothing } else { :writable },
  }

  file_details.with_parent(file_details.resolve_link(packed.path), (folder, name) => {
    file_changes.with_uncommitted_file_in(folder, name, options, fill)
  })
}

// The results are printed after all of the summary is on the disk, and before it takes its name. So
// a full disk prints nothing, and lost results leave the old file to run the command on again.
fn save_and_print(draft: file_changes.PendingFile, packed: Packed, text: Str) -> Attempt {
  if packed.turn is :no_file and io.stat(packed.path) is not none { return :gave_way }

  fill_draft(draft, packed.bytes) catch reason { return :lost(io.error(packed.path, reason)) }
  io.write_stdout(text) catch e { return :lost(e) }
  draft.commit() catch e { return judge_failed_commit(packed, e) }
  :saved
}

// The draft is locked too, so that the turn doesn't end as soon as it takes the file's name.
fn fill_draft(draft: file_changes.PendingFile, bytes: [u8]) {
  if FileControl.flock(draft.file, :exclusive) is :failed(reason) { fail reason }
  draft.file.write_at(0, bytes)
  draft.file.sync()
}

// A commit can fail after it has replaced the file, and then it's too late for the command to fail.
fn judge_failed_commit(packed: Packed, error: io.Error) -> Attempt {
  found = io.read(packed.path) catch e {
    return if e.reason is :missing { :lost(error) } else { :unconfirmed(error) }
  }

  if found == packed.bytes { :unsynced(error) } else { :lost(error) }
}
