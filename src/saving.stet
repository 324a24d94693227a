// Writes a summary to --out. Commands that write the same file take turns. A turn is a lock on the
// file itself, so it's shared by all of that file's names, and ends if its command is killed. A
// command that found no file has no turn, and can only make a new one.
part of main

// A summary that's ready to be written.
type Packed { path: Path, bytes: List<u8>, turn: io.File? = none }

// Returns the locked file, or none if no regular file has that name.
fn wait_for_turn(out: Path) -> io.File? {
  claim never uses files except [files.read, io.open_to_write, io.File.lock]
  claim before io.open_to_write(_, create, _) { not create }

  loop {
    if io.stat(out)?.kind != :file { return none }
    file = io.open_to_write(out, create: false) catch e {
      refuse_unless_summary(out)  // Rows are refused as such, even if they're read-only.
      fail e
    }

    // The command before this one may have given the name to a new file.
    file.lock()
    if io.stat(out) is some(named) and named.is_same_file(file.stat()) { return file }
  }
}

fn refuse_unless_summary(out: Path) {
  file = file_details.open_regular_file(out) catch io.Error { reason: :missing, .. } { return }
  var reader = file.reader()
  _ = reader.fill(parcels.heading_size)
  if not parcels.begins_as_summary(reader.buffered()) {
    fail BadInput { message: "{out}: --out would overwrite a file that isn't a summary" }
  }
}

// Returns the exit code.
fn save_in_turn(take packed: Packed, text: Str) -> u8 {
  loop {
    if packed.turn is none { packed.turn = wait_for_turn(packed.path) }
    refuse_unless_summary(packed.path)
    if save_and_print(packed, text) is some(exit_code) { return exit_code }
    _ = tasks.sleep(10ms)
  }
}

// The results are printed after all of the summary is on the disk, and before it takes its name. So
// a full disk prints nothing, and lost results leave the old file to run the command on again.
// Returns the exit code, or none if another command got there first to make a new file.
fn save_and_print(packed: Packed, text: Str) -> u8? {
  claim if result is some(code) {
    code == 0 or code == 3
  } else {
    io.write_stdout never called and file_changes.PendingFile.commit never called
  }

  var is_started = false, exit_code: u8? = none
  with_draft(packed, draft => {
    if packed.turn is none and io.stat(packed.path) is not none {
      fail io.error(packed.path, :busy)
    }

    is_started = true
    fill_draft(draft, packed.bytes) catch reason { fail io.error(packed.path, reason) }
    io.write_stdout(text)
    exit_code = commit_draft(draft, packed)
  }) catch e {
    if exit_code is some(code) { return code }  // Closing it can't undo a commit.
    if is_started { return report_loss(e) }
    return if e.reason is :busy { none } else { report_loss(io.error(packed.path, e.reason)) }
  }

  exit_code
}

// The draft is locked too, so that the turn doesn't end as soon as it takes the file's name.
fn fill_draft(draft: file_changes.PendingFile, bytes: [u8]) {
  if FileControl.flock(draft.file, :exclusive) is :failed(reason) { fail reason }
  draft.file.write_at(0, bytes)
  draft.file.sync()
}

// The draft of a new file keeps out other drafts of it, which fail with :busy, and replaces
// nothing.
fn with_draft(packed: Packed, fill: fn(file_changes.PendingFile) fails io.Error) {
  options = file_changes.SaveOptions {
    mode: 0o666,
    overwrite: if packed.turn is none { :nothing } else { :writable },
  }

  file_details.with_parent(file_details.resolve_link(packed.path), (folder, name) => {
    file_changes.with_uncommitted_file_in(folder, name, options, fill)
  })
}

// Returns the exit code.
fn commit_draft(draft: file_changes.PendingFile, packed: Packed) -> u8 {
  draft.commit() catch e { return report_late_failure(packed, e) }
  0
}

// A save can fail after it has replaced the file, and then it's too late for the command to fail.
fn report_late_failure(packed: Packed, error: io.Error) -> u8 {
  found = io.read(packed.path) catch e {
    if e.reason is :missing { return report_loss(error) }
    return io.report(3, "tallies: can't tell whether the summary was written: {error}")
  }

  if found != packed.bytes { return report_loss(error) }
  io.report(0, "tallies: warning: the summary may not survive a power cut: {error}")
}
