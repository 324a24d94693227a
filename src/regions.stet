// The commands that count regions apart, and pass their summaries as files.
part of main

// A summary that's ready to be written.
type Packed { path: Path, bytes: List<u8> }

fn summarize(
  formulas: cli.File,
  files: [cli.File],
  name: Str,
  sending: Sending,
  options: Run,
) -> Output {
  claim if succeeds { rows.read never failed and Spellings.add_row never failed }

  Formulas { program, quotes } = read_formulas(formulas)
  whole = whole_depth(formulas, program, sending.whole)
  refuse_repeats(files)
  refuse_overwriting([formulas] + files, sending.out.path())
  plan = compile_and_warn(program)
  var parcel = Parcel(plan, fingerprints.of(program), name), found = Results()
  var seen = Seen { spellings: Spellings(program.schema, quotes) }
  for file in files { parcel.add_rows(plan, read_rows(program, file, edit seen)) }
  parcel.labels.add_all(seen.spellings.listed)
  for hash, file in seen.files {
    parcel.row_files[hash] = RowFile { name: file, part_name: name }
  }

  parcel.finish(plan, whole, edit found)
  Output {
    text: report_finished(program, parcel, found, options),
    summary: Packed { path: sending.out.path(), bytes: parcel.pack() },
  }
}

fn merge(formulas: cli.File, files: [cli.File], sending: Sending, options: Run) -> Output {
  program = read_formulas(formulas).program
  whole = whole_depth(formulas, program, sending.whole)
  refuse_overwriting([formulas], sending.out.path())
  plan = compile_and_warn(program)
  var found = Results()
  parcel = gather(formulas, program, files).combine(plan, whole, edit found)
  Output {
    text: report_finished(program, parcel, found, options),
    summary: Packed { path: sending.out.path(), bytes: parcel.pack() },
  }
}

fn finish(formulas: cli.File, files: [cli.File], options: Run) -> Output {
  program = read_formulas(formulas).program
  plan = compile_and_warn(program)
  var found = Results()
  country = gather(formulas, program, files).combine(plan, 0, edit found)
  Output { text: report_finished(program, country, found, options) }
}

// With no --whole, nothing larger than a row is known to be whole.
fn whole_depth(formulas: cli.File, program: Program, whole: Text?) -> Depth {
  levels = program.schema.columns[..program.schema.level_count()].map(column => copy column.name)
  name = whole else return levels.size + 1
  level = levels.find(unicode.nfc(name)) else fail BadInput {
    message: "--whole {name} isn't a level in {formulas.path()}, which has {levels.join(", ")}",
  }

  level + 1
}

// A formula whose places were all finished earlier is left out. But a count with no rows at all
// gets the bare headings that `run` prints.
fn report_finished(program: Program, parcel: Parcel, take found: Results, options: Run) -> Text {
  if not parcel.places.is_empty() { found.retain((_, groups) => not groups.is_empty()) }
  results.report(program, found, options.precision())
}

fn gather(formulas: cli.File, program: Program, files: [cli.File]) -> Gathering {
  claim if succeeds {
    parcels.unpack never failed and Gathering.add never failed and Spellings.add_row never failed
  }

  fingerprint = fingerprints.of(program)
  var gathered = Gathering(program.schema)
  for file in files {
    bytes = io.read(file.path()) catch e { fail BadInput { message: "{e.unquoted()}" } }
    parcel = parcels.unpack(bytes, fingerprint) catch fault {
      problem = match fault {
        :not_a_summary => "this isn't a summary"
        :damaged => "this summary is damaged or cut short"
        :other_formulas =>
          "this summary was made from other formulas than those in {formulas.path()}"
      }

      fail BadInput { message: "{file.path()}: {problem}" }
    }

    for duplicate in gathered.add(parcel, Frozen.of("{file.path()}")) {
      warn_of_duplicate(duplicate)
    }
  }

  gathered
}

// Two regions may well call their files the same.
fn warn_of_duplicate(duplicate: Duplicate) {
  Duplicate { later, earlier } = duplicate
  if later.name != earlier.name { return print_copy_warning(later.name, earlier.name) }
  print_copy_warning("{later.name} in {later.part_name}", "{earlier.name} in {earlier.part_name}")
}

// The inputs have been looked at already, so an io.Error here means that `out` can't be written.
fn refuse_overwriting(inputs: [cli.File], out: Path) {
  for input in inputs {
    if io.is_same_file(input.path(), out) {
      fail BadInput { message: "{out}: --out would overwrite {input.path()}" }
    }
  }
}

// What isn't a regular file is left to the save, which can't replace it.
fn refuse_unless_summary(out: Path) {
  if io.stat(out)?.kind != :file { return }

  var reader = io.reader(out)
  _ = reader.fill(parcels.heading_size)
  if not parcels.begins_as_summary(reader.buffered()) {
    fail BadInput { message: "{out}: --out would overwrite a file that isn't a summary" }
  }
}

// The results are printed after all of the summary is on the disk, and before it takes its name. So
// a full disk prints nothing, and lost results leave the old file to run the command on again.
// Returns the exit code.
fn save_and_print(packed: Packed, text: Str) -> u8 {
  claim result == 0 or result == 3

  var is_printed = false
  file_changes.save_by_writer(packed.path, writer => {
    writer.add(packed.bytes)
    writer.sync()
    io.write_stdout(text)
    is_printed = true
  }) catch e {
    return if is_printed { report_late_failure(packed, e) } else { report_loss(e) }
  }

  0
}

// A save can fail after it has replaced the file, and then it's too late for the command to fail.
fn report_late_failure(packed: Packed, error: io.Error) -> u8 {
  found = io.read(packed.path) catch e {
    if e.reason is :missing { return report_loss(error) }
    return io.report(3, "tallies: can't tell whether the summary was written: {error}")
  }

  if found != packed.bytes { return report_loss(error) }
  io.report(0, "tallies: warning: the summary may not survive a power cut: {error}")
}
