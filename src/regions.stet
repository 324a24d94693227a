// The commands that count regions apart, and pass their summaries as files.
part of main

// A summary that's ready to be written.
type Packed { path: Path, bytes: List<u8> }

fn summarize(formulas: cli.File, files: [cli.File], name: Str, out: Path) -> Output {
  Formulas { program, quotes } = read_formulas(formulas)
  refuse_repeats(files)
  refuse_overwriting([formulas] + files, out)
  plan = compile_and_warn(program)
  var parcel = Parcel(plan, fingerprints.of(program), name)
  var seen = Seen { spellings: Spellings(program.schema, quotes) }
  for file in files { parcel.add_rows(plan, read_rows(program, file, edit seen)) }
  for hash, file in seen.files {
    parcel.row_files[hash] = RowFile { name: file, part_name: name }
  }

  Output { text: "", summary: Packed { path: out, bytes: parcel.pack() } }
}

fn merge(formulas: cli.File, files: [cli.File], out: Path) -> Output {
  program = read_formulas(formulas).program
  refuse_overwriting([formulas], out)
  _ = compile_and_warn(program)
  parcel = gather(formulas, program, files).combine()
  Output { text: "", summary: Packed { path: out, bytes: parcel.pack() } }
}

fn finish(formulas: cli.File, files: [cli.File], options: Run) -> Output {
  program = read_formulas(formulas).program
  plan = compile_and_warn(program)
  var country = gather(formulas, program, files).combine(), found = Results()
  country.summary.finish(plan, 0, edit found)
  Output { text: results.report(program, found, options.precision()) }
}

fn gather(formulas: cli.File, program: Program, files: [cli.File]) -> Gathering {
  fingerprint = fingerprints.of(program)
  var gathered = Gathering(program.schema)
  for file in files {
    bytes = io.read(file.path()) catch e { fail BadInput { message: "{e.unquoted()}" } }
    parcel = parcels.unpack(bytes, fingerprint) catch fault {
      problem = match fault {
        :not_a_summary => "this isn't a summary"
        :damaged => "this summary is damaged or cut short"
        :other_formulas =>
          "this summary was made from other formulas than those in {formulas.path()}"
      }

      fail BadInput { message: "{file.path()}: {problem}" }
    }

    duplicates = gathered.add(parcel, "{file.path()}") catch e {
      fail BadInput { message: e.message }
    }

    for duplicate in duplicates { warn_of_duplicate(duplicate) }
  }

  gathered
}

// Two regions may well call their files the same.
fn warn_of_duplicate(duplicate: Duplicate) {
  Duplicate { later, earlier } = duplicate
  if later.name != earlier.name { return print_copy_warning(later.name, earlier.name) }
  print_copy_warning("{later.name} in {later.part_name}", "{earlier.name} in {earlier.part_name}")
}

// The inputs have been looked at already, so an io.Error here means that `out` can't be written.
fn refuse_overwriting(inputs: [cli.File], out: Path) {
  for input in inputs {
    if io.is_same_file(input.path(), out) {
      fail BadInput { message: "{out}: --out would overwrite {input.path()}" }
    }
  }
}

// The results are printed after all of the summary is on the disk, and before it takes its name. So
// a full disk prints nothing, and lost results leave the old file to run the command on again.
fn save_and_print(packed: Packed, text: Str) {
  file_changes.save_by_writer(packed.path, durable: false, writer => {
    writer.add(packed.bytes)
    writer.sync()
    io.write_stdout(text)
  })

  // The file has been replaced, so it's too late to fail.
  io.sync_parent(packed.path) catch e {
    io.print_error("tallies: warning: {packed.path} may not survive a power cut: {e.unquoted()}")
  }
}
