// The commands that count regions apart, and pass their summaries as files.
part of main

fn summarize(
  formula_file: cli.File,
  files: [cli.File],
  name: Str,
  sending: Sending,
  options: Run,
) -> Output {
  claim if is_row_refused() { fails BadInput(_) }

  formulas = read_formulas(formula_file)
  program = formulas.program
  whole = whole_depth(formula_file, program, sending.whole)
  var reader = RowReader(formulas, files, part_name: name)
  refuse_overwriting([formula_file] + files, sending.out.path())
  plan = plan_to_run(program)

  var parcel = Parcel(plan, fingerprints.of(program), name), memo = Memo(plan), found = Results()
  while reader.next_file() is some(file_rows) { parcel.add_rows(edit memo, file_rows) }
  parcel.other_names.add_all(reader.spellings.replaced)
  parcel.row_files = reader.row_files

  parcel.finish(plan, whole, edit found)
  text = report_finished(program, parcel, found, options)
  out = sending.out.path()
  Output { text, summary: Packed { path: out, bytes: parcel.pack(), turn: wait_for_turn(out) } }
}

fn merge(formula_file: cli.File, files: [cli.File], sending: Sending, options: Run) -> Output {
  program = read_formulas(formula_file).program
  whole = whole_depth(formula_file, program, sending.whole)
  refuse_overwriting([formula_file], sending.out.path())
  plan = plan_to_run(program)
  var found = Results()

  // --out may be an input, so the turn starts before any is read. A file that isn't there has no
  // turn to take, so it mustn't be read if another command then makes it.
  refuse_missing(files)
  turn = wait_for_turn(sending.out.path())
  parcel = gather(formula_file, program, files).combine(plan, whole, edit found)
  Output {
    text: report_finished(program, parcel, found, options),
    summary: Packed { path: sending.out.path(), bytes: parcel.pack(), turn },
  }
}

fn finish(formula_file: cli.File, files: [cli.File], options: Run) -> Output {
  program = read_formulas(formula_file).program
  plan = plan_to_run(program)
  var found = Results()
  country = gather(formula_file, program, files).combine(plan, 0, edit found)
  Output { text: report_finished(program, country, found, options) }
}

// With no --whole, nothing larger than a row is known to be whole.
fn whole_depth(formula_file: cli.File, program: Program, whole: Text?) -> Depth {
  name = whole else return program.schema.row_depth()
  levels = program.schema.columns[..program.schema.level_count()].map(column => copy column.name)
  level = levels.find(unicode.nfc(name)) else fail BadInput {
    message: "--whole {name} isn't a level in {formula_file.path()}, which has {levels.join(", ")}",
  }

  level + 1
}

// A formula whose places were all finished earlier is left out. But a count with no rows at all
// gets the bare headings that `run` prints.
fn report_finished(program: Program, parcel: Parcel, take found: Results, options: Run) -> Text {
  if not parcel.places.is_empty() { found.retain((_, groups) => not groups.is_empty()) }
  results.report(program, found, options.precision())
}

fn gather(formula_file: cli.File, program: Program, files: [cli.File]) -> Gathering {
  claim if succeeds {
    parcels.unpack never failed
      and Gathering.add never failed
      and Spellings.add_row never failed
      and Spellings.add_kept_name never failed
  }

  fingerprint = fingerprints.of(program)
  var gathered = Gathering(program.schema)
  for file in files {
    parcel = read_parcel(file, formula_file, fingerprint)
    for copied in gathered.add(parcel, Frozen.of("{file.path()}")) {
      io.print_error(copied.warning())
    }
  }

  gathered
}

// The inputs have been looked at already, so an io.Error here means that `out` can't be written.
fn refuse_overwriting(inputs: [cli.File], out: Path) {
  for input in inputs {
    if io.is_same_file(input.path(), out) {
      fail BadInput { message: "{out}: --out would overwrite {input.path()}" }
    }
  }
}
