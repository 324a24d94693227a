// Reads the files that a command is given, and refuses any that can't be counted.
part of main

// Something is wrong with a file that the user named.
type BadInput { message: Text }

type Formulas { program: Program, quotes: Quotes }

// Hands out the rows of a command's CSV files, a file at a time. Every command gets its rows from
// one of these, so that they all make the same checks.
type RowReader {
  schema: read Schema,
  unread: [cli.File],
  part_name: Text,
  spellings: Spellings,
  row_files: RowFiles = Map(),
}

// A file that can't be read is bad input. Any other io.Error means that output was lost.
fn as_input<T: Owned>(attempt: fn() -> T fails io.Error) -> T {
  attempt() catch e { fail unreadable(e) }
}

fn unreadable(error: io.Error) -> BadInput { BadInput { message: error.unquoted() } }

fn read_formulas(file: cli.File) -> Formulas {
  // Its names have to match those in the rows.
  text = unicode.nfc(as_input(() => io.read_text(file.path())))
  source = text.trim_prefix("\u{feff}")  // Some editors start a file with this mark.
  program = checker.read(source) catch e {
    message = match e {
      Mistake(mistake) => "{file.path()}:{mistake.describe(source)}"
      TooDeep(_) => "{file.path()}: a formula is nested too deeply. Split it up with `let`"
    }

    fail BadInput { message }
  }

  Formulas { quotes: spellings.find_quotes(program, source, Frozen.of("{file.path()}")), program }
}

fn RowReader.new(formulas: Formulas, files: [cli.File], part_name: Str = "") -> RowReader {
  refuse_repeats(files)
  RowReader {
    schema: formulas.program.schema,
    unread: files,
    part_name,
    spellings: Spellings(formulas.program.schema, formulas.quotes),
  }
}

// A file that's named twice, as by two overlapping wildcards, would be counted twice.
fn refuse_repeats(files: [cli.File]) {
  var seen = Set<(Int, Int)>()
  for file in files {
    found = as_input(() => io.stat(file.path()))
    if found is some(stat) and not seen.add((stat.device, stat.inode)) {
      fail BadInput { message: "{file.path()}: this file is named twice" }
    }
  }
}

spec fn is_row_refused() -> Bool { rows.read failed _ or Spellings.add_row failed _ }

// Returns the next file's rows, with each listed spelling replaced by its name.
fn RowReader.next_file(edit self) -> List<Row>? {
  claim if is_row_refused() { fails BadInput(_) }
  claim every rows.read returned sheet {
    if succeeds {
      result is some(counted) and aliases.are_renamed(@schema.aliases.lines, sheet.rows, counted)
    }
  }

  file = try @unread.first()
  @unread = @unread[1..]

  name = Frozen.of("{file.path()}")
  text = read_csv(file)
  var sheet = parse_csv(@schema, name.value, text)
  @refuse_clashes(name, sheet)
  if not sheet.rows.is_empty() { @warn_of_copy(name.value, text) }
  @schema.aliases.rename(edit sheet.rows)
  take sheet.rows
}

// The end is looked at before the bytes are decoded, since a cut may fall inside a character.
fn read_csv(file: cli.File) -> Text {
  claim if succeeds { result.ends_with("\n") }

  bytes = as_input(() => io.read(file.path()))
  not_utf8 = unreadable(io.error(file.path(), :not_utf8))
  if bytes.starts_with([0xff, 0xfe]) { fail not_utf8 }  // This UTF-16 ends its lines with a zero.
  if not bytes.ends_with("\n") {
    fail BadInput {
      message: "{file.path()}: this file may be cut short, since it doesn't end with a line break",
    }
  }

  bytes.into_text() else fail not_utf8
}

fn parse_csv(schema: Schema, name: Str, text: Str) -> Sheet {
  rows.read(schema, text) catch e {
    message = match e {
      BadRow(row) => "{name}:{row.line}: {printf.replace_control_chars(row.message)}"
      csv.ParseError(error) => "{name}:{error.line}: {error.kind.message()}"
    }

    fail BadInput { message }
  }
}

fn RowReader.refuse_clashes(edit self, name: Frozen<Text>, sheet: Sheet) {
  for at, row in sheet.rows {
    @spellings.add_row(row, :line(name, sheet.lines[at])) catch e {
      fail BadInput { message: e.describe() }
    }
  }
}

fn RowReader.warn_of_copy(edit self, name: Str, text: Str) {
  file = RowFile { name, part_name: @part_name }
  if copies.add(edit @row_files, sha256.sha256(text), file) is some(copied) {
    io.print_error(copied.warning())
  }
}

fn read_parcel(file: cli.File, formula_file: cli.File, fingerprint: Fingerprint) -> Parcel {
  bytes = as_input(() => io.read(file.path()))
  parcels.unpack(bytes, fingerprint) catch fault {
    problem = match fault {
      :not_a_summary => "this isn't a summary"
      :damaged => "this summary is damaged or cut short"
      :other_formulas =>
        "this summary was made from other formulas than those in {formula_file.path()}"
    }

    fail BadInput { message: "{file.path()}: {problem}" }
  }
}

fn refuse_missing(files: [cli.File]) {
  for file in files {
    found = as_input(() => io.stat(file.path()))
    if found is none { fail unreadable(io.error(file.path(), :missing)) }
  }
}
