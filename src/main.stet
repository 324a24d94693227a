// The command line. Only this module, with its parts, reads files or prints.
import cli
import csv
import file_changes
import file_details
import io
import printf
import sha256
import system { Disk }
import tasks
import unicode
import unix { FileControl }
import ./aliases
import ./checker
import ./compiler
import ./copies { RowFile, RowFiles }
import ./explain
import ./fingerprints
import ./flags
import ./gathering { Conflict, Gathering }
import ./lookups
import ./numbers { Places }
import ./parcels { Parcel }
import ./plan { Plan }
import ./results { Precision, Results }
import ./rows { BadRow, Row }
import ./spellings { Quotes, Spellings }
import ./summary { Memo }
import ./syntax { Depth, Mistake, Program }
import ./trials

part regions, saving

// Splits whole-country formulas into local summaries, a merging step and a final calculation.
type Command =
  | plan(formulas: cli.File)  // print the three routines, and what travels between servers
  // try the routines on different divisions of the rows
  | try_divisions(formulas: cli.File, csv: Files, Try)
  | run(formulas: cli.File, csv: Files, Run)  // summarize each file, merge, and print the results
  // write the summary of one part of the count
  | summarize(formulas: cli.File, csv: Files, Naming, Sending, Run)
  // write one summary of all the parts in several
  | merge(formulas: cli.File, summary: Files, Sending, Run)
  // merge summaries, finish the country, and print the results
  | finish(formulas: cli.File, summary: Files, Run)

type Files = List<cli.File> where it.size > 0

data Try {
  seed: Int = 1,     // choose the random divisions by this number
  rounds: Size = 3,  // try this many wholly random divisions
}

data Run {
  decimals: Places = results.usual_places,  // round fractions to this many places
  exact: Bool,                              // print fractions in full, as in 200/3
}

data Naming {
  name: Text,  // the part's name
}

data Sending {
  out: cli.File,  // where to write the summary
  whole: Text?,   // these are all the rows of each such place, so finish those places
}

Command is cli.Cli { try_divisions as "try" }
Try is cli.Cli
Run is cli.Cli
Naming is cli.Cli { name as "--name NAME" }
Sending is cli.Cli { whole as "--whole LEVEL" }

type Formulas { program: Program, quotes: Quotes }

// What's remembered of the CSV files that have been read.
type Seen { spellings: Spellings, row_files: RowFiles = Map(), part_name: Text = "" }

table Exit     | code: u8 {
  success      | 0
  disagreement | 1
  bad_input    | 2
  lost_output  | 3
}

// What a command has to print and save, once all of its input has been accepted.
type Output { text: Text, exit: Exit = :success, summary: Packed? = none }

// Something is wrong with a file that the user named.
type BadInput { message: Text }

fn read_text(file: cli.File) -> Text {
  io.read_text(file.path()) catch e { fail BadInput { message: "{e.unquoted()}" } }
}

fn read_formulas(file: cli.File) -> Formulas {
  text = unicode.nfc(read_text(file))    // Its names have to match those in the rows.
  source = text.trim_prefix("\u{feff}")  // Some editors start a file with this mark.
  program = checker.read(source) catch e {
    message = match e {
      Mistake(mistake) => "{file.path()}:{mistake.describe(source)}"
      TooDeep(_) => "{file.path()}: a formula is nested too deeply. Split it up with `let`"
    }

    fail BadInput { message }
  }

  Formulas { quotes: spellings.find_quotes(program, source, Frozen.of("{file.path()}")), program }
}

// A file that's named twice, as by two overlapping wildcards, would be counted twice.
fn refuse_repeats(files: [cli.File]) {
  var seen = Set<(Int, Int)>()
  for file in files {
    found = io.stat(file.path()) catch e { fail BadInput { message: "{e.unquoted()}" } }
    if found is some(stat) and not seen.add((stat.device, stat.inode)) {
      fail BadInput { message: "{file.path()}: this file is named twice" }
    }
  }
}

// The end is looked at before the bytes are decoded, since a cut may fall inside a character.
fn read_csv(file: cli.File) -> Text {
  claim if succeeds { result.ends_with("\n") }

  bytes = io.read(file.path()) catch e { fail BadInput { message: "{e.unquoted()}" } }
  not_utf8 = BadInput { message: "{io.error(file.path(), :not_utf8).unquoted()}" }
  if bytes.starts_with([0xff, 0xfe]) { fail not_utf8 }  // This UTF-16 ends its lines with a zero.
  if not bytes.ends_with("\n") {
    fail BadInput {
      message: "{file.path()}: this file may be cut short, since it doesn't end with a line break",
    }
  }

  bytes.into_text() else fail not_utf8
}

fn read_rows(program: Program, file: cli.File, edit seen: Seen) -> List<Row> {
  claim if succeeds { rows.read never failed and Spellings.add_row never failed }
  claim every rows.read returned sheet {
    if succeeds {
      aliases.are_renamed(program.schema.aliases.lines, sheet.rows, result)
    }
  }

  text = read_csv(file)
  var sheet = rows.read(program.schema, text) catch e {
    message = match e {
      BadRow(row) => "{file.path()}:{row.line}: {printf.replace_control_chars(row.message)}"
      csv.ParseError(error) => "{file.path()}:{error.line}: {error.kind.message()}"
    }

    fail BadInput { message }
  }

  name = Frozen.of("{file.path()}")
  for at, row in sheet.rows {
    seen.spellings.add_row(row, name, sheet.lines[at]) catch e {
      fail BadInput { message: e.describe() }
    }
  }

  if not sheet.rows.is_empty() { seen.warn_of_copy(name.value, text) }
  program.schema.aliases.rename(edit sheet.rows)
  take sheet.rows
}

fn Seen.warn_of_copy(edit self, name: Str, text: Str) {
  file = RowFile { name, part_name: @part_name }
  if copies.add(edit @row_files, sha256.sha256(text), file) is some(copied) {
    io.print_error(copied.warning())
  }
}

// Reports flags on standard error, for a command that runs the plan and doesn't print it.
fn compile_and_warn(program: Program) -> Plan {
  plan = compiler.compile(program)
  for finding in flags.find(plan) {
    if finding.severity is :flag { io.print_error(finding.text().trim_end()) }
  }

  lookups.added_to(plan)
}

fn print_plan(formulas: cli.File) -> Output {
  Output { text: explain.report(compiler.compile(read_formulas(formulas).program)) }
}

fn try_divisions(formulas: cli.File, files: [cli.File], options: Try) -> Output {
  Formulas { program, quotes } = read_formulas(formulas)
  refuse_repeats(files)
  var seen = Seen { spellings: Spellings(program.schema, quotes) }
  all_rows = files.flat_map(file => read_rows(program, file, edit seen))
  compare(program, compile_and_warn(program), all_rows, options)
}

fn compare(program: Program, plan: Plan, all_rows: [Row], options: Try) -> Output {
  report = trials.try_divisions(program, plan, all_rows, options.seed, options.rounds)
  Output { text: report.text, exit: if report.all_agree { :success } else { :disagreement } }
}

// Each file is summarized by itself, as it would be on its own server.
fn run(formulas: cli.File, files: [cli.File], options: Run) -> Output {
  Formulas { program, quotes } = read_formulas(formulas)
  refuse_repeats(files)
  plan = compile_and_warn(program)
  var country = summary.summarize(plan, []), memo = Memo(plan)
  var found = Results()
  var seen = Seen { spellings: Spellings(program.schema, quotes) }
  for file in files {
    country.merge(summary.summarize_with(edit memo, read_rows(program, file, edit seen)))
  }

  country.finish(plan, 0, edit found)
  Output { text: results.report(program, found, options.precision()) }
}

fn Run.precision(self) -> Precision {
  if @exact { :exact } else { :rounded(@decimals) }
}

fn carry_out(command: Command) -> Output {
  match command {
    :plan(formulas) => print_plan(formulas)
    :try_divisions(formulas, files, options) => try_divisions(formulas, files, options)
    :run(formulas, files, options) => run(formulas, files, options)
    :summarize(formulas, files, naming, sending, options) => {
      summarize(formulas, files, naming.name, sending, options)
    }
    :merge(formulas, files, sending, options) => merge(formulas, files, sending, options)
    :finish(formulas, files, options) => finish(formulas, files, options)
  }
}

fn deliver(take output: Output) -> Exit {
  if take output.summary is some(packed) {
    save_in_turn(packed, output.text)
  } else {
    io.write_stdout(output.text)
  }

  output.exit
}

fn refuse(message: Str) -> Exit {
  io.print_error("tallies: {message}")
  :bad_input
}

fn report_loss(message: LogLine) -> Exit {
  Log.line(message)
  :lost_output
}

fn main() -> u8 {
  // `try` never reports success if a division disagreed.
  claim every trials.try_divisions returned report {
    report.all_agree or result == 1 or result == 3
  }

  // If a file of rows is refused, so is the whole count, and no results are printed.
  claim if rows.read failed _ { result == 2 and io.write_stdout never called }
  claim if Spellings.add_row failed _ { result == 2 and io.write_stdout never called }

  // The same goes for a summary, and nothing is saved either.
  claim if parcels.unpack failed _ or Gathering.add failed _ {
    result == 2 and io.write_stdout never called and attempt_save never called
  }

  // A summary is only counted once it has been checked against these formulas.
  claim before Gathering.add(_, parcel, _) { last parcels.unpack returned parcel }
  claim before parcels.unpack(_, wanted) { fingerprints.of returned wanted }

  // No file is changed unless all of the input was accepted.
  claim never uses files except [files.read, wait_for_turn, attempt_save]
  claim every attempt_save returned attempt { attempt is :gave_way or result == 0 or result == 3 }

  // Nor is one replaced without a look at what's in it.
  claim before attempt_save(packed, _) { refuse_unless_summary(packed.path) returned _ }

  // No rows are taken from a file that stops partway through a line.
  claim before rows.read(_, text) { text.ends_with("\n") }

  command = cli.read<Command>("tallies") catch e { return cli.report(e) }
  exit = deliver(carry_out(command)) catch e {
    match e {
      BadInput(bad) => refuse(bad.message)
      Conflict(conflict) => refuse(conflict.message)
      io.Error(error) => report_loss("tallies: output was lost: {error}")
      Unconfirmed(save) => {
        report_loss("tallies: can't tell whether the summary was written: {save.error}")
      }
    }
  }

  exit.code
}
