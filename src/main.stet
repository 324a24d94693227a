// The command line. Only this module, with its parts, reads files or prints.
import cli
import csv
import file_changes
import file_details
import io
import printf
import sha256
import system { Disk }
import tasks
import unicode
import unix { FileControl }
import ./aliases
import ./checker
import ./compiler
import ./copies { RowFile, RowFiles }
import ./explain
import ./fingerprints { Fingerprint }
import ./flags
import ./gathering { Conflict, Gathering }
import ./lookups
import ./numbers { Places }
import ./parcels { Parcel }
import ./plan { Plan }
import ./results { Precision, Results }
import ./rows { BadRow, Row, Sheet }
import ./spellings { Quotes, Spellings }
import ./summary { Memo, Summary }
import ./syntax { Depth, Mistake, Program, Schema }
import ./trials

part inputs, regions, saving

// Splits whole-country formulas into local summaries, a merging step and a final calculation.
type Command =
  | plan(formulas: cli.File)  // print the three routines, and what travels between servers
  // try the routines on different divisions of the rows
  | try_divisions(formulas: cli.File, csv: Files, Try)
  | run(formulas: cli.File, csv: Files, Run)  // summarize each file, merge, and print the results
  // write the summary of one part of the count
  | summarize(formulas: cli.File, csv: Files, Naming, Sending, Run)
  // write one summary of all the parts in several
  | merge(formulas: cli.File, summary: Files, Sending, Run)
  // merge summaries, finish the country, and print the results
  | finish(formulas: cli.File, summary: Files, Run)

type Files = List<cli.File> where it.size > 0

data Try {
  seed: Int = 1,     // choose the random divisions by this number
  rounds: Size = 3,  // try this many wholly random divisions
}

data Run {
  decimals: Places = results.usual_places,  // round fractions to this many places
  exact: Bool,                              // print fractions in full, as in 200/3
}

data Naming {
  name: Text,  // the part's name
}

data Sending {
  out: cli.File,  // where to write the summary
  whole: Text?,   // these are all the rows of each such place, so finish those places
}

Command is cli.Cli { try_divisions as "try" }
Try is cli.Cli
Run is cli.Cli
Naming is cli.Cli { name as "--name NAME" }
Sending is cli.Cli { whole as "--whole LEVEL" }

table Exit     | code: u8 {
  success      | 0
  disagreement | 1
  bad_input    | 2
  lost_output  | 3
}

// What a command has to print and save, once all of its input has been accepted.
type Output { text: Text, exit: Exit = :success, summary: Packed? = none }

// For a command that runs the plan and doesn't print it. Its flags go to standard error instead,
// and it gets the lookups that make long lists quick.
fn plan_to_run(program: Program) -> Plan {
  compiled = compiler.compile(program)
  warn_of_flags(compiled)
  lookups.added_to(compiled)
}

fn warn_of_flags(plan: Plan) {
  for finding in flags.find(plan) {
    if finding.severity is :flag { io.print_error(finding.text().trim_end()) }
  }
}

fn print_plan(formula_file: cli.File) -> Output {
  Output { text: explain.report(compiler.compile(read_formulas(formula_file).program)) }
}

fn try_divisions(formula_file: cli.File, files: [cli.File], options: Try) -> Output {
  claim if is_row_refused() { fails BadInput(_) }

  formulas = read_formulas(formula_file)
  var reader = RowReader(formulas, files), all_rows = List<Row>()
  while take reader.next_file() is some(file_rows) { all_rows.append(file_rows) }
  compare(formulas.program, plan_to_run(formulas.program), all_rows, options)
}

fn compare(program: Program, plan: Plan, all_rows: [Row], options: Try) -> Output {
  report = trials.try_divisions(program, plan, all_rows, options.seed, options.rounds)
  Output { text: report.text, exit: if report.all_agree { :success } else { :disagreement } }
}

// Each file is summarized by itself, as it would be on its own server.
fn run(formula_file: cli.File, files: [cli.File], options: Run) -> Output {
  claim if is_row_refused() { fails BadInput(_) }

  formulas = read_formulas(formula_file)
  var reader = RowReader(formulas, files)
  plan = plan_to_run(formulas.program)
  var country = Summary.empty(plan), memo = Memo(plan), found = Results()
  while reader.next_file() is some(file_rows) {
    country.merge(summary.summarize(edit memo, file_rows))
  }

  country.finish(plan, 0, edit found)
  Output { text: results.report(formulas.program, found, options.precision()) }
}

fn Run.precision(self) -> Precision {
  if @exact { :exact } else { :rounded(@decimals) }
}

fn carry_out(command: Command) -> Output {
  match command {
    :plan(formulas) => print_plan(formulas)
    :try_divisions(formulas, files, options) => try_divisions(formulas, files, options)
    :run(formulas, files, options) => run(formulas, files, options)
    :summarize(formulas, files, naming, sending, options) => {
      summarize(formulas, files, naming.name, sending, options)
    }
    :merge(formulas, files, sending, options) => merge(formulas, files, sending, options)
    :finish(formulas, files, options) => finish(formulas, files, options)
  }
}

fn deliver(take output: Output) -> Exit {
  if take output.summary is some(packed) {
    save_in_turn(packed, output.text)
  } else {
    io.write_stdout(output.text)
  }

  output.exit
}

fn refuse(message: Str) -> Exit {
  io.print_error("tallies: {message}")
  :bad_input
}

fn report_loss(message: LogLine) -> Exit {
  Log.line(message)
  :lost_output
}

fn main() -> u8 {
  // `try` never reports success if a division disagreed.
  claim every trials.try_divisions returned report {
    report.all_agree or result == 1 or result == 3
  }

  // If a file of rows is refused, so is the whole count, and no results are printed.
  claim if rows.read failed _ { result == 2 and io.write_stdout never called }
  claim if Spellings.add_row failed _ { result == 2 and io.write_stdout never called }

  // The same goes for a summary, and nothing is saved either.
  claim if parcels.unpack failed _ or Gathering.add failed _ or Spellings.add_kept_name failed _ {
    result == 2 and io.write_stdout never called and attempt_save never called
  }

  // A summary is only counted once it has been checked against these formulas.
  claim before Gathering.add(_, parcel, _) { last parcels.unpack returned parcel }
  claim before parcels.unpack(_, wanted) { fingerprints.of returned wanted }

  // No file is changed unless all of the input was accepted.
  claim never uses files except [files.read, wait_for_turn, attempt_save]
  claim every attempt_save returned attempt { attempt is :gave_way or result == 0 or result == 3 }

  // Nor is one replaced without a look at what's in it.
  claim before attempt_save(packed, _) { refuse_unless_summary(packed.path) returned _ }

  // No rows are taken from a file that stops partway through a line.
  claim before rows.read(_, text) { text.ends_with("\n") }

  command = cli.read<Command>("tallies") catch e { return cli.report(e) }
  exit = deliver(carry_out(command)) catch e {
    match e {
      BadInput(bad) => refuse(bad.message)
      Conflict(conflict) => refuse(conflict.message)
      io.Error(error) => report_loss("tallies: output was lost: {error}")
      Unconfirmed(save) => {
        report_loss("tallies: can't tell whether the summary was written: {save.error}")
      }
    }
  }

  exit.code
}
