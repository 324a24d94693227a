import ./compiler
import ./fixtures
import ./generated
import ./results { Results }
import ./rows

fn parcel_of(formulas: Str, csv: Str, depth: Size) -> Parcel {
  program = fixtures.program_of(formulas)
  plan = compiler.compile(program)
  var parcel = Parcel(plan, fingerprints.of(program), "north"), found = Results()
  var memo = Memo(plan)
  parcel.add_rows(edit memo, rows.read(program.schema, csv).rows)
  parcel.finish(plan, depth, edit found)
  parcel
}

test "a parcel is read back as it was written, at every level" {
  seed = each(0..100)
  parcel = parcel_of(generated.formulas(seed), generated.election(seed), each(1..=4))
  expect unpack(parcel.pack(), parcel.formulas) == parcel
}

test "a number of any size is read back as it was written" {
  huge = "9".repeat(30_000)
  parcel = parcel_of("x = sum(-{huge} / votes) y = sum(votes / {huge})", fixtures.election, 1)
  expect unpack(parcel.pack(), parcel.formulas) == parcel
}

test "a file is refused if it's cut anywhere, or has any byte changed, added or removed" {
  parcel = parcel_of("x per candidate = sum(votes)", fixtures.election, 1)
  file = parcel.pack()
  for at in 0..file.size {
    expect unpack(file[..at], parcel.formulas) fails Fault.damaged
    expect unpack(file[..at] + file[at + 1..], parcel.formulas) fails Fault.damaged
      | Fault.not_a_summary
    for byte in 0..256 {
      var added = copy file, changed = copy file
      added.insert(at + 1, u8(byte))
      expect unpack(added, parcel.formulas) fails Fault.damaged | Fault.not_a_summary
      if u8(byte) == file[at] { continue }
      changed[at] = u8(byte)
      expect unpack(changed, parcel.formulas) fails Fault.damaged | Fault.not_a_summary
    }
  }
}

test "rows, two summaries in one file, and a summary of other formulas are refused" {
  parcel = parcel_of("x = sum(votes)", fixtures.election, 4)
  other = parcel_of("x = sum(registered)", fixtures.election, 4)
  expect unpack(fixtures.election, parcel.formulas) fails Fault.not_a_summary
  expect unpack(parcel.pack() + parcel.pack(), parcel.formulas) fails Fault.damaged
  expect unpack(other.pack(), parcel.formulas) fails Fault.other_formulas
}
