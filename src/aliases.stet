// The `read` lines of a formula file, which say that several spellings are one name.
import ./values { Value }

pub type Name = Frozen<Text>

// read column "spelling", "spelling" as "name"
pub data ReadLine { column: Size, spellings: List<Name>, name: Name }

// `names` has what each text in the lines stands for, in its column. A name stands for itself.
pub type Aliases { pub readonly lines: List<ReadLine> = [], names: Map<(Size, Name), Name> = Map() }
  claim every line in @lines {
    every spelling in line.spellings { @names.get((line.column, spelling)) == line.name }
  }

  claim every key, name in @names {
    key.1 == name or any line in @lines { line.lists(key.0, key.1) }
  }

  claim every key, name in @names {
    any line in @lines { line.column == key.0 and line.name == name }
  }

  // No name stands for yet another.
  claim every key, name in @names { @names.get((key.0, name)) == name }

// `at` is the position of the text among the line's spellings, with its name coming last.
pub data Ambiguity { at: Size, is_also_name: Bool }

pub fn Aliases.new() -> Aliases { Aliases {} }

// Refuses a line that would give some text two meanings.
pub fn Aliases.add(edit self, take line: ReadLine) {
  claim if succeeds { @lines == old @lines + [old line] }

  var listed = Set<Name>()
  for at, spelling in line.spellings {
    invariant every done in line.spellings[..at] {
      listed.has(done) and not @names.has((line.column, done))
    }

    known = @names.get((line.column, spelling))
    if known is not none or not listed.add(spelling) {
      fail Ambiguity { at, is_also_name: known == spelling }
    }
  }

  if listed.has(line.name) or @is_listed(line.column, line.name) {
    fail Ambiguity { at: line.spellings.size, is_also_name: true }
  }

  @names[(line.column, line.name)] = line.name
  spec named = @names
  prove every spelling in line.spellings { not named.has((line.column, spelling)) }
  for at, spelling in line.spellings {
    invariant every done in line.spellings[..at] { @names.get((line.column, done)) == line.name }
    invariant every key, name in named { @names.get(key) == name }

    @names[(line.column, spelling)] = line.name
  }

  @lines.push(line)
}

// Returns the name that a row counts for, if it has this text in this column.
pub fn Aliases.name_for(self, column: Size, written: Name) -> Name {
  @names.get((column, written)) else written
}

pub fn Aliases.is_listed(self, column: Size, written: Name) -> Bool {
  @name_for(column, written) != written
}

// Returns whether a line for this column has the text, before or after its `as`.
pub fn Aliases.mentions(self, column: Size, text: Name) -> Bool { @names.has((column, text)) }

// Replaces each listed spelling in these rows by its name.
pub fn Aliases.rename(self, edit rows: [List<Value>]) {
  claim are_renamed(@lines, old rows, rows)

  if @lines.is_empty() { return }
  for edit row in rows { @rename_row(edit row) }
}

fn Aliases.rename_row(self, edit row: List<Value>) {
  claim is_renamed(@lines, old row, row)

  for column, edit value in row {
    if value is :text(written) { value = :text(@name_for(column, written)) }
  }
}

// Each row is there once, and each of its cells is what the lines say.
pub spec fn are_renamed(lines: [ReadLine], written: [List<Value>], counted: [List<Value>]) -> Bool {
  counted.size == written.size and every at, row in written { is_renamed(lines, row, counted[at]) }
}

spec fn is_renamed(lines: [ReadLine], written: [Value], counted: [Value]) -> Bool {
  counted.size == written.size
    and every column, cell in written { counts_for(lines, column, cell, counted[column]) }
}

// A cell has the name of every line that lists it. If no line does, it's left alone.
spec fn counts_for(lines: [ReadLine], column: Size, written: Value, counted: Value) -> Bool {
  :text(spelling) = written else return counted == written
  (counted == written or any line in lines { line.lists(column, spelling) })
    and every line in lines {
      if line.lists(column, spelling) { counted == :text(line.name) }
    }
}

spec fn ReadLine.lists(self, column: Size, spelling: Name) -> Bool {
  @column == column and @spellings.has(spelling)
}
