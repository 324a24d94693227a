// The `read` lines of a formula file, which say that several spellings are one name.
import ./values { Value }

pub type Name = Frozen<Text>

// read column "spelling", "spelling" as "name"
pub data ReadLine { column: Size, spellings: List<Name>, name: Name }

// `names` has what each text in the lines stands for, in its column. A name stands for itself.
pub type Aliases { pub readonly lines: List<ReadLine> = [], names: Map<(Size, Name), Name> = Map() }

// `at` is the position of the text among the line's spellings, with its name coming last.
pub data Ambiguity { at: Size, is_also_name: Bool }

pub fn Aliases.new() -> Aliases { Aliases {} }

// Refuses a line that would give some text two meanings.
pub fn Aliases.add(edit self, take line: ReadLine) {
  var listed = Set<Name>()
  for at, spelling in line.spellings {
    known = @names.get((line.column, spelling))
    if known is not none or not listed.add(spelling) {
      fail Ambiguity { at, is_also_name: known == spelling }
    }
  }

  if listed.has(line.name) or @is_listed(line.column, line.name) {
    fail Ambiguity { at: line.spellings.size, is_also_name: true }
  }

  @names[(line.column, line.name)] = line.name
  for spelling in line.spellings { @names[(line.column, spelling)] = line.name }
  @lines.push(line)
}

// Returns the name that a row counts for, if it has this text in this column.
pub fn Aliases.name_for(self, column: Size, written: Name) -> Name {
  @names.get((column, written)) else written
}

pub fn Aliases.is_listed(self, column: Size, written: Name) -> Bool {
  @name_for(column, written) != written
}

// Replaces each listed spelling in these rows by its name.
pub fn Aliases.rename(self, edit rows: [List<Value>]) {
  if @lines.is_empty() { return }
  for edit row in rows {
    for column, edit value in row {
      if value is :text(written) { value = :text(@name_for(column, written)) }
    }
  }
}
