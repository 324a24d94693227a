// Reads rows from CSV text. One row that can't be read stops the whole count.
import csv
import unicode
import ./appearance
import ./numbers
import ./syntax { Column, Schema }
import ./values { Value }

// A value for each of the schema's columns.
pub type Row = List<Value>

// The values that a group's rows have in the columns of its grain.
pub type GroupKey = List<Value>

// The rows of one file, and the line on which each starts.
pub data Sheet { rows: List<Row>, lines: List<Int> }

pub data BadRow { line: Int, message: Text }

// A row is in a group only if it has the group's value in every column of the grain.
pub spec fn is_in_group(row: [Value], grain: [Size], key: [Value]) -> Bool {
  opaque
  key.size == grain.size and every at, column in grain { row.get(column) == key[at] }
}

pub fn key_of(row: [Value], grain: [Size]) -> GroupKey {
  claim every key: GroupKey { is_in_group(row, grain, key) == (key == result) }

  grain.map(column => copy row[column])
}

pub fn read(schema: Schema, text: Str) -> Sheet {
  var reader = read_header(text, find_separator(schema, text))
  positions = schema.columns.map(column => {
    reader.names.find(column.name)
      else fail BadRow { line: 1, message: "the header has no column `{column.name}`" }
  })

  var rows = List<Row>(), lines = List<Int>(), texts = Map<Text, Value>()
  while reader.next() {
    // This is surely a header, so say that before its `votes` is refused for not being digits.
    if names_every_column(reader.row, schema) { fail another_header(reader.line) }

    var row = Row()
    row.reserve(positions.size)
    for index, column in schema.columns {
      cell = unicode.trim(reader.row[positions[index]])
      row.push(read_cell(column, cell, reader.line, edit texts))
    }

    // This may only look like one, as a row of empty cells does if a column has no name. So a fault
    // in one of its cells is the better message.
    if has_only_names(reader.row, reader.names) { fail another_header(reader.line) }

    rows.push(row)
    lines.push(reader.line)
  }

  Sheet { rows, lines }
}

fn read_header(text: Str, separator: csv.Separator) -> csv.Reader {
  var reader = csv.named_reader(text, separator)
  reader.rename_columns(name => name_in(name))
  reader
}

// The right separator shows every declared column in the header. If none does, the likeliest one
// gives the best account of what's wrong.
fn find_separator(schema: Schema, text: Str) -> csv.Separator {
  likeliest = csv.guess_separator(text)
  choices: List<csv.Separator> = [likeliest, ',', ';', '\t', '|']
  for separator in choices {
    reader = read_header(text, separator) catch _ { continue }
    if schema.columns.all(column => reader.names.has(column.name)) { return separator }
  }

  likeliest
}

// Two regions' systems may encode the same accent differently, or pad with no-break spaces.
fn name_in(cell: Str) -> Text { unicode.nfc(unicode.trim(cell)) }

// Files that were joined end to end have a header in the middle, perhaps with a byte-order mark.
// Its other columns needn't be the first file's.
fn names_every_column(cells: [Text], schema: Schema) -> Bool {
  schema.columns.all(column => cells.any(cell => is_heading(cell, column.name)))
}

// This finds the header of a joined file that lacks a declared column.
fn has_only_names(cells: [Text], names: [Text]) -> Bool {
  cells.all(cell => names.any(name => is_heading(cell, name)))
}

// This is asked of every cell, so it first tries what's quick to see in ASCII.
fn is_heading(cell: Str, name: Str) -> Bool {
  if cell.bytes is [first, ..] and name.bytes is [wanted, ..] {
    if first is '!'..='~' and wanted is '!'..='~' and first != wanted { return false }
  }

  written = unicode.trim(cell.trim_prefix("\u{feff}"))
  if written.is_ascii() { written == name } else { name_in(written) == name }
}

fn another_header(line: Int) -> BadRow {
  BadRow { line, message: "this is another header. Give each file separately" }
}

// `texts` lets the rows share one copy of each name.
fn read_cell(column: Column, cell: Str, line: Int, edit texts: Map<Text, Value>) -> Value {
  if appearance.is_blank(cell) { fail BadRow { line, message: "`{column.name}` is blank" } }
  if not column.role.is_numeric {
    return texts.get_or_insert_by(cell, () => values.text(name_in(cell)))
  }

  // In Brazil 1.500 is fifteen hundred, so a count mustn't be read as a decimal.
  if column.role is :count and not cell.bytes.all(byte => byte.is_digit()) {
    fail BadRow { line, message: "`{column.name}` should be only digits, but is \"{cell}\"" }
  }

  :number(numbers.parse(cell) else fail BadRow {
    line,
    message: "`{column.name}` should be a number such as -12.5, but is \"{cell}\"",
  })
}
