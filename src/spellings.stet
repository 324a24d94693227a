// Refuses names that differ only in letter case or in invisible characters. The rows can't say
// whether such spellings mean one name, and counting them apart would split its votes.
import printf
import unicode
import ./syntax { Schema }
import ./values { Value }

// A name as it's written, and where.
pub data Spelling { name: Frozen<Text>, file: Frozen<Text>, line: Int }

pub data Clash { column: Text, one: Spelling, other: Spelling }

// Names only clash within a scope. For a level, `place` is the number of the place that it's in.
// The first level and the labels have the whole country, which is 0.
type Scope { column: Size, place: Size }

// The names in all the rows so far. `numbers` gives each a number, and saves working out its plain
// form for every row. `firsts` has the spelling that each plain form was first seen in.
pub type Spellings {
  schema: Schema,
  numbers: Map<(Scope, Frozen<Text>), Size> = Map(),
  firsts: Map<(Scope, Text), Spelling> = Map(),
}

pub fn Spellings.new(take schema: Schema) -> Spellings { Spellings { schema } }

pub fn Spellings.add_row(edit self, row: [Value], file: Frozen<Text>, line: Int) {
  var place: Size = 0
  for column, value in row {
    :text(name) = value else continue
    if @schema.columns[column].role is not :level { place = 0 }
    place = @add_name(Scope { column, place }, name, file, line)
  }
}

// Returns the name's number.
fn Spellings.add_name(
  edit self,
  scope: Scope,
  name: Frozen<Text>,
  file: Frozen<Text>,
  line: Int,
) -> Size {
  if @numbers.get((scope, name)) is some(number) { return number }

  spelling = Spelling { name, file, line }
  key = (scope, plain(name.value))
  if @firsts.get(key) is some(first) {
    fail Clash { column: @schema.columns[scope.column].name, one: spelling, other: first }
  }

  @firsts[key] = spelling
  @numbers[(scope, name)] = @firsts.size
  @firsts.size
}

// The invisible characters go first, since one may hide a space at the end of the name, or stand
// between a letter and its accent.
fn plain(name: Str) -> Text {
  var visible = ""
  for c in name.chars {
    if not unicode.is_default_ignorable(c) { visible.push_char(c) }
  }

  unicode.name_key(visible)
}

pub fn Clash.describe(self) -> Text {
  "{@one.file}:{@one.line}: {@column} is \"{revealed(@one.name.value)}\", "
    + "but {@other.file}:{@other.line} has \"{revealed(@other.name.value)}\", "
    + "which differs only in case or invisible characters"
}

fn revealed(name: Str) -> Text {
  parts = name.char_list().map(c => {
    if unicode.is_default_ignorable(c) { "<U+{Int(c).hex(4).upper_ascii()}>" } else { "{c}" }
  })

  printf.replace_control_chars(parts.join(""))
}
