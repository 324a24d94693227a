// Refuses names that differ only in letter case, invisible characters or spacing. The rows can't
// say whether such spellings mean one name, and counting them apart would split its votes. A
// spelling that a `read` line lists is checked both as it's written and as the name that it stands
// for.
import scan
import unicode
import ./aliases { Name, ReadLine }
import ./appearance { plain, revealed }
import ./rows { Row }
import ./syntax { Expression, Program, Schema }
import ./values { Value }

part proofs/spellings

// A name as it's written, what it counts for, and where it was found.
pub data Spelling { written: Frozen<Text>, name: Frozen<Text>, origin: Origin }

pub type Origin = line(file: Frozen<Text>, number: Int) | summary(file: Frozen<Text>) | read_line

pub data Clash { column: Text, one: Spelling, other: Spelling }

// Names only clash within a scope. For a level, `place` is the number of the place that it's in.
// The first level and the labels have the whole country, which is 0.
type Scope { column: Size, place: Size }

// The texts that the formulas compare directly with a column, by that column and their plain form.
pub type Quotes = Map<(Size, Text), List<Spelling>>

// A name that a summary keeps, with its column. Below the first level, a place's name is a path
// that starts with the larger places.
pub type KeptName = (Size, Value)

// The names in all the rows so far.
pub type Spellings {
  schema: Schema,
  quotes: Quotes,

  // Every spelling in the `read` lines, by its column and its plain form.
  listed: Map<(Size, Text), Spelling>,

  // A number for each name, which saves working out its plain form for every row. A listed spelling
  // shares its name's number.
  numbers: Map<(Scope, Frozen<Text>), Size> = Map(),

  // The spelling that each plain form was first seen in.
  firsts: Map<(Scope, Text), Spelling> = Map(),

  // The listed spellings that some row had. A summary is made once they've been replaced by their
  // names, so it has to be told of them.
  pub readonly replaced: Set<KeptName> = Set(),
}
  claim every key, number in @numbers {
    name = @schema.aliases.name_for(key.0.column, key.1)
    @firsts.get((key.0, plain(key.1.value)))?.name == name and @numbers.get((key.0, name)) == number
  }

  claim every line in @schema.aliases.lines { has_spellings_of(@listed, line) }
  claim every key, _ in @numbers {
    @schema.aliases.mentions(key.0.column, key.1)
      or not @listed.has((key.0.column, plain(key.1.value)))
  }

pub fn Spellings.new(take schema: Schema, take quotes: Quotes) -> Spellings {
  var listed = Map<(Size, Text), Spelling>()
  for line in schema.aliases.lines {
    for written in line.spellings {
      spelling = Spelling { written, name: line.name, origin: :read_line }
      _ = listed.get_or_insert((line.column, plain(written.value)), spelling)
    }
  }

  Spellings { schema, quotes, listed }
}

// `row` may also be just a place, whose names are the first cells of each of its rows.
pub fn Spellings.add_row(edit self, row: [Value], origin: Origin) {
  // An accepted row is never forgotten, so `accepted_rows_never_clash` covers any two of them.
  claim if succeeds { @has_row(row) and @extends(old self) }
  claim every earlier: Row {
    if succeeds and (old self).has_row(earlier) { @has_row(earlier) }
  } by {
    numbers_are_kept(old self, self, earlier, earlier.size)
  }

  var place: Size = 0
  for column, value in row {
    invariant @extends(old self) and @number_after(row, column) == place

    :text(written) = value else continue
    is_level = @schema.columns[column].role is :level
    known = @numbers.size
    place = @add_name(Scope { column, place: if is_level { place } else { 0 } }, written, origin)
    if @numbers.size > known and @schema.aliases.is_listed(column, written) {
      @replaced.add((column, if is_level { values.path(row[..column + 1]) } else { value }))
    }
  }
}

pub fn Spellings.add_kept_name(edit self, kept: KeptName, origin: Origin) {
  claim if succeeds { @extends(old self) and Spellings.add_row never failed }
  claim if succeeds and kept.1 is :text(written) {
    @numbers.has((Scope { column: kept.0, place: 0 }, written))
  }

  match kept {
    (column, :text(written)) => _ = @add_name(Scope { column, place: 0 }, written, origin)
    (_, :path(place)) => @add_row(place.map(name => values.text(name)), origin)
    else => {}  // Nothing else is kept, or could clash.
  }
}

// Returns the name's number. It's inline because every name in every row comes through here.
inline fn Spellings.add_name(
  edit self,
  scope: Scope,
  written: Frozen<Text>,
  origin: Origin,
) -> Size {
  claim @extends(old self)
  claim if succeeds { @numbers.get((scope, written)) == result }

  if @numbers.get((scope, written)) is some(number) { return number }

  name = @schema.aliases.name_for(scope.column, written)
  spelling = Spelling { written, name, origin }
  @reserve(scope, name.value, spelling)
  @refuse_near_miss(scope.column, spelling)
  number: Size = @numbers.get_or_insert((scope, name), @firsts.size)
  if written == name { return number }

  @reserve(scope, written.value, spelling)
  @numbers[(scope, written)] = number
  number
}

// Keeps every near match of `form` for this spelling's name, or fails if another has one.
fn Spellings.reserve(edit self, scope: Scope, form: Str, spelling: Spelling) {
  plain_form = plain(form)
  if @rival_of(scope, form, plain_form, spelling.name.value) is some(other) {
    fail Clash { column: @schema.columns[scope.column].name, one: spelling, other }
  }

  _ = @firsts.get_or_insert((scope, plain_form), spelling)
}

// A name that only looks like a listed spelling was probably meant to be listed too.
fn Spellings.refuse_near_miss(self, column: Size, spelling: Spelling) {
  if @listed.is_empty() or @schema.aliases.mentions(column, spelling.written) { return }
  if @listed.get((column, plain(spelling.written.value))) is some(other) {
    fail Clash { column: @schema.columns[column].name, one: spelling, other }
  }
}

// Returns a near match of `form` that doesn't stand for `name`.
fn Spellings.rival_of(self, scope: Scope, form: Str, plain_form: Str, name: Str) -> Spelling? {
  if @firsts.get((scope, plain_form)) is some(first) and first.name.value != name { return first }

  // Spaces around a quoted text aren't between its words, so they alone make no clash.
  quotes = try @quotes.get((scope.column, plain_form))
  quotes.first_where(quote => {
    trimmed = unicode.trim(quote.name.value)
    trimmed != form and trimmed != name
  })
}

pub fn find_quotes(program: Program, source: Str, file: Frozen<Text>) -> Quotes {
  lines = scan.LineIndex.new(source)
  var quotes = Quotes()
  for formula in program.formulas {
    for (column, name, at) in comparisons(formula.body) {
      spelling = Spelling { written: name, name, origin: :line(file, lines.line_at(at)) }
      quotes.get_or_insert((column, plain(name.value)), []).push(spelling)
    }
  }

  quotes
}

// Returns the column, the quoted text and its offset, wherever an operator has those two operands.
// The checker only allows that for `==` and `!=`.
fn comparisons(expression: Expression) -> List<(Size, Frozen<Text>, Size)> {
  match expression.node {
    :constant(_) | :column(_) | :formula(_) => []
    :unary(_, operand) => comparisons(operand)
    :binary(_, left, right) => match (left.node, right.node) {
      (:column(column), :constant(:text(name))) => [(column, name, right.at)]
      (:constant(:text(name)), :column(column)) => [(column, name, left.at)]
      else => comparisons(left) + comparisons(right)
    }
    :choice(condition, if_true, if_false) => {
      comparisons(condition) + comparisons(if_true) + comparisons(if_false)
    }
    :aggregate(aggregate) => comparisons(aggregate.value) + comparisons(aggregate.filter)
  }
}

pub fn Clash.describe(self) -> Text {
  "{@one.origin.describe()}: {@column} is {@one.quoted()}, "
    + "but {@other.origin.describe()} has {@other.quoted()}, "
    + "which differs only in case or invisible characters, or in spacing"
}

fn Spelling.quoted(self) -> Text {
  meaning = if @written == @name { "" } else { " (read as \"{revealed(@name.value)}\")" }
  "\"{revealed(@written.value)}\"{meaning}"
}

fn Origin.describe(self) -> Text {
  match self {
    :line(file, number) => "{file}:{number}"
    :summary(file) => file.value
    :read_line => "a `read` line"
  }
}
