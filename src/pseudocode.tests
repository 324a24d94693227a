// Reads the routines back from what `plan` prints, as someone who builds servers from them would.
// It sees only that text, so it mustn't import the plan or the code that prints one.
import scan { Scanner }
import unicode
import ./numbers
import ./values { Operator, Unary, Value }

pub data Routines {
  renamings: List<Renaming>,  // These come first, for each row.
  summarize: List<Statement>,
  merge: List<Statement>,
  finish: Map<Text, Stage>,  // By the name of the level that has to be whole.
}

// read column "spelling", "spelling" as "name"
pub data Renaming { column: Text, spellings: List<Value>, name: Value }

pub data Stage { statements: List<Statement>, published: List<Text>, dropped: List<Text> }

// for each [key] in table: if condition: target update value, repeated n times, named by [columns]
pub data Statement {
  for_each: Entry?,
  condition: Term?,
  target: Entry,
  update: Update,
  value: Term,
  repeated: Term?,
  named_by: List<Text>,
}

// A table's name and the columns of its key, or a bare name.
pub data Entry { name: Text, key: List<Text> }

pub type Term =
  | constant(Value)
  | entry(Entry)
  | reading(function: Text, Entry)
  | unary(Unary, Term)
  | binary(Operator, Term, Term)
  | choice(condition: Term, if_true: Term, if_false: Term)

// An update's symbol means whatever the printed legend says.
pub table Update | meaning: Str {
  assign         | ""
  add            | "adds exactly, starting from 0"
  keep_lesser    | "keeps the lesser value"
  keep_greater   | "keeps the greater value"
  keep_two       | "keeps the two highest scores, and the leader's name unless they tie"
  keep_all       | "keeps every different value, and how often it was seen"
}

type Reader { input: Scanner, legend: read Map<Text, Update> }

pub fn read(printed: Str) -> Routines {
  expect printed.contains(
    "\nAn entry is made even if its `if` fails. An undefined value adds nothing.\n"
  )

  var legend = Map.of_pairs([(Text("="), Update.assign)])
  for line in printed.lines() {
    (symbol, meaning) = line.trim().cut(' ')
    if Update.all.first_where(update => update.meaning == meaning?.trim()) is some(update) {
      legend[symbol] = update
    }
  }

  var finish = Map<Text, Stage>()
  for heading, lines in blocks(printed, "finish(summary):") {
    level = if heading == "once all rows are merged:" {
      "country"
    } else {
      heading.trim_prefix("once all of one ").trim_suffix("'s rows are merged:")
    }

    finish[level] = stage(lines, legend)
  }

  summarize = blocks(printed, "summarize(rows):").get("for each row:") else []
  merge = blocks(printed, "merge(a, b):").get("for each entry of b:") else []
  renamed = summarize.find_where(line => not line.starts_with("read ")) else summarize.size
  Routines {
    renamings: summarize[..renamed].map(line => renaming(line, legend)),
    summarize: stage(summarize[renamed..], legend).statements,
    merge: stage(merge, legend).statements,
    finish,
  }
}

// Returns the lines under each of a routine's headings. A loop's body is joined to its first line.
fn blocks(printed: Str, routine: Str) -> Map<Text, List<Text>> {
  (_, some(body)) = printed.cut_text("\n{routine}\n") else panic("{routine} is printed")
  var found = Map<Text, List<Text>>(), heading = ""
  for line in body.replace(":\n      ", ": ").lines() {
    if line.is_empty() { break }
    if line.starts_with("    ") {
      found.get_or_insert(heading, []).push(line.trim())
    } else {
      heading = line.trim()
    }
  }

  found
}

fn renaming(line: Str, legend: Map<Text, Update>) -> Renaming {
  var reader = Reader { input: scan.new(line, scan.Comments { line: "#" }), legend }
  expect reader.eat("read")
  column = reader.word()
  var spellings: List<Value> = [reader.quoted()]
  while reader.eat(",") { spellings.push(reader.quoted()) }
  expect reader.eat("as")
  name = reader.quoted()
  reader.input.expect_end()
  Renaming { column, spellings, name }
}

fn stage(lines: [Text], legend: Map<Text, Update>) -> Stage {
  var found = Stage { statements: [], published: [], dropped: [] }
  for line in lines {
    var reader = Reader { input: scan.new(line, scan.Comments { line: "#" }), legend }
    if reader.eat("publish") {
      expect found.dropped.is_empty()
      found.published = reader.names()
    } else if reader.eat("drop") {
      found.dropped = reader.names()
    } else {
      expect found.published.is_empty() and found.dropped.is_empty()
      found.statements.push(reader.statement())
    }

    reader.input.expect_end()
  }

  found
}

fn Reader.statement(edit self) -> Statement {
  var for_each: Entry? = none, condition: Term? = none
  if @eat("for") {
    expect @eat("each")
    key = @key()
    expect @eat("in")
    for_each = Entry { name: @word(), key }
    expect @eat(":")
  }

  if @eat("if") {
    condition = @term()
    expect @eat(":")
  }

  target = Entry { name: @word(), key: @key() }
  _ = @input.skip_to_token()
  update = @legend.get(@input.eat_until(' ')) else panic("the legend explains each update")
  value = @term()

  var repeated: Term? = none
  if @eat(", repeated") {
    repeated = @term()
    expect @eat("times")
  }

  named_by = if @eat(", named by") { @key() } else { [] }
  Statement { for_each, condition, target, update, value, repeated, named_by }
}

// These are the usual precedences, and are written out so as not to share the printer's.
table precedence(operator: Operator) -> Int {
  :either               => 1
  :both                 => 2
  :plus or :minus       => 5
  :times or :divided_by => 6
  else                  => 4
}

fn Reader.term(edit self, lowest: Int = 0) -> Term {
  var left = @operand()
  while Operator.all.first_where(each => precedence(each) >= lowest and @eat(each.symbol))
      is some(operator) {
    left = :binary(operator, left, @term(precedence(operator) + 1))
  }

  left
}

fn Reader.operand(edit self) -> Term {
  if @eat("not") { return :unary(:negation, @term(3)) }
  if @eat("-") { return :unary(:negative, @operand()) }
  if @eat("(") {
    inner = @term()
    expect @eat(")")
    return inner
  }

  if @eat("if") {
    condition = @term()
    expect @eat("then")
    if_true = @term()
    expect @eat("else")
    return :choice(condition, if_true, @term())
  }

  if @input.skip_to_token() == '"' { return :constant(@quoted()) }

  word = @word()
  if numbers.parse(word) is some(number) { return :constant(:number(number)) }
  if @input.peek_byte() != '(' { return :entry(Entry { name: word, key: @key() }) }
  match (word[..], @operand()) {
    ("abs", operand) => :unary(:absolute, operand)
    ("defined", operand) => :unary(:is_defined, operand)
    (_, :entry(entry)) => :reading(word, entry)
    else => panic("`{word}` is asked of a table's entry")
  }
}

fn Reader.quoted(edit self) -> Value {
  expect @eat("\"")
  text = values.text(@input.eat_until('"'))
  expect @eat("\"")
  text
}

fn Reader.key(edit self) -> List<Text> {
  if not @eat("[") { return [] }
  columns = @names()
  expect @eat("]")
  columns
}

fn Reader.names(edit self) -> List<Text> {
  var names: List<Text> = [@word()]
  while @eat(",") { names.push(@word()) }
  names
}

fn Reader.word(edit self) -> Text {
  _ = @input.skip_to_token()
  @input.eat_chars_while(c => unicode.is_letter(c) or c.is_digit() or c is '_' | '.')
}

// A keyword only matches a whole word.
fn Reader.eat(edit self, token: Str) -> Bool {
  if not token[0].is_letter() { return @input.eat_token(token) }
  var ahead = copy self
  ahead.word() == token and @input.eat_token(token)
}
