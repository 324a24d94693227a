// Reads a formula file. README.md describes the language.
import scan
import unicode
import ./aliases { Name, ReadLine }
import ./numbers
import ./syntax {
  Aggregate, Column, Expression, Formula, Function, Grain, Mistake, Node, Program, Role, Schema,
}
import ./values { Operator, Unary }

// `read` and `as` aren't among these, since older files may use them as names.
const keywords: List<Text> = [
  "levels", "labels", "counts", "numbers", "let", "per", "for", "each", "where", "if", "then",
  "else", "and", "or", "not",
]

const number_characters = ascii_set("0123456789.")

type Parser { input: scan.Scanner, program: Program }

type Quoted { at: Size, text: Name }

pub fn parse(source: Str) -> Program {
  var parser = Parser {
    input: scan.new(source, scan.Comments { line: "#" }),
    program: Program { schema: Schema { columns: [] }, formulas: [] },
  }

  if not parser.eat("levels") {
    fail parser.mistake("expected the geography first, as in `levels state, town`")
  }

  parser.declare_columns(:level)
  while parser.input.skip_to_token() is not none { parser.statement() }
  if not parser.program.formulas.any(formula => formula.is_shown) {
    fail parser.mistake("expected a formula to show, as in `rows = count()`")
  }

  take parser.program
}

fn Parser.statement(edit self) {
  for role in Role.all {
    if @peek_word() != role.keyword { continue }
    if role is :level {
      fail @mistake("all of the levels go in the first declaration")
    }

    @require_token(role.keyword)
    return @declare_columns(role)
  }

  if @is_at_read_line() { return @read_line() }

  is_shown = not @eat("let")
  name = @new_name()
  grain = if @eat("per") { @grain() } else { Grain() }
  @require_token("=")
  body = @expression()
  @program.formulas.push(Formula { name, is_shown, grain, body })
}

fn Parser.declare_columns(edit self, role: Role) {
  loop {
    if role is :level and @peek_word() == "country" {
      fail @mistake("the country is always the top level, so leave it out")
    }

    name = @new_name()
    @program.schema.columns.push(Column { name, role })
    if not @eat(",") { return }
  }
}

// A formula named `read` goes on with `per` or `=`.
fn Parser.is_at_read_line(edit self) -> Bool {
  start = copy @input
  is_read_line = @eat("read") and not @eat("per") and not @eat("=")
  @input = start
  is_read_line
}

fn Parser.read_line(edit self) {
  @require_token("read")
  (at, title) = (@position(), @peek_word())
  if title.is_empty() { fail @mistake("expected a level or a label") }
  if not @program.formulas.is_empty() {
    fail @mistake("the `read` line for `{title}` has to come before the first formula")
  }

  not_text = Mistake {
    at,
    message: "`{title}` isn't a level or a label that's declared above this",
  }

  some(:column(column)) = @look_up(title) else fail not_text
  if @program.schema.columns[column].role.is_numeric { fail not_text }
  @require_token(title)

  var texts: List<Quoted> = [@name_in_quotes(title)]
  while @eat(",") { texts.push(@name_in_quotes(title)) }
  spellings = texts.map(quoted => copy quoted.text)
  @require_token("as")
  name = @name_in_quotes(title)
  texts.push(name)

  @program.schema.aliases.add(ReadLine { column, spellings, name: name.text }) catch e {
    fault = if e.is_also_name {
      "is both a spelling and a name after `as`"
    } else {
      "is listed twice"
    }

    fail Mistake { at: texts[e.at].at, message: "\"{texts[e.at].text}\" {fault} for `{title}`" }
  }
}

// A cell is trimmed and can't be blank, so no row has a name that this refuses.
fn Parser.name_in_quotes(edit self, title: Str) -> Quoted {
  at = @position()
  if @input.peek_byte() != '"' { fail @mistake("expected a text in quotes for `{title}`") }
  text = @quoted_text()
  if text.is_empty() {
    fail Mistake { at, message: "a text for `{title}` can't be empty" }
  }

  if unicode.trim(text) != text {
    fail Mistake { at, message: "\"{text}\" has a space at one end, which no `{title}` can have" }
  }

  Quoted { at, text: Frozen.of(text) }
}

fn Parser.new_name(edit self) -> Text {
  name = @peek_word()
  if name.is_empty() { fail @mistake("expected a name") }
  if keywords.has(name) { fail @mistake("expected a name, but `{name}` is a keyword") }
  if @look_up(name) is not none { fail @mistake("`{name}` is already declared") }
  @require_token(name)
  name
}

fn Parser.look_up(self, name: Str) -> Node? {
  if @program.schema.columns.find_where(column => column.name == name) is some(column) {
    return :column(column)
  }

  :formula(try @program.formulas.find_where(formula => formula.name == name))
}

fn Parser.grain(edit self) -> Grain {
  var named = List<Size>()
  loop {
    name = @peek_word()
    some(:column(column)) = @look_up(name) else fail @mistake("expected a declared column")
    @require_token(name)
    named.push(column)
    if not @eat(",") { return @program.schema.grain_of(named) }
  }
}

// Stops at an operator that binds less tightly than `min_binding`.
fn Parser.expression(edit self, min_binding: Int = 0) -> Expression {
  max_depth 500

  var left = @operand()
  loop {
    at = @position()
    operator = @eat_operator(min_binding) else return left
    right = @expression(operator.binding + 1)
    left = Expression { at, node: :binary(operator, left, right) }
  }
}

fn Parser.eat_operator(edit self, min_binding: Int) -> Operator? {
  for operator in Operator.all {
    if operator.binding >= min_binding and @eat(operator.symbol) { return operator }
  }

  none
}

fn Parser.operand(edit self) -> Expression {
  at = @position()
  if @eat("(") {
    inner = @expression()
    @require_token(")")
    return inner
  }

  for unary in [Unary.negation, Unary.negative] {
    if @eat(unary.symbol) {
      return Expression { at, node: :unary(unary, @expression(unary.binding)) }
    }
  }

  if @eat("if") { return Expression { at, node: @choice() } }
  node: Node = match @input.peek_byte() {
    some('"') => :constant(values.text(@quoted_text()))
    some('0'..='9') => @number()
    else => @name_or_call()
  }

  Expression { at, node }
}

fn Parser.choice(edit self) -> Node {
  condition = @expression()
  @require_token("then")
  if_true = @expression()
  @require_token("else")
  :choice(condition, if_true, @expression())
}

fn Parser.quoted_text(edit self) -> Text {
  at = @position()
  @require_token("\"")
  text = @input.eat_chars_while(c => c is not '"' | '\n')
  if not @input.eat("\"") { fail Mistake { at, message: "this quote is never closed" } }
  text
}

fn Parser.number(edit self) -> Node {
  at = @position()
  number = numbers.parse(@input.eat_while(number_characters))
    else fail Mistake { at, message: "expected a number, such as 12 or 0.5" }
  :constant(:number(number))
}

fn Parser.name_or_call(edit self) -> Node {
  at = @position()
  name = @peek_word()
  if name.is_empty() or keywords.has(name) { fail @mistake("expected a value") }
  @require_token(name)
  if not @eat("(") {
    return @look_up(name) else fail Mistake { at, message: "`{name}` isn't declared above this" }
  }

  node: Node = if Function.from_name(name) is some(function) {
    :aggregate(@aggregate(function))
  } else if Unary.all.first_where(unary => unary.symbol == name) is some(unary) {
    :unary(unary, @expression())
  } else {
    known = Function.all.map(function => function.name).join(", ")
    fail Mistake { at, message: "`{name}` isn't a function. They are {known}, abs and defined" }
  }

  @require_token(")")
  node
}

fn Parser.aggregate(edit self, function: Function) -> Aggregate {
  at = @position()
  has_value = @peek_word() is not "for" | "where" and @input.peek_byte() != ')'
  if function is :count and has_value {
    fail @mistake("`count` takes no value, only a `for each` or a `where`")
  }

  value = if function is :count {
    Expression { at, node: :constant(values.whole(1)) }
  } else {
    @expression()
  }

  var each: Grain? = none
  if @eat("for") {
    @require_token("each")
    each = @grain()
  }

  filter = if @eat("where") {
    @expression()
  } else {
    Expression { at, node: :constant(:truth(true)) }
  }

  Aggregate { function, value, each, filter }
}

// Returns where the next token starts.
fn Parser.position(edit self) -> Size {
  _ = @input.skip_to_token()
  @input.offset()
}

// Returns the name or keyword that comes next, or "" if something else does.
fn Parser.peek_word(edit self) -> Text {
  if @input.skip_to_token() is some('0'..='9') { return "" }
  var ahead = copy @input
  ahead.eat_chars_while(c => unicode.is_letter(c) or c.is_digit() or c == '_')
}

// A keyword only matches a whole word, so `or` isn't the start of `origin`.
fn Parser.eat(edit self, token: Str) -> Bool {
  word = @peek_word()
  (word.is_empty() or word == token) and @input.eat(token)
}

fn Parser.require_token(edit self, token: Str) {
  if @eat(token) { return }
  if @input.peek_byte() == '=' {
    fail @mistake("expected `{token}`. To compare values, write `==`")
  }

  fail @mistake("expected `{token}`")
}

fn Parser.mistake(edit self, take message: Text) -> Mistake { Mistake { at: @position(), message } }
