// A formula file, as the parser leaves it. Names have been replaced by positions.
import scan
import ./aliases { Aliases }
import ./values { Operator, Unary, Value }

pub data Program { schema: Schema, formulas: List<Formula> }

// The geographic levels are the first columns, from the largest to the smallest.
pub data Schema { columns: List<Column>, aliases: Aliases = Aliases() }

pub data Column { name: Text, role: Role }

pub table Role | keyword: Str | is_numeric: Bool {
  level        | "levels"     | false
  label        | "labels"     | false
  count        | "counts"     | true
  number       | "numbers"    | true
}

// The columns that rows are grouped by, in rising order. With none, all the rows are one group.
pub type Grain = List<Size>

// How far down the geography a place is. 0 is the whole country, and 1 is the first level.
pub type Depth = Size

// A formula has a value for each group of its `grain`. One that's declared by `let` isn't shown.
pub data Formula { name: Text, is_shown: Bool, grain: Grain, body: Expression }

// `at` is a byte offset in the file.
pub data Expression { at: Size, node: Node }

pub type Node =
  | constant(Value)
  | column(Size)
  | formula(Size)
  | unary(Unary, Expression)
  | binary(Operator, Expression, Expression)
  | choice(condition: Expression, if_true: Expression, if_false: Expression)
  | aggregate(Aggregate)

// function(value for each columns where filter). With no `each`, it ranges over the rows.
pub data Aggregate { function: Function, value: Expression, each: Grain?, filter: Expression }

pub type Function = sum | count | mean | variance | min | max | median | leader | lead

pub data Mistake { at: Size, message: Text }

pub fn Schema.level_count(self) -> Size { @columns.count(column => column.role is :level) }

// Rows come one step below the smallest level, since even that may be split between servers. So a
// summary that's only finished to this depth has nothing finished.
pub fn Schema.row_depth(self) -> Depth { @level_count() + 1 }

// A level brings the larger ones with it, so that two states' towns of the same name stay apart.
pub fn Schema.grain_of(self, named: [Size]) -> Grain {
  claim every column in named {
    if column < @columns.size {
      result.has(column) and (@columns[column].role is not :level or fixes_place(result, column))
    }
  }

  // No group is split by a column that wasn't asked for.
  claim every column in result {
    named.has(column) or any other in named {
      column < other < @columns.size and @columns[other].role is :level
    }
  }

  var grain = Grain()
  for column in 0..@columns.size {
    invariant every other in named {
      if other < @columns.size and @columns[other].role is :level {
        fixes_place(grain, min(column, other))
      }
    }

    is_above_named = named.any(other => column < other and @columns[other].role is :level)
    if named.has(column) or is_above_named { grain.push(column) }
  }

  grain
}

// Says that each of the grain's groups lies inside one place of this depth.
pub spec fn fixes_place(grain: [Size], depth: Depth) -> Bool {
  every level in 0..depth { grain.has(level) }
}

// Returns the depth of the smallest place that's sure to hold all of a group's rows.
pub fn Schema.depth_of(self, grain: Grain) -> Depth {
  claim fixes_place(grain, result)
  claim result == @level_count() or not grain.has(result)

  levels = @level_count()
  for level in 0..levels {
    if not grain.has(level) { return level }
  }

  levels
}

pub fn Schema.level_name(self, depth: Depth) -> Str {
  if depth == 0 { "country" } else { @columns[depth - 1].name }
}

pub fn Schema.names(self, columns: [Size]) -> List<Text> {
  columns.map(column => copy @columns[column].name)
}

// Names a grain as a person would, as in "town and candidate".
pub fn Schema.describe(self, grain: [Size]) -> Text {
  if grain.is_empty() { return @level_name(0) }

  var names = List<Text>()
  for column in grain {
    Column { name, role } = @columns[column]
    is_implied = column + 1 < @level_count() and grain.has(column + 1)
    if not is_implied {
      names.push(if role.is_numeric { "value of {name}" } else { name })
    }
  }

  names.join(" and ")
}

// Shows the mistake's position and line, with a caret under it.
pub fn Mistake.describe(self, source: Str) -> Text {
  scan.Position { line, column } = scan.position(source, @at)
  shown = (source.lines().get(line - 1) else "").replace("\t", " ")
  "{line}:{column}: {@message}\n  {shown}\n  {" ".repeat(column - 1)}^"
}

pub fn union(a: [Size], b: [Size]) -> Grain {
  var columns = (a + b).sorted()
  columns.dedup()
  columns
}
