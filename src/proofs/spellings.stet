// Rows that were accepted never clash, in whatever order they came.
part of spellings

spec fn Spellings.has_row(self, row: [Value]) -> Bool { @number_after(row, row.size) is not none }

// The number of the last name in a row's first columns, or none unless all of those are known.
spec fn Spellings.number_after(self, row: [Value], columns: Size) -> Size? {
  if columns == 0 { return 0 }
  column = columns - 1
  above = try @number_after(row, column)
  some(:text(name)) = row.get(column) else return above
  @numbers.get((Scope { column, place: if @is_level(column) { above } else { 0 } }, name))
}

spec fn Spellings.is_level(self, column: Size) -> Bool {
  column < @schema.columns.size and @schema.columns[column].role is :level
}

spec fn Spellings.extends(self, earlier: Spellings) -> Bool {
  @schema == earlier.schema and every key, number in earlier.numbers { @numbers.get(key) == number }
}

spec fn has_spellings_of(forms: Map<(Size, Text), Spelling>, line: ReadLine) -> Bool {
  every spelling in line.spellings { forms.has((line.column, plain(spelling.value))) }
}

// What a cell counts for.
spec fn Spellings.counted(self, column: Size, cell: Value) -> Value {
  if cell is :text(written) { :text(@schema.aliases.name_for(column, written)) } else { cell }
}

// However many rows came between them, two rows that were both accepted don't spell a label in two
// ways, or a place under the same larger places, unless both ways count for one name. Nor do the
// names that they count for clash.
pub proof fn accepted_rows_never_clash(seen: Spellings, a: Row, b: Row, column: Size) {
  require seen.has_row(a), seen.has_row(b), column < a.size, column < b.size
  require not seen.is_level(column) or every above in 0..column {
    seen.counted(above, a[above]) == seen.counted(above, b[above])
  }

  claim if a[column] is :text(one) and b[column] is :text(other) {
    aliases = seen.schema.aliases
    (name, other_name) = (aliases.name_for(column, one), aliases.name_for(column, other))
    name == other_name
      or (plain(one.value) != plain(other.value) and plain(name.value) != plain(other_name.value))
  }

  first_columns_are_known(seen, a, column + 1, a.size)
  first_columns_are_known(seen, b, column + 1, b.size)
  if seen.is_level(column) { same_places_share_a_number(seen, a, b, column) }
  if a[column] is :text(one)
      and b[column] is :text(other)
      and seen.number_after(a, column) is some(above) {
    scope = Scope { column, place: if seen.is_level(column) { above } else { 0 } }
    prove seen.numbers.has((scope, one)) and seen.numbers.has((scope, other))
  }
}

// A name in an accepted row only looks like a listed spelling if a `read` line says what it means.
pub proof fn near_matches_are_listed(seen: Spellings, row: Row, line: ReadLine, spelling: Name) {
  require seen.has_row(row), line.column < row.size
  require seen.schema.aliases.lines.has(line), line.spellings.has(spelling)

  claim if row[line.column] is :text(written) and plain(written.value) == plain(spelling.value) {
    any other in seen.schema.aliases.lines {
      other.column == line.column and (other.name == written or other.spellings.has(written))
    }
  }

  first_columns_are_known(seen, row, line.column + 1, row.size)
}

proof fn numbers_are_kept(earlier: Spellings, later: Spellings, row: [Value], columns: Size) {
  require later.extends(earlier)
  claim if earlier.number_after(row, columns) is some(number) {
    later.number_after(row, columns) == number
  }

  if columns > 0 { numbers_are_kept(earlier, later, row, columns - 1) }
}

proof fn first_columns_are_known(seen: Spellings, row: [Value], fewer: Size, columns: Size) {
  require fewer <= columns, seen.number_after(row, columns) is not none
  claim seen.number_after(row, fewer) is not none

  if fewer < columns { first_columns_are_known(seen, row, fewer, columns - 1) }
}

proof fn same_places_share_a_number(seen: Spellings, a: [Value], b: [Value], columns: Size) {
  require columns <= a.size, columns <= b.size
  require every at in 0..columns { seen.counted(at, a[at]) == seen.counted(at, b[at]) }
  require seen.number_after(a, columns) is not none, seen.number_after(b, columns) is not none
  claim seen.number_after(a, columns) == seen.number_after(b, columns)

  if columns > 0 { same_places_share_a_number(seen, a, b, columns - 1) }
}
