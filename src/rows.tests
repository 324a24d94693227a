import random { Rng }
import ./fixtures
import ./parser

fn shown(text: Str) -> List<Text> {
  schema = parser.parse("levels town counts votes numbers swing x = 1").schema
  read(schema, text).rows.map(row => row.map(value => value.exact_text()).join("|"))
}

test "columns are found by name, and the others are ignored" {
  expect shown("swing,note, votes ,town\n-0.5,,007, Poá \n") == ["Poá|7|-1/2"]
  expect shown("\u{feff}town;votes;swing\r\n\"Poá; SP\";1;2\r\n") == ["Poá; SP|1|2"]
  expect shown("town,votes,swing\n").is_empty()
}

test "a count may be larger than an Int" {
  expect shown("town,votes,swing\nPoá,99999999999999999999,0") == ["Poá|99999999999999999999|0"]
}

test "a row that can't be read stops the count, and is named" {
  row = each("Poá;1.500;0", "Poá;-1;0", "Poá;;0", " ;1;0", "Poá;1;0,5", "Poá;1;n/a")
  expect shown("town;votes;swing\nItu;1;0\n{row}\nItu;1;0\n") fails BadRow { line: 3, .. }
}

test "a row that isn't valid CSV stops the count, even as the last row" {
  row = each("Poá,1", "Poá,1,0,5", "\"Poá,1,0", "Po\"á,1,0", "\"Poá\"x,1,0", "  ")
  expect shown("town,votes,swing\nItu,1,0\n{row}\n") fails csv.ParseError { line: 3, .. }
}

test "no row is skipped, and an empty line isn't a row" {
  expect shown("town,votes,swing\nItu,1,0\nItu,1,0\n\n#Poá,0,0")
    == ["Itu|1|0", "Itu|1|0", "#Poá|0|0"]
}

test "the separator is guessed, but not which of two columns is meant" {
  separator = each(",", ";", "\t", "|")
  expect shown("town,votes,swing\nItu,1,2\n".replace(",", separator)) == ["Itu|1|2"]
  expect shown("town,votes,swing, votes\nItu,1,2,3\n") fails csv.ParseError { line: 1, .. }
}

test "a file isn't refused because another separator is more common in it" {
  expect shown("town,\t\tvotes,\tswing\nItu,\t\t1,\t2\n") == ["Itu|1|2"]
  expect shown("town;votes;swing;note (day, hour, name, reason, box)\nItu;1;2;late, wet\n")
    == ["Itu|1|2"]
}

expect shown("town,votes,swing\nItu,1\n") fails csv.ParseError { line: 2, .. }
expect shown("town,votes\n") fails BadRow { line: 1, message: "the header has no column `swing`" }
expect shown("") fails BadRow { line: 1, .. }
expect shown("town,votes,swing\n\u{a0},1,0\n") fails BadRow { line: 2, message: "`town` is blank" }

test "a cell with nothing visible is blank, in any declared column" {
  for c in fixtures.spaces() + fixtures.invisibles() {
    cell = "\"{c} \u{200b}{c}\""
    expect shown("town,votes,swing\n{cell},1,0\n") fails BadRow {
      line: 2,
      message: "`town` is blank",
    }

    expect shown("town,votes,swing\nItu,{cell},0\n") fails BadRow {
      line: 2,
      message: "`votes` is blank",
    }

    expect shown("town,votes,swing,note\n\"{c}.\",1,0,{cell}\n").size == 1
  }
}

test "files that are joined into one are refused at the second header, whatever the columns" {
  declarations = each("levels town", "levels town labels opção", "levels town counts votes")
  schema = parser.parse("{declarations} x = 1").schema

  // A row may well have some cells that are also the names of columns, if it lacks a declared one.
  first = "town,opção,votes\nItu,votes,1\nvotes,opção,2\n"
  expect read(schema, first).rows.size == 2

  header = each(
    "town,opção,votes",
    "votes,town,opção",
    "\"town\", opção ,votes",
    "town,opc\u{327}a\u{303}o,votes",
  )

  second = "{each("", "\u{feff}")}{header}{each("\n", "\r\n")}1,1,1\n"
  if second.starts_with("\u{feff}\"") {
    expect read(schema, first + second) fails csv.ParseError { line: 4, .. }
  } else {
    expect read(schema, first + second) fails BadRow { line: 4, .. }
  }
}

test "a row is a header if it names every declared column, or nothing but columns" {
  schema = parser.parse("levels town labels opção x = 1").schema
  expect read(schema, "town,opção,note\ntown,note,1\nItu,opção,opção\n").rows.size == 2
  expect read(
    schema,
    "town,opção,note\n{each("Itu,town,opção", "note,town,note")}\n",
  ) fails BadRow { line: 2, .. }
}

test "a row that's both a header and unreadable is only called a header if it's surely one" {
  expect shown("town,votes,swing,\nswing,town,votes,1\n") fails BadRow {
    line: 2,
    message: "this is another header. Give each file separately",
  }

  // Here each cell is the name of the last column.
  expect shown("town,votes,swing,\n,,,\n") fails BadRow { line: 2, message: "`town` is blank" }
}

// A header with the declared columns and some others, in any order and however they're written.
fn draw_header(declared: [Text], width: Size, edit rng: Rng) -> Text {
  var others: List<Text> = ["note", "obs", "", "Town", "7", "seção"]
  rng.shuffle(edit others)
  var names = declared + others[..width - declared.size]
  rng.shuffle(edit names)
  cells = names.map(name => {
    ways: List<Text> = [name, unicode.nfd(name), " {name}\u{a0}", "\"{name}\""]
    copy ways[rng.below(ways.size)]
  })

  mark = if rng.chance(0.3) and not cells[0].starts_with("\"") { "\u{feff}" } else { "" }
  mark + cells.join(",")
}

test "no line that could start a file is read as a row of another" (seed: u32) {
  var rng = random.new(seed)
  declarations = each("levels town", "levels town labels opção", "levels town counts votes")
  schema = parser.parse("{declarations} x = 1").schema
  declared = schema.columns.map(column => copy column.name)
  width: Size = rng.between(2, 5)
  row = List.filled(width, Text("1")).join(",")
  files = List.filled_by(2, _ => "{draw_header(declared, width, edit rng)}\n{row}\n")
  for file in files { expect read(schema, file).rows.size == 1 }

  expect read(schema, files.join("")) fails BadRow {
    line: 3,
    message: "this is another header. Give each file separately",
  }
}

test "the separator is found, whatever is in the columns that aren't declared" {
  separators: List<Text> = [",", ";", "\t", "|"]
  separator = each(separators)
  other = each(separators.filter(one => one != separator))
  (heading, note) = ("a{other}".repeat(each(0, 1, 9)), "b{other}".repeat(each(0, 1, 9)))
  quote = each("", "\"")
  lines: List<List<Text>> = [
    [heading, "town", "votes", "swing"],
    [note, "Itu", "1", "2"],
    [note, "Poá", "3", "4"],
  ]

  text = lines.map(line => line.map(cell => "{quote}{cell}{quote}").join(separator)).join("\n")
  expect shown(text) == ["Itu|1|2", "Poá|3|4"]
}
