// Made-up counts, whose parts are merged and finished early at random, against a simple model.
import random { Rng }
import server/scenarios { read_file_bytes, run_command, write_file }
import ./fixtures
import ./generated
import ./main { with_main }

// What a summary stands for. A depth of 4 means that nothing is finished.
type Sent { file: Text, part_names: List<Text>, lines: List<Text>, depth: Size = 4 }

// A count of made-up rows, with a line such as "f1 n0 n2 = 3/4" for each value that it has printed.
type Count { rng: Rng, all_lines: List<Text>, printed: List<Text> = [] }

const columns: List<Text> = ["state", "town", "place", "candidate", "votes", "registered"]

fn place_of(line: Str, depth: Size) -> Text { line.split(',').list()[..depth].join(",") }

// Returns the cells of a printed line, each with where it starts and ends.
fn cells_in(line: Str) -> List<(Text, Int, Int)> {
  var cells = List<(Text, Int, Int)>(), end = 0
  for piece in line.split_text("  ") {
    end += piece.size
    if not piece.is_blank() { cells.push((piece.trim(), end - piece.trim().size, end)) }
    end += 2
  }

  cells
}

// A cell lines up with the start or the end of its heading.
fn values_in(stdout: Str) -> List<Text> {
  var found = List<Text>()
  for section in stdout.split_text("\n\n") {
    lines = section.lines().map(line => cells_in(line))
    headings = lines.first() else continue
    keys = headings.count(heading => columns.has(heading.0))
    if keys == 0 {
      found.extend(lines.map(cells => "{cells[0].0} = {cells[1].0}"))
      continue
    }

    for cells in lines[1..] {
      group = cells[..keys].map(cell => copy cell.0).join(" ")
      for (value, start, end) in cells[keys..] {
        heading = headings.first_where(above => above.1 == start or above.2 == end)
          else panic("a cell is under a heading")
        found.push("{heading.0} {group} = {value}")
      }
    }
  }

  found
}

// Keeps together whole states, towns or places, or nothing, so that many can be finished early.
fn Count.divide(edit self) -> List<Sent> {
  var parts = List.filled_by(@rng.between(1, 6), at => {
    Sent { file: "{at}.csv", part_names: ["part{at}"], lines: [] }
  })

  var depths = Map<Text, Size>(), homes = Map<Text, Size>()
  for line in @all_lines {
    depth = depths.get_or_insert(place_of(line, 1), @rng.between(1, 4))
    parts[homes.get_or_insert(place_of(line, depth), @rng.below(parts.size))].lines.push(line)
  }

  if parts.size > 1 and @rng.chance(0.05) { parts[1].part_names = ["PART0"] }
  parts
}

fn Count.is_whole(self, lines: [Text], depth: Size) -> Bool {
  places = lines.map(line => place_of(line, depth))
  @all_lines.count(line => places.has(place_of(line, depth))) == lines.size
}

// Now and then this says that places are whole when they aren't, or is too small for a mix.
fn Count.choose_whole(edit self, inputs: [Sent]) -> Size {
  if @rng.chance(0.05) { return @rng.between(1, 4) }
  lines = inputs.flat_map(input => copy input.lines)
  depths: List<Size> = [1, 2, 3, 4]
  fitting = depths.filter(depth => {
    inputs.all(input => depth <= input.depth) and (depth == 4 or @is_whole(lines, depth))
  })

  @rng.choice(fitting) else 4
}

// Inputs are refused if they mix levels that `whole` doesn't cover, share a part, or have rows in a
// place that another has finished.
fn is_refused(inputs: [Sent], whole: Size) -> Bool {
  for at, a in inputs {
    for other, b in inputs {
      if at == other { continue }
      if a.depth != b.depth and a.depth < whole { return true }
      if a.part_names.any(name => b.part_names.has(name.lower_ascii())) { return true }
      places = a.lines.map(line => place_of(line, a.depth))
      if a.depth < 4 and b.lines.any(line => places.has(place_of(line, a.depth))) { return true }
    }
  }

  false
}

// Returns none if the command is refused, which it has to be just if `is_refused` says so.
fn Count.send(edit self, command: Str, inputs: [Sent], whole: Size) -> Sent? {
  file = "{inputs[0].file}.sum"
  level = if 1 <= whole <= 3 { "--whole {columns[whole - 1]}" } else { "" }
  out = if whole == 0 { "" } else { "--out {file}" }
  files = inputs.map(input => copy input.file).join(" ")
  outcome = run_command("{command} f.tally {files} {level} {out} --exact")
  if is_refused(inputs, whole) {
    expect outcome.exit_code == 2 and outcome.stdout == "" and read_file_bytes(file) is none
    return none
  }

  expect outcome.exit_code == 0
  @printed.extend(values_in(outcome.stdout))
  Sent {
    file,
    part_names: inputs.flat_map(input => copy input.part_names),
    lines: inputs.flat_map(input => copy input.lines),
    depth: inputs.map(input => min(input.depth, whole)).min() else whole,
  }
}

// Returns the finished country, or none if a command was refused.
fn Count.carry_out(edit self) -> Sent? {
  var waiting = List<Sent>()
  for each_part in @divide() {
    write_file(each_part.file, ([columns.join(",")] + each_part.lines).join("\n") + "\n")
    command = "summarize --name {each_part.part_names[0]}"
    waiting.push(try @send(command, [each_part], @choose_whole([each_part])))
  }

  while @rng.chance(0.6) {
    @rng.shuffle(edit waiting)
    inputs = waiting.split_off(@rng.below(waiting.size))
    waiting.push(try @send("merge", inputs, @choose_whole(inputs)))
  }

  @send("finish", waiting, 0)
}

test "a count that's accepted has printed each of run's values once" with scenarios {
  seed = each(0..500)
  csv = generated.election(seed + 1000)
  var count = Count { rng: random.new(seed), all_lines: csv.lines()[1..].map(line => Text(line)) }
  with_main(() => {
    write_file("f.tally", fixtures.declarations + generated.formulas(seed))
    write_file("all.csv", csv)
    if count.carry_out() is none { return }
    expect count.printed.sorted()
      == values_in(run_command("run f.tally all.csv --exact").stdout).sorted()
  })
}

expect values_in("x  a / b\n\nstate  y   long  z\nSP     no     1  a / b\nRJ          2/3\n")
  == ["x = a / b", "y SP = no", "long SP = 1", "z SP = a / b", "long RJ = 2/3"]
