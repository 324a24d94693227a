import ./fixtures

// Returns the rows at or below this server, and checks that it finishes only whole places.
fn rows_under(server: Server, all_rows: [Row]) -> List<Size> {
  members = match server.job {
    :holds(members) => copy members
    :merges(servers) => servers.flat_map(below => rows_under(below, all_rows))
  }

  if server.finishes is some(depth) {
    for at, row in all_rows {
      expect members.has(at) == members.any(member => all_rows[member][..depth] == row[..depth])
    }
  }

  members
}

test "each row is on exactly one server, and only whole places are finished" (
  seed: u32,
  row_count: u8,
) {
  program = fixtures.program_of("x = 1")
  all_rows = copy fixtures.rows_of(program).first_items(row_count)
  var rng = random.new(seed)
  for division in standard(program.schema, 1) {
    top = division.arrange(program.schema, all_rows, edit rng)
    expect rows_under(top, all_rows).sorted() == List.filled_by(all_rows.size, at => at)
  }
}

test "the geography has a server for each place, and namesakes get one each" {
  program = fixtures.program_of("x = 1")
  var rng = random.new(1)
  top = Division.by_geography.arrange(program.schema, fixtures.rows_of(program), edit rng)
  expect [0, 1, 2, 3].map(depth => finishers(top, depth)) == [1, 2, 3, 5]
}

fn finishers(server: Server, depth: Int) -> Int {
  below = if server.job is :merges(servers) {
    servers.sum(each => finishers(each, depth))
  } else {
    0
  }

  if server.finishes == depth { below + 1 } else { below }
}
