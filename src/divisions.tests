import ./fixtures

// Returns the rows at or below this server, and checks that it finishes only whole places.
fn rows_under(server: Server, all_rows: [Row]) -> List<Size> {
  members = match server.job {
    :holds(members) => copy members
    :merges(servers) => servers.flat_map(below => rows_under(below, all_rows))
  }

  if server.finishes is some(depth) {
    for at, row in all_rows {
      expect members.has(at) == members.any(member => all_rows[member][..depth] == row[..depth])
    }
  }

  members
}

test "each row is on exactly one server, and only whole places are finished" (
  seed: u32,
  row_count: u8,
) {
  program = fixtures.program_of("x = 1")
  all_rows = copy fixtures.rows_of(program).first_items(row_count)
  var rng = random.new(seed)
  for division in standard(program.schema, 1) {
    top = division.arrange(program.schema, all_rows, edit rng)
    expect rows_under(top, all_rows).sorted() == List.filled_by(all_rows.size, at => at)
  }
}

test "the geography has a server for each place, and namesakes get one each" {
  program = fixtures.program_of("x = 1")
  var rng = random.new(1)
  top = Division.by_geography.arrange(program.schema, fixtures.rows_of(program), edit rng)
  expect [0, 1, 2, 3].map(depth => finishers(top, depth)) == [1, 2, 3, 5]
}

fn finishers(server: Server, depth: Int) -> Int {
  below = if server.job is :merges(servers) {
    servers.sum(each => finishers(each, depth))
  } else {
    0
  }

  if server.finishes == depth { below + 1 } else { below }
}

fn shares_under(server: Server) -> List<List<Size>> {
  match server.job {
    :holds(members) => [members]
    :merges(servers) => servers.flat_map(below => shares_under(below))
  }
}

fn shares_of(division: Division, seed: Int) -> List<List<Size>> {
  program = fixtures.program_of("x = 1")
  var rng = random.new(seed)
  shares_under(division.arrange(program.schema, fixtures.rows_of(program), edit rng))
}

// If these stopped dividing anything, every comparison with one list would still pass.
test "each division divides the rows as it says" {
  expect shares_of(:dealt, 1) == [[6], [5], [4], [3], [2, 9], [1, 8], [0, 7]]
  expect shares_of(:by_label(3), 1) == [[0, 2, 4, 6, 8], [1, 3, 5, 7, 9]]
  expect shares_of(:row_by_row, 1).size == 10
  expect [1, 2, 3].map(depth => shares_of(:cut(depth), 1).size) == [2 * 3, 3 * 3, 5 * 3]
}

test "the random divisions part rows of one polling place, and vary their order" {
  division: Division = each(:cut(1), :cut(2), :cut(3), :uneven, :row_by_row)
  tried = List.filled_by(20, seed => shares_of(division, seed))
  expect tried.any(shares => not shares.any(share => share.has(0) and share.has(1)))

  orders = tried.map(shares => shares.flat_map(share => share.filter(row => row < 2)))
  expect orders.has([0, 1]) and orders.has([1, 0])
}
