// Ways to divide rows between servers, and to arrange those servers in a tree.
import random { Rng }
import ./rows { Row }
import ./syntax { Depth, Schema }

// If a server `finishes` a depth, it has all the rows of its places of that depth.
pub data Server { job: Job, finishes: Depth? = none }

// A server holds the rows at some positions, or merges what others send it, from first to last.
pub type Job = holds(List<Size>) | merges(List<Server>)

pub type Division =
  | one_server
  // A server for each of the smallest places, and one above those for each larger place.
  | by_geography
  | cut(Depth)  // The same down to this depth, where each place is cut in three at random.
  | by_label(Size)
  | dealt   // Rows are dealt out in turn, and the servers are merged from last to first.
  | uneven  // Random shares, some of them empty, merged in a random tree.
  | row_by_row

const dealt_servers = 7
const most_uneven_servers = 40

pub fn standard(schema: Schema, random_rounds: Size) -> List<Division> {
  var divisions: List<Division> = [:one_server, :by_geography]
  for depth in 1..=schema.level_count() { divisions.push(:cut(depth)) }
  for at, column in schema.columns {
    if column.role is :label { divisions.push(:by_label(at)) }
  }

  divisions.extend([:dealt, :row_by_row])
  divisions.grow_by(random_rounds, :uneven)
  divisions
}

pub fn Division.describe(self, schema: Schema) -> Text {
  match self {
    :one_server => "all rows on one server"
    :by_geography => "a server for each {schema.level_name(schema.level_count())}"
    :cut(depth) => "each {schema.level_name(depth)} cut in three"
    :by_label(column) => "a server for each {schema.columns[column].name}"
    :dealt => "dealt in turn, merged backward"
    :uneven => "random shares, random merges"
    :row_by_row => "a server for each row"
  }
}

// Returns the server at the top, which finishes the country.
pub fn Division.arrange(self, schema: Schema, all_rows: [Row], edit rng: Rng) -> Server {
  members: List<Size> = List.filled_by(all_rows.size, at => at)
  job: Job = match self {
    :one_server => :holds(members)
    :by_geography => geography(all_rows, members, 0, schema.level_count(), is_cut: false, edit rng)
    :cut(depth) => geography(all_rows, members, 0, depth, is_cut: true, edit rng)
    :by_label(column) =>
      :merges(holders(members.group_by(at => copy all_rows[at][column]).values()))
    :dealt => :merges(holders(members.group_by(at => at % dealt_servers).values().reversed()))
    :uneven =>
      random_tree(random_shares(members, rng.between(2, most_uneven_servers), edit rng), edit rng)
    :row_by_row => {
      var shares: List<List<Size>> = members.map(at => [at])
      rng.shuffle(edit shares)
      random_tree(shares, edit rng)
    }
  }

  Server { job, finishes: 0 }
}

// `members` are all the rows of one place of this depth.
fn geography(
  all_rows: [Row],
  members: [Size],
  depth: Depth,
  bottom: Depth,
  is_cut: Bool,
  edit rng: Rng,
) -> Job {
  if depth == bottom {
    return if is_cut {
      :merges(holders(random_shares(members, 3, edit rng)))
    } else {
      :holds(members)
    }
  }

  var servers = List<Server>()
  for _, place in members.group_by(at => copy all_rows[at][depth]) {
    job = geography(all_rows, place, depth + 1, bottom, is_cut, edit rng)
    servers.push(Server { job, finishes: depth + 1 })
  }

  rng.shuffle(edit servers)
  :merges(servers)
}

fn holders(shares: [List<Size>]) -> List<Server> {
  shares.map(share => Server { job: :holds(share) })
}

fn random_shares(members: [Size], count: Int, edit rng: Rng) -> List<List<Size>> {
  var shuffled = copy members
  rng.shuffle(edit shuffled)
  cuts = (List.filled_by(count - 1, _ => rng.below(members.size + 1)) + [0, members.size]).sorted()
  List.filled_by(count, at => copy shuffled[cuts[at]..cuts[at + 1]])
}

fn random_tree(shares: [List<Size>], edit rng: Rng) -> Job {
  if shares is [only] { return :holds(only) }
  if shares.is_empty() { return :holds([]) }

  cut = rng.between(1, shares.size - 1)
  :merges([
    Server { job: random_tree(shares[..cut], edit rng) },
    Server { job: random_tree(shares[cut..], edit rng) },
  ])
}
