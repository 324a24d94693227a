// A small election whose results can be worked out by hand.
import unicode
import ./checker
import ./compiler
import ./plan { Plan }
import ./results { Results }
import ./rows { Row }
import ./syntax { Program }

pub const declarations = "levels state, town, place\nlabels candidate\ncounts votes, registered\n"

// Ana wins two of the three places in Bom Jesus, PI, but loses the town. Bom Jesus, RS, is another
// town, and Canela is tied.
pub const election = """
  state,town,place,candidate,votes,registered
  PI,Bom Jesus,1,Ana,6,10
  PI,Bom Jesus,1,Rui,4,10
  PI,Bom Jesus,2,Ana,6,10
  PI,Bom Jesus,2,Rui,4,10
  PI,Bom Jesus,3,Ana,10,80
  PI,Bom Jesus,3,Rui,30,80
  RS,Bom Jesus,1,Ana,25,50
  RS,Bom Jesus,1,Rui,5,50
  RS,Canela,1,Ana,5,50
  RS,Canela,1,Rui,5,50

  """

pub fn program_of(formulas: Str) -> Program { checker.read(declarations + formulas) }

pub fn plan_of(formulas: Str) -> Plan { compiler.compile(program_of(formulas)) }

pub fn rows_of(program: Program) -> List<Row> { rows.read(program.schema, election).rows }

fn chars_in(ranges: List<Int>?) -> List<Char> {
  var found = List<Char>()
  for range in (ranges else panic("Unicode has such a list")).chunks(2) {
    for code in range[0]..=range[1] {
      found.push(Char.of(u32(code)) else panic("it's a character"))
    }
  }

  found
}

pub fn spaces() -> List<Char> { chars_in(unicode.property_ranges("White_Space")) }

pub fn invisibles() -> List<Char> {
  blanks = spaces()
  controls = chars_in(unicode.category_ranges("Cc")).filter(c => not blanks.has(c))
  controls + chars_in(unicode.property_ranges("Default_Ignorable_Code_Point"))
}

// Puts the exact results on one line.
pub fn one_line(program: Program, found: Results) -> Text {
  lines = results.report(program, found, :exact).lines()
  lines.filter(line => not line.is_empty()).map(line => line.words().list().join(" ")).join("; ")
}

// Formulas, with what they come to for `election`.
pub const worked_examples: List<(Text, Text)> = [
  ("x = sum(votes)", "x 100"),
  ("x = 100 * sum(votes) / sum(max(registered) for each place)", "x 50"),
  ("x = mean(100 * sum(votes) / max(registered) for each place)", "x 66"),
  ("x = count() y = count(for each town) z = count(for each candidate)", "x 10; y 3; z 2"),
  ("x = min(votes) y = max(votes) z = median(votes)", "x 4; y 30; z 11/2"),
  ("x = median(sum(votes) for each town)", "x 30"),
  ("x = variance(sum(votes) for each town)", "x 3800/9"),
  (
    "x = leader(sum(votes) for each candidate) y = lead(sum(votes) for each candidate)",
    "x Ana; y 4",
  ),
  ("x = leader(sum(votes) for each town) y = lead(votes)", "x PI / Bom Jesus; y 5"),
  (
    "x per town = leader(sum(votes) for each candidate)",
    "state town x; PI Bom Jesus Rui; RS Bom Jesus Ana; RS Canela undefined",
  ),
  (
    "let w per town = leader(sum(votes) for each candidate) x per candidate = count(for each town where w == candidate)",
    "candidate x; Ana 1; Rui 1",
  ),
  (
    "let w per state = leader(sum(votes) for each candidate) x = sum(votes where candidate == w)",
    "x 68",
  ),
  ("let all = sum(votes) x per candidate = sum(votes / all)", "candidate x; Ana 13/25; Rui 12/25"),
  ("let all = sum(votes) x = sum(sum(votes) / all for each town where count() == 2)", "x 2/5"),
  (
    "let all = sum(votes) x = mean(sum(votes) / all for each town) y = mean(votes / (all - 100))",
    "x 1/3; y undefined",
  ),
  ("let all = sum(votes) let v per town = sum(votes) x = sum(votes * v / all)", "x 46"),
  (
    "let w = leader(sum(votes) for each candidate) x = leader(sum(votes) for each town, candidate where candidate == w)",
    "x RS / Bom Jesus / Ana",
  ),
  ("x per state = count(where votes > mean(votes))", "state x; PI 1; RS 1"),
  (`x = count(where state == "RS" and votes >= min(votes) + 1)`, "x 4"),
  ("x = lead(sum(votes) for each state where count() == 4)", "x undefined"),
  ("x per registered = count(for each state)", "registered x; 10 1; 50 1; 80 1"),
  (`x per state = sum(votes where town == "Canela")`, "state x; PI 0; RS 10"),
  (`x = if sum(votes) > 99 then "many" else "few"`, "x many"),
  ("x = mean(1 / (registered - 10)) y = 1 / 0", "x 3/140; y undefined"),
  ("x = max(votes where votes > 30) y = mean(votes where votes > 30)", "x undefined; y undefined"),
  ("x per registered = sum(votes) > 20", "registered x; 10 no; 50 yes; 80 yes"),
]
