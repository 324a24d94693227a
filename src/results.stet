// The values of the formulas that are shown, and how they're printed.
import unicode { Align }
import ./numbers { Places }
import ./rows { GroupKey }
import ./syntax { Program }
import ./values { Value }

// Each shown formula's value for each of its groups, by the formula's position.
pub type Results = Map<Size, Map<GroupKey, Value>>

pub type Precision = rounded(Places) | exact

pub const usual_places: Places = 2

// Formulas with the same grain share a table. The text doesn't depend on the order of the Maps.
pub fn report(program: Program, results: Results, precision: Precision) -> Text {
  var sections = List<Text>()
  for grain, formulas in results.keys()
      .sorted()
      .group_by(index => copy program.formulas[index].grain) {
    names = formulas.map(index => copy program.formulas[index].name)
    if grain.is_empty() {
      lines: List<List<Text>> = formulas.map(index => {
        [program.formulas[index].name, show(results[index][GroupKey()], precision)]
      })

      sections.push(unicode.format_table(lines, []))
      continue
    }

    // A formula lacks the groups that an earlier command printed. The later it's finished, the
    // fewer those are, so the fullest formula has the groups of all the others.
    fullest = formulas.max_by(index => results[index].size) else panic("a table has a formula")
    var lines: List<List<Text>> = [program.schema.names(grain) + names]
    for key in sorted_keys(results[fullest]) {
      lines.push(
        key.map(value => show_key(value, precision))
          + formulas.map(index => show_cell(results[index], key, precision))
      )
    }

    alignments =
      List.filled(grain.size, Align.left) + formulas.map(index => alignment(results[index]))
    sections.push(unicode.format_table(lines, alignments))
  }

  sections.join("\n")
}

pub fn sorted_keys<V>(groups: Map<GroupKey, V>) -> List<GroupKey> {
  var keys = groups.keys()
  keys.sort_with((a, b) => {
    for at in 0..a.size {
      if a[at] != b[at] { return a[at].comes_before(b[at]) }
    }

    false
  })

  keys
}

fn show(value: Value, precision: Precision) -> Text {
  match precision {
    :rounded(places) => value.rounded_text(places)
    :exact => value.exact_text()
  }
}

fn show_cell(groups: Map<GroupKey, Value>, key: GroupKey, precision: Precision) -> Text {
  if groups.get(key) is some(value) { show(value, precision) } else { "" }
}

// A number that names a group is never rounded, or two groups could be printed alike.
fn show_key(value: Value, precision: Precision) -> Text {
  if value is :number(number) and precision is :rounded(places) {
    return number.unrounded_text(places)
  }

  value.exact_text()
}

fn alignment(groups: Map<GroupKey, Value>) -> Align {
  if groups.any((_, value) => value is :number(_)) { :right } else { :left }
}
