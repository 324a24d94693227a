#!/bin/sh
# Runs the built program, $PROGRAM, on the examples that README.md shows or names.
set -eu

examples=$(dirname "$0")/../examples

expect_line() {
  grep -qE -- "$1" out || { echo "expected a line like '$1', but got:"; cat out; exit 1; }
}

# The first count, in one command and then with its regions apart.
towns=$examples/towns.tally
cat > totals <<'END'

candidate  share  towns_won
Ana           48          2
Rui           52          1
END

"$PROGRAM" run "$towns" "$examples/north.csv" "$examples/south.csv" > out
cat - totals <<'END' | diff - out
state  town    winner
BA     Una     Ana
PI     Picos   Ana
RS     Canela  Rui
END

{
  "$PROGRAM" summarize "$towns" "$examples/north.csv" --name north --whole state --out north.sum
  "$PROGRAM" summarize "$towns" "$examples/south.csv" --name south --out south.sum
  "$PROGRAM" finish "$towns" north.sum south.sum
} > out
cat - totals <<'END' | diff - out
state  town   winner
BA     Una    Ana
PI     Picos  Ana
state  town    winner
RS     Canela  Rui
END

"$PROGRAM" run "$examples/election.tally" "$examples/sample.csv" > out
turnout=$(awk -F, 'NR > 1 { votes += $5 } $4 == "blank" { voters += $6 }
  END { printf "%.2f", 100 * votes / voters }' "$examples/sample.csv")
expect_line "^turnout +$turnout\$"
expect_line '^RS +Canela +undefined$'

for formulas in election flagged; do
  "$PROGRAM" try "$examples/$formulas.tally" "$examples/sample.csv" > out
  expect_line '^All 11 divisions give exactly'
done

"$PROGRAM" plan "$examples/election.tally" > out
expect_line '^No formula needs every individual value'
"$PROGRAM" plan "$examples/flagged.tally" > out
expect_line '^middle_row .*FLAGGED$'
expect_line '^spread +country +country$'

"$PROGRAM" run "$examples/spellings.tally" "$examples/spellings.csv" > out
expect_line '^winner +João$'
expect_line '^SP +São Paulo +João +45$'

# The larger election, from two regions, prints each line that `run` does, and only the heading twice.
election=$examples/election.tally
grep -E '^(state|BA|PI),' "$examples/sample.csv" > north.csv
grep -E '^(state|RS|SP),' "$examples/sample.csv" > south.csv
{
  "$PROGRAM" summarize "$election" north.csv --name north --whole state --out north.sum
  "$PROGRAM" summarize "$election" south.csv --name south --out south.sum
  "$PROGRAM" finish "$election" north.sum south.sum | grep -v '^state '
} | tr -s ' ' | sort > apart
"$PROGRAM" run "$election" "$examples/sample.csv" | tr -s ' ' | sort | diff - apart

# Output that can't be written gives the exit code 3.
if [ -w /dev/full ]; then
  code=0
  "$PROGRAM" plan "$examples/election.tally" > /dev/full 2> out || code=$?
  expect_line 'output was lost'
  [ "$code" -eq 3 ]
fi
