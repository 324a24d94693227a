#!/bin/sh
# Runs the built program on a country of Brazil's size, with 27 states, 5,570 towns and 100,260
# polling places, and compares its results with awk's.
set -eu

formulas=$(dirname "$0")/../examples/election.tally

# Every state uses the same town names. The places are dealt out to three files, so each town is cut.
awk 'BEGIN {
  srand(1)
  split("Ana Caio Rui blank", names)
  for (file = 0; file < 3; file++) print "state,town,place,candidate,votes,registered" > (file ".csv")
  for (town = 0; town < 5570; town++) for (place = 0; place < 18; place++) {
    registered = 200 + int(rand() * 3000)
    for (c = 1; c <= 4; c++) {
      printf "s%d,t%d,%d,%s,%d,%d\n", town % 27, town / 27, place, names[c],
        rand() * registered / 4, registered > (place % 3 ".csv")
    }
  }
}'

awk -F, 'FNR > 1 {
  cast += $5
  towns[$1 " " $2] = 1
  votes[$1 " " $2, $4] += $5
  if ($4 == "blank") voters += $6
} END {
  printf "turnout %.2f\n", 100 * cast / voters
  for (town in towns) {
    a = votes[town, "Ana"]; c = votes[town, "Caio"]; r = votes[town, "Rui"]
    winner = a > c && a > r ? "Ana" : c > a && c > r ? "Caio" : r > a && r > c ? "Rui" : "undefined"
    print town, winner
    won[winner]++
  }
  print "Ana", won["Ana"]; print "Caio", won["Caio"]; print "Rui", won["Rui"]
}' 0.csv 1.csv 2.csv | sort > expected

"$PROGRAM" run "$formulas" 2.csv 0.csv 1.csv > out
awk '/^turnout|^s[0-9]/ { $1 = $1; print } /^(Ana|Caio|Rui) / { print $1, $3 }' out | sort > found
diff expected found

"$PROGRAM" try "$formulas" 0.csv 1.csv 2.csv > out
grep -q '^All 11 divisions give exactly' out

# However many towns a state has, it sends the same 19 values.
grep -qE '^state to country +27 +19 ' out

# One odd spelling of the very first town is found after 400,000 rows, with both of its lines.
{ cat 2.csv; echo "s0,T0,18,Ana,1,200"; } > odd.csv
code=0
"$PROGRAM" run "$formulas" 0.csv 1.csv odd.csv > out 2> error || code=$?
[ "$code" -eq 2 ]
[ ! -s out ]
grep -qF "odd.csv:$(($(wc -l < odd.csv))): town is \"T0\", but 0.csv:2 has \"t0\"" error

# Two of the files spell every town in their own way, and one shouts the candidates' names. With a
# `read` line for each, the results are the same.
awk -F, -v OFS=, 'FNR > 1 { $2 = toupper($2); $4 = toupper($4) } 1' 1.csv > shouted.csv
awk -F, -v OFS=, 'FNR > 1 { $2 = "town " $2 } 1' 2.csv > longer.csv
awk '{ print } /^counts/ {
  for (t = 0; t < 5570; t++) printf "read town \"T%d\", \"town t%d\" as \"t%d\"\n", t, t, t
  split("Ana Caio Rui blank", names)
  for (c = 1; c <= 4; c++) printf "read candidate \"%s\" as \"%s\"\n", toupper(names[c]), names[c]
}' "$formulas" > read.tally

"$PROGRAM" run "$formulas" 0.csv 1.csv 2.csv > expected
"$PROGRAM" run read.tally shouted.csv 0.csv longer.csv | diff expected -
"$PROGRAM" summarize read.tally shouted.csv --name one --out one.sum
"$PROGRAM" summarize read.tally 0.csv longer.csv --name other --out other.sum
"$PROGRAM" finish read.tally one.sum other.sum | diff expected -

# The mean of 5,570 ratios has thousands of digits. Comparing each place with a multiple of it takes
# well under a second, and gives what it does if the multiple is only worked out once.
cat > above.tally <<'END'
levels state, town, place
counts votes, registered
let electorate per place = max(registered)
let usual = mean(sum(votes) / sum(electorate for each place) for each town)
let limit = 1.1 * usual
once = count(for each place where sum(votes) / electorate > limit)
times = count(for each place where sum(votes) / electorate > 1.1 * usual)
divided = count(for each place where sum(votes) / electorate / usual > 1.1)
END

timeout 20 "$PROGRAM" run above.tally 0.csv 1.csv 2.csv > out 2> flags \
  || { echo "comparing places with a mean of ratios failed, or took over 20 s"; exit 1; }
awk 'NR == 1 { once = $2 } $2 != once { exit 1 } END { if (NR != 3 || once == 0) exit 1 }' out
