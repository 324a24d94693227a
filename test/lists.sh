#!/bin/sh
# A region that's given as a list of towns mustn't slow the count of 100,260 polling places.
set -eu

awk 'BEGIN {
  print "state,town,place,candidate,votes"
  for (t = 0; t < 5570; t++) for (p = 0; p < 18; p++) for (c = 0; c < 13; c++)
    printf "s%d,t%d,%d,c%d,%d\n", t % 27, t, p, c, (t + p * c) % 90
}' > rows.csv

# Prints a condition for the first $1 towns.
towns() {
  awk -v n="$1" 'BEGIN {
    for (t = 0; t < n; t++) printf "%s state == \"s%d\" and town == \"t%d\"\n", t ? "or" : "", t % 27, t
  }'
}

write_formulas() {
  printf 'levels state, town, place\nlabels candidate\ncounts votes\n%s\n' "$1" > list.tally
}

shares='let total = sum(votes where listed)
share per candidate = 100 * sum(votes where listed) / total'

# The compiler doesn't copy a list this long into each row's work, so it sets the pace. The others
# may take four times its seconds of processor time, and two more.
write_formulas "let listed per town = $(towns 1251) $shares"
("$PROGRAM" run list.tally rows.csv > out; times > pace)
limit=$(awk -F'[ms ]' 'NR == 2 { print int(4 * (60 * $1 + $2 + 60 * $4 + $5)) + 2 }' pace)

quickly() {
  (ulimit -c 0; ulimit -t "$limit"; exec "$PROGRAM" "$@" > out) \
    || { echo "$1 failed, or took over $limit s, on: $(tail -n 1 list.tally)"; exit 1; }
}

# With `or count() < 0` the list means the same, and isn't copied either.
write_formulas "let listed per town = $(towns 772) or count() < 0 $shares"
"$PROGRAM" run list.tally rows.csv > expected

write_formulas "let listed per town = $(towns 772) $shares"
quickly run list.tally rows.csv
diff expected out
quickly summarize list.tally rows.csv --name all --out all.sum
"$PROGRAM" finish list.tally all.sum | diff expected -

# It makes no difference if every file has some rows of every town.
mkdir places
awk -F, 'NR == 1 { header = $0; next } { file = "places/" $3 ".csv" }
  !seen[file]++ { print header > file } { print > file }' rows.csv
quickly run list.tally places/*.csv
diff expected out
quickly summarize list.tally places/*.csv --name all --out all.sum

# Nor where the list is used.
for formulas in \
  'x = sum(votes where votes > 0 and not listed and candidate != "c0" and place != "1")' \
  'x = variance(if listed then votes else 0)' \
  'let w = leader(sum(votes) for each candidate) x = sum(votes where listed and candidate == w)' \
  'x = variance(if listed then sum(votes) else 0 for each place)' \
  'x per place = if listed then count() else if not listed then 1 else if listed then 2 else 3' \
  "x = sum(votes where candidate != \"c0\" and ($(towns 772)))"
do
  write_formulas "let listed per town = $(towns 1200) $formulas"
  quickly run list.tally rows.csv
done

# Nor how it's written: by state, by what's left out, or as a choice for each town.
by_state=$(awk 'BEGIN { for (s = 0; s < 27; s++) {
  printf "%s state == \"s%d\" and (town == \"none\"", s ? "or" : "", s
  for (t = s; t < 1500; t += 27) printf " or town == \"t%d\"", t
  print ")"
} }')
left_out=$(towns 772 | sed 's/==/!=/g; s/^or/and/; s/state\(.*\) and town\(.*\)/(state\1 or town\2)/')
choices="$(towns 400 | sed 's/^or//; s/.*/if & then 1 < 2 else/') 2 < 1"
for list in "$by_state" "$left_out" "$choices"; do
  write_formulas "let listed per town = $list $shares"
  quickly run list.tally rows.csv
done
