#!/bin/sh
# Counts regions apart with the built program, $PROGRAM, at their real size and with real files.
set -eu

formulas=$(dirname "$0")/../examples/election.tally

# Writes a file for each town of a state, with 13 candidates at each polling place.
write_state() {
  mkdir "$1"
  awk -v state="$1" -v towns="$2" -v places="$3" 'BEGIN {
    srand(towns)
    for (town = 0; town < towns; town++) {
      file = state "/" town ".csv"
      print "state,town,place,candidate,votes,registered" > file
      for (place = town; place < places; place += towns) for (c = 0; c < 13; c++) {
        printf "%s,Town %d,School %d,Candidate number %d,%d,400\n", state, town, place, c,
          rand() * 30 > file
      }
      close(file)
    }
  }'
}

expect_exit() {
  wanted=$1 code=0
  shift
  "$PROGRAM" "$@" 2> error || code=$?
  [ "$code" -eq "$wanted" ] || { echo "$* gave $code, not $wanted" >&2; cat error >&2; exit 1; }
}

write_state SP 645 17000
write_state MG 853 10000
write_state RR 2 2

# A finished state's summary doesn't grow with its towns, rows or files. Only its totals are longer.
"$PROGRAM" summarize "$formulas" SP/*.csv --name SP --whole state --out sp.sum > printed
"$PROGRAM" summarize "$formulas" RR/*.csv --name RR --whole state --out rr.sum >> printed
[ "$(wc -c < sp.sum)" -lt 10000 ]
[ "$(wc -c < sp.sum)" -lt "$(($(wc -c < rr.sum) + 100))" ]

# The other state comes in two parts, and only one has finished its towns.
"$PROGRAM" summarize "$formulas" MG/*[0-4].csv --name east --whole town --out east.sum >> printed
"$PROGRAM" summarize "$formulas" MG/*[5-9].csv --name west --out west.sum >> printed
"$PROGRAM" merge "$formulas" sp.sum rr.sum --out sp.sum >> printed
"$PROGRAM" finish "$formulas" west.sum sp.sum east.sum >> printed
"$PROGRAM" run "$formulas" SP/*.csv MG/*.csv RR/*.csv > expected

values() { awk 'NF > 0 && $1 != "state" { $1 = $1; print }' "$1" | sort; }
values expected > expected.sorted
values printed | diff expected.sorted -

# A link to an input is that input.
ln -s RR/0.csv soft.sum
ln RR/0.csv hard.sum
expect_exit 2 summarize "$formulas" RR/0.csv --name RR --out soft.sum
expect_exit 2 summarize "$formulas" RR/0.csv --name RR --out hard.sum

# Rows that aren't an input are safe too, by any name, and even if they're read-only.
cp RR/0.csv rows.csv
chmod a-w rows.csv
for out in soft.sum hard.sum rows.csv; do
  expect_exit 2 summarize "$formulas" RR/1.csv --name RR --out "$out"
  expect_exit 2 merge "$formulas" west.sum --out "$out"
  grep -qF "$out" error
  cmp "$out" rows.csv
done
grep -q '^state,' rows.csv

# A command that can't write its summary prints nothing.
for out in none/new.sum RR /dev/full; do
  expect_exit 3 merge "$formulas" west.sum --whole town --out "$out" > printed
  [ ! -s printed ]
done

# One that can't print its results leaves the old file, and no other.
if [ -w /dev/full ]; then
  mkdir kept
  cp west.sum kept
  for out in kept/west.sum kept/new.sum; do
    expect_exit 3 merge "$formulas" kept/west.sum --whole town --out "$out" > /dev/full
  done
  cmp west.sum kept/west.sum
  [ "$(ls -A kept)" = west.sum ]
fi

# Twenty merges into one file at once keep every part, whether they name it or a link to it.
mkdir turns links
ln -s ../turns/all.sum links/all.sum
printf 'levels state\nparts = count()\n' > parts.tally
for part in $(seq 0 20); do
  printf 'state\ns%d\n' "$part" > part.csv
  "$PROGRAM" summarize parts.tally part.csv --name "$part" --out "part$part.sum"
done

"$PROGRAM" merge parts.tally part0.sum --out links/all.sum
merges=
for part in $(seq 20); do
  if [ $((part % 2)) -eq 0 ]; then all=turns/all.sum; else all=links/all.sum; fi
  "$PROGRAM" merge parts.tally "$all" "part$part.sum" --out "$all" 2>> warnings &
  merges="$merges $!"
done
for merge in $merges; do wait "$merge"; done
[ "$("$PROGRAM" finish parts.tally turns/all.sum)" = "parts  21" ]
[ "$(ls -A turns)" = all.sum ]
[ -L links/all.sum ]
[ ! -s warnings ]

# A merge that's stuck on a pipe doesn't hold up another file, or its own once it has been killed.
mkfifo stuck.sum
"$PROGRAM" merge parts.tally turns/all.sum stuck.sum --out turns/all.sum &
stuck=$!
exec 3> stuck.sum
timeout 20 "$PROGRAM" merge parts.tally part1.sum --out turns/other.sum
kill -9 "$stuck"
exec 3>&-
timeout 20 "$PROGRAM" merge parts.tally turns/all.sum --out turns/all.sum
