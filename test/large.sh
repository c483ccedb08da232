#!/bin/sh
# Takes the built program, $PROGRAM, through each command with 300,000 titles. A third are by one
# author and the rest have an author each, so nearly every branch runs out. One in ten is hidden.
set -eu

expect_line() {
  grep -qx -- "$1" out || { echo "expected the line '$1', but the end is: $(tail -n 3 out)"; exit 1; }
}

awk 'BEGIN {
  for (n = 0; n < 300000; n++) {
    printf "{\"id\":\"t%d\",\"name\":\"Title %d\",\"genre\":\"mystery\",", n, n
    printf "\"author\":\"%s\",\"series\":\"S%d\",", (n < 100000 ? "Ada" : "B" n), n % 7
    printf "\"narrator\":\"N%d\",\"minutes\":%d,", n % 101, 30 + n % 599
    printf "\"status\":\"%s\"}\n", (n % 10 == 0 ? "hidden" : "available")
  }
}' > titles.jsonl
"$PROGRAM" db create
"$PROGRAM" db put titles.jsonl

"$PROGRAM" db search --genre mystery --max-minutes 180 > out
expect_line '  author Ada: 1'
expect_line '20 titles from 21 probes'
expect_line 'landed on 20 entries in [0-9] nodes of the index genre,.*'

"$PROGRAM" db search -n 1000000 > out
expect_line '  author Ada: 90000, ran out'
test "$(grep -o '^t[0-9]*[1-9] ' out | sort -u | wc -l)" -eq 270000
expect_line '270,000 titles from .* probes'

rescore() {
  awk 'BEGIN { for (n = 0; n < 300000; n++) printf "{\"id\":\"t%d\",\"score\":%d}\n", n, '"$1"' }' |
    "$PROGRAM" db score
}

# The scores are equal, then rise with length, and then one author has all the highest.
for scores in 7 '30 + n % 599' '300000 - n'; do
  rescore "$scores"
  for filter in '' '--genre mystery --max-minutes 180'; do
    "$PROGRAM" db search --best $filter > out
    expect_line '20 titles from 2[01] probes'
    expect_line 'landed on [0-9]* entries in [0-9]\{1,2\} nodes of the index genre,.*'
  done
done

"$PROGRAM" db search --best --ids -n 200000 > pages
"$PROGRAM" db search --best --ids --skip 200000 -n 200000 >> pages
test "$(head -n 2 pages | tr '\n' ' ')" = 't1 t100001 '
test "$(wc -l < pages)" -eq 270000
test "$(sort -u pages | wc -l)" -eq 270000

# This short title is among the last by name and by score.
for order in '' --best; do
  "$PROGRAM" db search $order --genre mystery --max-minutes 180 --feature t299649 > out
  test "$(head -c 8 out)" = 't299649 '
  expect_line '20 titles from 21 probes'
  expect_line 'landed on [0-9]* entries in [0-9]\{1,2\} nodes of the index genre,.*'
done

"$PROGRAM" db search --feature t99999 --ids > pages
"$PROGRAM" db search --feature t99999 --ids --skip 20 -n 300000 >> pages
test "$(head -n 2 pages | tr '\n' ' ')" = 't99999 t100001 '
test "$(wc -l < pages)" -eq 270000
test "$(sort -u pages | wc -l)" -eq 270000

"$PROGRAM" db search --best --vary narrator --ids -n 1 > out
expect_line t1
"$PROGRAM" db search --vary narrator > out
expect_line 'read every title, .*'
"$PROGRAM" db add-index narrator
"$PROGRAM" db search --vary narrator > out
expect_line 'landed on 20 entries in [0-9][0-9] nodes of the index narrator,.*'

"$PROGRAM" db put titles.jsonl
"$PROGRAM" db mark withdrawn t1
"$PROGRAM" db remove t2
"$PROGRAM" db drop-index narrator
test ! -e db/nodes.0
"$PROGRAM" db info > out
expect_line '299,999 titles'
expect_line 'index genre,author,series,narrator,language: 269,998 available'
"$PROGRAM" db verify > out
expect_line 'the catalog is sound'
