#!/bin/sh
# Checks that the built program, $PROGRAM, keeps a long search's nodes in its cache, even if scores
# rise with length, which gives each link many peaks. It takes a million titles, in 1,010 branches,
# to fill the cache.
set -eu

for factor in 0 1; do
  "$PROGRAM" db$factor create
  awk -v factor=$factor 'BEGIN {
    for (n = 0; n < 1000000; n++) {
      m = 1 + n * 7919 % 4999
      printf "{\"id\":\"t%d\",\"name\":\"T\",\"genre\":\"G%d\",\"author\":\"A%d\",", n, n % 10, n % 101
      printf "\"minutes\":%d,\"status\":\"available\",\"score\":%d}\n", m, m * factor
    }
  }' | "$PROGRAM" db$factor put
done

# The text has the titles and the count of nodes, and no scores.
for skip in 20000 900000; do
  for factor in 0 1; do "$PROGRAM" db$factor search --skip $skip > out$factor; done
  diff out0 out1
done

# The long search needs all 6,140 nodes of the index, and 412 more reads are of nodes that the cache
# had dropped. A cache that couldn't hold a leaf for each branch would take about 990,000 reads. The
# exact count was measured, and will change if the size of the cache or of a node does.
grep -q ' in 6,552 nodes ' out1
