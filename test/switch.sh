#!/bin/sh
# Switches a rebuilt catalog in while the built program, $PROGRAM, is writing a long put.
set -eu

title='"name":"T","genre":"g","author":"a","minutes":1,"status":"available"'
seq -f "{\"id\":\"t%.0f\",$title}" 100000 > big

move_folder() { mv live old; mv next live; }
move_link() { ln -sfn next live; }

for switch in move_folder move_link; do
  # After two earlier puts, the third compacts the catalog.
  for earlier_puts in 0 2; do
    rm -rf live old next
    if [ $switch = move_link ]; then mkdir old; ln -s old live; fi
    "$PROGRAM" live create
    for _ in $(seq $earlier_puts); do "$PROGRAM" live put big; done
    "$PROGRAM" next create
    echo "{\"id\":\"m01\",$title}" | "$PROGRAM" next put

    touch mark
    "$PROGRAM" live put big &
    until [ live/nodes.0 -nt mark ]; do sleep 0.01; done
    $switch
    wait $!

    "$PROGRAM" live get m01 > out
    test "$("$PROGRAM" live info | head -n 1)" = '1 title'
    test "$("$PROGRAM" old info | head -n 1)" = '100,000 titles'
    "$PROGRAM" live verify > out
    "$PROGRAM" old verify > out
  done
done
