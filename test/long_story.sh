#!/bin/sh
# Plays a long invented story. The program stops if its regions and devices end up disagreeing.
set -eu

"$PROGRAM" invent --seed 7 --regions 5 --shoppers 20 --steps 10000 > story
"$PROGRAM" play story --quiet --loss 30 --repeats 30 > out
grep -q '^  ann: ' out
grep -q '^Bought more than once:$' out
