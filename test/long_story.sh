#!/bin/sh
# Plays long invented stories. The program stops if their regions and devices end up disagreeing.
set -eu

"$PROGRAM" invent --seed 7 --regions 5 --shoppers 20 --steps 10000 > story
"$PROGRAM" play story --quiet --loss 30 --repeats 30 > out
grep -q '^  ann: ' out
grep -q '^Bought more than once:$' out

"$PROGRAM" invent --seed 7 --regions 5 --shoppers 20 --steps 10000 --warehouse > story
"$PROGRAM" play story --quiet --loss 30 --repeats 30 > out
grep -q '; cancelled too late$' out

# Every checkout is settled by the end.
test "$(grep -c '^  #[0-9]* .* on ' out)" = "$(grep -c '^  #[0-9]* .*: shipped ' out)"
