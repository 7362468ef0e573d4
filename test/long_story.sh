#!/bin/sh
# Plays long invented stories. The program stops if their regions and devices end up disagreeing.
set -eu

"$PROGRAM" invent --seed 7 --regions 5 --shoppers 20 --steps 10000 > story
"$PROGRAM" play story --quiet --loss 30 --repeats 30 > out
grep -q '^  ann: ' out
grep -q '^Bought more than once:$' out

"$PROGRAM" invent --seed 7 --regions 5 --shoppers 20 --steps 10000 --warehouse > story
"$PROGRAM" play story --quiet --loss 30 --repeats 30 > out
grep -q '; cancelled too late$' out

# Every checkout is settled by the end.
test "$(grep -c '^  #[0-9]* .* on ' out)" = "$(grep -c '^  #[0-9]* .*: shipped ' out)"

# So it is if the warehouse is sent on after every tenth line.
awk 'BEGIN { split("east west north south east2", regions) }
  { print }
  NR % 10 == 0 { print "move warehouse to " regions[NR / 10 % 5 + 1] }' story > moving
"$PROGRAM" play moving --loss 30 --repeats 30 > out
grep -q -- '-> moved from ' out
test "$(grep -c '^  #[0-9]* .* on ' out)" = "$(grep -c '^  #[0-9]* .*: shipped ' out)"
