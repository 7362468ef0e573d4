#!/bin/sh
# Runs the built program, $PROGRAM, on the largest counts that a story can have.
set -eu

"$PROGRAM" play --quiet > out <<'STORY'
regions east west
open phone as ann in east
phone: add 9223372036854775807 rice
phone: add 9223372036854775807 rice
sync
open laptop as ann in west
cut east west
phone: remove 9223372036854775806 rice
phone: checkout
laptop: checkout
STORY

grep -v '^Network: ' out > got
diff - got <<'REPORT'
Carts:
  ann: nothing
Checkouts:
  #1 ann on phone: 9223372036854775808 rice
  #2 ann on laptop: 18446744073709551614 rice
Bought more than once:
  1 rice, of the 9223372036854775807 added on phone: #1 bought 1, #2 bought 9223372036854775807
  9223372036854775807 rice, of the 9223372036854775807 added on phone: #1 bought 9223372036854775807, #2 bought 9223372036854775807
REPORT

"$PROGRAM" play --quiet > out <<'STORY'
regions east west
warehouse east
open phone as ann in east
phone: add 9223372036854775807 rice
phone: add 9223372036854775807 rice
sync
open laptop as ann in west
cut east west
phone: remove 9223372036854775806 rice
phone: checkout
laptop: checkout
STORY

grep ': shipped ' out > got
diff - got <<'REPORT'
  #1 phone/1: shipped 9223372036854775808 rice; refunded nothing
  #2 laptop/1: shipped 9223372036854775806 rice; refunded 9223372036854775808 rice
REPORT
