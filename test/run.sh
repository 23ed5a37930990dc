#!/bin/sh
# Tests the output and exit codes of the built program, $PROGRAM. It runs in an empty folder.
set -eu

"$PROGRAM" --help | grep -q usage
"$PROGRAM" scales | grep -q 'reciprocals of C'

# The largest sizes with the smallest gap, for every scale.
all=C,D,CI,DI,A,B,K,L,S,T,ST,LL1,LL2,LL3
"$PROGRAM" straight --length 10000 --gap 0.2 --top $all --slide C | tail -n 1 | grep -qx '</svg>'
"$PROGRAM" circular --diameter 10000 --gap 0.2 --base $all --dial C | tail -n 1 | grep -qx '</svg>'
"$PROGRAM" circular -d 5000 --enlarge 2 --gap 0.2 --base $all --dial C | tail -n 1 | grep -qx '</svg>'

"$PROGRAM" circular --out rule.svg
"$PROGRAM" circular | cmp - rule.svg

# The most pieces that can be asked for.
status=0
"$PROGRAM" circular -d 10000 -g 10 --paper 100x100 --copies 200 -o huge 2> refusal || status=$?
test $status = 2
grep -q 'too many pages' refusal
test ! -e huge-1.svg
