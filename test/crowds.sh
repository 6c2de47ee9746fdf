#!/bin/sh
# Runs crowds of transactions that are open at once and want the same record. Each takes a second
# or so, and would take minutes if everyone who waits were tried again whenever another left.
set -eu

# Runs the script on standard input in a new store. Its totals have to begin as given.
expect_totals() {
  rm -rf shop
  timeout 30 "$PROGRAM" run shop > out 2> /dev/null || true
  tail -n 1 out | grep -q "^-- $2" || { echo "$1: too slow, or not \"$2\"" >&2; exit 1; }
}

# A bulk edit waits for 2,000 readers, and as many more line up behind it.
awk 'BEGIN {
  for (i = 0; i < 2000; i++) print "r" i ": begin\nr" i ": get dress"
  print "bulk: begin\nbulk: put dress Autumn\nbulk: commit"
  for (i = 0; i < 2000; i++) print "q" i ": begin\nq" i ": get dress\nq" i ": commit"
  for (i = 0; i < 2000; i++) print "r" i ": commit"
}' | expect_totals "readers in line" "committed 4001, aborted 0,"
