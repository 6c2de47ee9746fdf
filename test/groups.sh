#!/bin/sh
# Lists and sweeps a large catalog, with nobody waiting. Each run takes seconds, and would take hours
# if a step went over the whole catalog, or over every deleted key.
set -eu
. "$(dirname "$0")/helpers.sh"

# 100,000 listings of ten records each, in a catalog of a million.
stock 1000000 department_key
generate 'for (i = 0; i < 100000; i++) alone("ann", "list " key(i * 7919 % 100000) "/*")' |
  expect_totals listings "committed 100000, aborted 0," 120
test "$(grep -c ': 10 records$' out)" -eq 100000

# One transaction lists and sweeps each department in turn, and then each has a lister of its own.
stock 200000 department_key
generate '
  print "bulk: begin"
  for (i = 0; i < n; i++) print "bulk: list " key(i) "/*\nbulk: sweep " key(i) "/* all put New"
  print "bulk: commit"
  for (i = 0; i < n; i++) print "l" i ": begin\nl" i ": list " key(i) "/*"
  for (i = 0; i < n; i++) print "l" i ": put " key(i) "/b New\nl" i ": commit"' -v n=20000 |
  expect_totals departments "committed 20001, aborted 0, .* waits 0 " 120

# Listings and short sweeps pass over the deletions in a wake.
bulk_edit "committed 1001, aborted 0, commits held 1000," '
  print "b: sweep sku/* all delete"
  for (i = 0; i < 1000; i++) alone("a", "list sku/*")'
test "$(grep -c ': listed sku/\*: 0 records$' out)" -eq 1000

bulk_edit "committed 100001, aborted 0, commits held 100000," '
  print "b: sweep sku/* all append A"
  for (i = 0; i < n; i++) alone("f", "sweep sku/* 1 delete")'
test -z "$("$PROGRAM" show shop)"
