#!/bin/sh
# Runs scripts that once stalled a catalog of 100,000 records for minutes or hours. Each takes a
# second or so.
set -eu

# Stocks a store, and runs the script that this awk code prints. Its totals have to begin as given.
expect_totals() {
  rm -rf shop
  awk -v n=100000 '
    function key(i) { return sprintf("sku/%06d", i) }
    function alone(name, step) { print name ": begin\n" name ": " step "\n" name ": commit" }
    BEGIN {
      print "stock: begin"
      for (i = 0; i < n; i++) print "stock: put " key(i) " Item"
      print "stock: commit\nb: begin"
      '"$2"'
      print "b: commit"
    }' > script
  timeout 30 "$PROGRAM" run shop script > out || true
  tail -n 1 out | grep -q "^-- $1" || { echo "too slow, or not \"$1\": $2" >&2; exit 1; }
}

# Listings and short sweeps pass over the deletions in a wake.
expect_totals "committed 1002, aborted 0, commits held 1000," '
  print "b: sweep sku/* all delete"
  for (i = 0; i < 1000; i++) alone("a", "list sku/*")'
test "$(grep -c ': listed sku/\*: 0 records$' out)" -eq 1000

expect_totals "committed 100002, aborted 0, commits held 100000," '
  print "b: sweep sku/* all append A"
  for (i = 0; i < n; i++) alone("f", "sweep sku/* 1 delete")'
test -z "$("$PROGRAM" show shop)"

# Fixes are made in a wake while its closing sweep waits.
expect_totals "committed 100003, aborted 0, commits held 100000, steps refused 0, waits 1 " '
  for (i = 0; i < n; i++) print "b: append " key(i) " A\nb: donate " key(i)
  print "x: begin\nx: put sku/new Item\nb: sweep sku/* all append A"
  for (i = 0; i < n; i++) alone("f", "append " key(i) " fix")
  print "x: commit"'

one_wait="committed 3, aborted 0, commits held 0, steps refused 0, waits 1 "

# A listing waits behind a bulk edit that edits ahead of its donations.
expect_totals "$one_wait" '
  for (i = 0; i < n; i++) print "b: append " key(i) " A"
  alone("w", "list sku/*")
  for (i = 0; i < n; i++) print "b: donate " key(i)'

expect_totals "$one_wait" '
  print "b: append " key(0) " A"
  alone("w", "list sku/*")
  for (i = 1; i < n; i++) print "b: append " key(i) " A\nb: donate " key(i - 1)'

# A sweep waits behind a bulk deletion.
expect_totals "$one_wait" '
  print "b: delete " key(0)
  alone("w", "sweep sku/* all append sale")
  for (i = 1; i < n; i++) print "b: get " key(i) "\nb: delete " key(i)'

expect_totals "committed 3, aborted 0, commits held 1, steps refused 0, waits 1 " '
  print "b: list sku/*"
  alone("w", "sweep sku/* all append sale")
  print "b: sweep sku/* all delete"'

expect_totals "$one_wait" '
  for (i = 0; i < n; i++) print "b: delete " key(i)
  alone("w", "sweep sku/* all append sale")
  for (i = 0; i < n; i++) print "b: donate " key(i)'

# A crowd is woken at once, and a waiting listing is waiting for each of them. Looking for deadlocks
# mustn't go over the crowd after each step.
for want in '"list sku/000000*"' '"sweep sku/* 1 delete"' '"get " key(i)' '"sweep " key(i) "* 1 delete"'; do
  expect_totals "committed 30003, aborted 0," '
    for (i = 0; i < 30000; i++) print "b: append " key(i) " A"
    alone("w", "put cart Full\nw: list *")
    for (i = 0; i < 30000; i++) alone("t" i, "put cart" i " Full\nt" i ": " '"$want"')'
done

# Forty sweeps wait in each other's wakes.
expect_totals "committed 42, aborted 0," '
  print "b: sweep sku/0000* 1 put A"
  for (i = 0; i < 40; i++) alone("t" i, "sweep sku/0000* all put B")
  print "b: sweep sku/0000* all put A"'
