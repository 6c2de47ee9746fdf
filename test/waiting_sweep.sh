#!/bin/sh
# Runs large loads while a sweep waits. Each takes seconds, and would take minutes or hours if the
# sweep went over its keys again after every step. waiting_mixes.sh tries many smaller ones.
set -eu
. "$(dirname "$0")/helpers.sh"

one_wait="committed 2, aborted 0, commits held 0, steps refused 0, waits 1 "

# Fixes are made in a wake while its closing sweep waits.
bulk_edit "committed 100002, aborted 0, commits held 100000, steps refused 0, waits 1 " '
  for (i = 0; i < n; i++) print "b: append " key(i) " A\nb: donate " key(i)
  print "x: begin\nx: put sku/new Item\nb: sweep sku/* all append A"
  for (i = 0; i < n; i++) alone("f", "append " key(i) " fix")
  print "x: commit"'

# It waits behind a bulk deletion.
bulk_edit "$one_wait" '
  print "b: delete " key(0)
  alone("w", "sweep sku/* all append sale")
  for (i = 1; i < n; i++) print "b: get " key(i) "\nb: delete " key(i)'

bulk_edit "committed 2, aborted 0, commits held 1, steps refused 0, waits 1 " '
  print "b: list sku/*"
  alone("w", "sweep sku/* all append sale")
  print "b: sweep sku/* all delete"'

bulk_edit "$one_wait" '
  for (i = 0; i < n; i++) print "b: delete " key(i)
  alone("w", "sweep sku/* all append sale")
  for (i = 0; i < n; i++) print "b: donate " key(i)'

for last in "" donate; do
  stock 100000 department_key
  generate '
    print "bulk: begin"
    for (i = 0; i < 100000; i++) {
      print "bulk: delete " department_key(i)
      if (last != "") print "bulk: donate " department_key(i)
      if (i == 0) alone("sale", "sweep sku/* all append (sale)")
    }
    print "bulk: commit"' -v last="$last" |
    expect_totals "behind deletions, $last" "committed 2, aborted 0," 120
done

# It waits from the first of 100,000 edits, which are then all taken back. The arguments are how
# many records there are, and each edit's verb, key number and text.
take_back() {
  stock "$1"
  generate '
    print "bulk: begin"
    for (i = 0; i < n; i++) {
      print "bulk: " verb " " key('"$3"') " " text
      if (i == 0) alone("sale", "sweep sku/* all append (sale)")
    }
    for (i = 0; i < n; i++) print "bulk: undo"
    print "bulk: commit"' -v verb="$2" -v text="$4" -v n=100000 |
    expect_totals "undos, $*" "committed 2, aborted 0,"
  expect_no_setbacks
  test "$(grep -c '^bulk: restored ' out)" -eq 100000
  "$PROGRAM" show shop > catalog
  generate 'for (i = 0; i < n; i++) print key(i) " = Item (sale)"' -v n="$1" | cmp - catalog
}

take_back 100000 append i Autumn
take_back 100000 delete i ''
take_back 0 delete i ''
take_back 0 put i New
take_back 0 put 'n - i' New
take_back 1 put 0 New

# One sweep follows another, which edits 100,000 records or deletes them. Each department is listed
# in their wakes, by someone who has to wait until they've passed its end.
for action in "append Autumn" delete; do
  stock 100000 department_key
  generate '
    print "bulk: begin"
    for (i = 0; i < 10000; i++) {
      print "bulk: sweep * 10 " action
      if (i == 0) alone("sale", "sweep sku/* all append (sale)")
      alone("l" i, "list " key(i) "/*")
    }
    print "bulk: sweep * 10 " action "\nbulk: commit"' -v action="$action" |
    expect_totals "behind $action" "committed 10002, aborted 0," 120
done

# Forty sweeps wait in each other's wakes.
bulk_edit "committed 41, aborted 0," '
  print "b: sweep sku/0000* 1 put A"
  for (i = 0; i < 40; i++) alone("t" i, "sweep sku/0000* all put B")
  print "b: sweep sku/0000* all put A"'
