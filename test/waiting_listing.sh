#!/bin/sh
# Runs large loads while a listing waits. Each takes seconds, and would take minutes or hours if the
# listing went over its keys again after every step. waiting_mixes.sh tries many smaller ones.
set -eu
. "$(dirname "$0")/helpers.sh"

one_wait="committed 2, aborted 0, commits held 0, steps refused 0, waits 1 "

# It waits behind a bulk edit that edits ahead of its donations.
bulk_edit "$one_wait" '
  for (i = 0; i < n; i++) print "b: append " key(i) " A"
  alone("w", "list sku/*")
  for (i = 0; i < n; i++) print "b: donate " key(i)'

bulk_edit "$one_wait" '
  print "b: append " key(0) " A"
  alone("w", "list sku/*")
  for (i = 1; i < n; i++) print "b: append " key(i) " A\nb: donate " key(i - 1)'

# It waits from the start while a million records are swept ten at a time, with 100,000 fixes or
# additions in the wake.
stock 1000000 department_key
generate '
  print "bulk: begin"
  for (i = 0; i < 100000; i++) {
    print "bulk: sweep sku/* 10 append Autumn"
    if (i == 0) alone("audit", "list sku/*")
    alone("ann", "append " key(i) (i % 2 ? "/4" : "/4b") " fixed")
  }
  print "bulk: sweep sku/* 10 append Autumn\nbulk: commit"' |
  expect_totals "a million" "committed 100002, aborted 0, .* waits 1 .* avoided 100000$" 120
grep -qx 'audit: listed sku/\*: 1050000 records' out
"$PROGRAM" show shop > catalog
test "$(grep -c ' = Item Autumn$' catalog)" -eq 950000
test "$(grep -c ' = Item Autumn fixed$' catalog)" -eq 50000
test "$(grep -c 'b = fixed$' catalog)" -eq 50000

# A crowd is woken at once, and the listing is waiting for each of them. Looking for deadlocks
# mustn't go over the crowd after each step.
for want in '"list sku/000000*"' '"sweep sku/* 1 delete"' '"get " key(i)' '"sweep " key(i) "* 1 delete"'; do
  bulk_edit "committed 30002, aborted 0," '
    for (i = 0; i < 30000; i++) print "b: append " key(i) " A"
    alone("w", "put cart Full\nw: list *")
    for (i = 0; i < 30000; i++) alone("t" i, "put cart" i " Full\nt" i ": " '"$want"')'
done
