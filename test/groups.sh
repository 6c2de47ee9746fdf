#!/bin/sh
# Sweeps and lists a large catalog with the built program. Each run takes seconds, and would take
# hours if a step went over the whole catalog, or a waiting one were tried again after every other.
set -eu

# Runs the script on standard input in this store. Its totals have to begin as given.
expect_totals() {
  timeout 120 "$PROGRAM" run "$1" > out 2> /dev/null || true
  tail -n 1 out | grep -q "^-- $3" || { echo "$2: too slow, or not \"$3\"" >&2; exit 1; }
}

# Makes a store with this many departments, of ten records each.
stock() {
  rm -rf "$1"
  awk -v n="$2" 'BEGIN {
    print "stock: begin"
    for (i = 0; i < n * 10; i++) printf "stock: put sku/%06d/%d Item\n", i / 10, i % 10
    print "stock: commit"
  }' | expect_totals "$1" stock "committed 1,"
}

# 100,000 listings of ten records each, in a catalog of a million.
stock shop 100000
awk 'BEGIN {
  for (i = 0; i < 100000; i++) printf "ann: begin\nann: list sku/%06d/*\nann: commit\n", i * 7919 % 100000
}' | expect_totals shop listings "committed 100000, aborted 0,"
test "$(grep -c ': 10 records$' out)" -eq 100000

# The million are swept ten at a time, with 100,000 fixes or additions in the wake. A listing of
# them all waits from the start.
awk 'BEGIN {
  print "bulk: begin"
  for (i = 0; i < 100000; i++) {
    print "bulk: sweep sku/* 10 append Autumn"
    if (i == 0) print "audit: begin\naudit: list sku/*\naudit: commit"
    printf "ann: begin\nann: append sku/%06d/4%s fixed\nann: commit\n", i, i % 2 ? "" : "b"
  }
  print "bulk: sweep sku/* 10 append Autumn\nbulk: commit"
}' | expect_totals shop sweep "committed 100002, aborted 0, .* waits 1 .* avoided 100000$"
grep -qx 'audit: listed sku/\*: 1050000 records' out
"$PROGRAM" show shop > catalog
test "$(grep -c ' = Item Autumn$' catalog)" -eq 950000
test "$(grep -c ' = Item Autumn fixed$' catalog)" -eq 50000
test "$(grep -c 'b = fixed$' catalog)" -eq 50000

# One sweep follows another, which edits 100,000 records or deletes them. Each department is listed
# in their wakes, by someone who has to wait until they've passed its end.
for action in "append Autumn" delete; do
  stock small 10000
  awk -v action="$action" 'BEGIN {
    print "bulk: begin"
    for (i = 0; i < 10000; i++) {
      print "bulk: sweep * 10 " action
      if (i == 0) print "sale: begin\nsale: sweep sku/* all append (sale)\nsale: commit"
      printf "l%d: begin\nl%d: list sku/%06d/*\nl%d: commit\n", i, i, i, i
    }
    print "bulk: sweep * 10 " action "\nbulk: commit"
  }' | expect_totals small "behind $action" "committed 10002, aborted 0,"
done

# A sweep waits behind a bulk edit that deletes 100,000 records by name, and may donate them.
for last in "" donate; do
  stock small 10000
  awk -v last="$last" 'BEGIN {
    print "bulk: begin"
    for (i = 0; i < 100000; i++) {
      key = sprintf("sku/%06d/%d", i / 10, i % 10)
      print "bulk: delete " key (last == "" ? "" : "\nbulk: donate " key)
      if (i == 0) print "sale: begin\nsale: sweep sku/* all append (sale)\nsale: commit"
    }
    print "bulk: commit"
  }' | expect_totals small "behind deletions, $last" "committed 2, aborted 0,"
done

# One transaction lists and sweeps each department in turn, and then each has a lister of its own.
stock small 20000
awk 'BEGIN {
  print "bulk: begin"
  for (i = 0; i < 20000; i++) printf "bulk: list sku/%06d/*\nbulk: sweep sku/%06d/* all put New\n", i, i
  print "bulk: commit"
  for (i = 0; i < 20000; i++) printf "l%d: begin\nl%d: list sku/%06d/*\n", i, i, i
  for (i = 0; i < 20000; i++) printf "l%d: put sku/%06d/b New\nl%d: commit\n", i, i, i
}' | expect_totals small departments "committed 20001, aborted 0, .* waits 0 "

# 30,000 line up for one record, to list it, sweep it or write it.
for own in "" "put"; do
  for want in "list dress*" "sweep dress* 1 put Red"; do
    rm -rf crowd
    awk -v own="$own" -v want="$want" 'BEGIN {
      print "stock: begin\nstock: put dress Red\nstock: commit"
      print "ann: begin\nann: get dress\nbulk: begin\nbulk: put dress Autumn"
      for (i = 0; i < 30000; i++) {
        print "t" i ": begin"
        if (own != "") print "t" i ": put cart" i " full"
        print "t" i ": " (own == "" && i % 2 ? "put dress Blue" : want) "\nt" i ": commit"
      }
      print "ann: commit\nbulk: commit"
    }' | expect_totals crowd "$own, $want" "committed 30003, aborted 0,"
  done
done
