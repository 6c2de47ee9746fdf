#!/bin/sh
# Runs crowds of transactions that are open at once and want the same record. Each takes a second
# or so, and would take minutes if everyone who waits were tried again whenever another left.
set -eu
. "$(dirname "$0")/helpers.sh"

# A bulk edit waits for 2,000 readers, and as many more line up behind it.
empty_shop
generate '
  for (i = 0; i < 2000; i++) print "r" i ": begin\nr" i ": get dress"
  print "bulk: begin\nbulk: put dress Autumn\nbulk: commit"
  for (i = 0; i < 2000; i++) print "q" i ": begin\nq" i ": get dress\nq" i ": commit"
  for (i = 0; i < 2000; i++) print "r" i ": commit"' |
  expect_totals "readers in line" "committed 4001, aborted 0,"

# 30,000 line up for a record, with or without one of their own, however the line then clears.
n=30000
for own in "" get put; do
  for want in "get dress" "put dress Red"; do
    for leave in commit abort kill; do
      totals="committed 2, aborted $n,"
      if [ $leave = commit ]; then totals="committed $((n + 2)), aborted 0,"; fi
      empty_shop
      generate '
        print "ann: begin\nann: get dress\nbulk: begin\nbulk: put dress Autumn"
        for (i = 0; i < n; i++) {
          print "t" i ": begin"
          if (own != "") print "t" i ": " own " cart" i (own == "put" ? " full" : "")
          print "t" i ": " want
        }
        if (leave == "kill") for (i = 0; i < n; i++) print "kill t" i
        print "ann: commit\nbulk: commit"
        if (leave != "kill") for (i = 0; i < n; i++) print "t" i ": " leave
      ' -v n=$n -v own="$own" -v want="$want" -v leave=$leave |
        expect_totals "$own, $want, $leave" "$totals"
    done
  done
done

# They take turns in a wake, and each may donate the record in its turn.
for last in "" donate; do
  empty_shop
  generate '
    print "bulk: begin\nbulk: put dress Autumn"
    for (i = 0; i < n; i++) print "t" i ": begin\nt" i ": put dress " i
    print "bulk: donate dress"
    for (i = 0; i < n; i++) print (last == "" ? "" : "t" i ": donate dress\n") "t" i ": commit"
    print "bulk: commit"' -v n=$n -v last="$last" |
    expect_totals "turns in a wake, $last" "committed $((n + 1)), aborted 0, commits held $n,"
done

# They wait at a wake's edge, while as many others use the record and then commit or abort.
for want in "get dress" "put dress Red"; do
  for use in "get dress" "put dress Blue"; do
    for leave in commit abort; do
      empty_shop
      generate '
        print "bulk: begin\nbulk: put dress Autumn\nbulk: donate dress"
        for (i = 0; i < n; i++) {
          print "t" i ": begin\nt" i ": get hat\nt" i ": " want "\nt" i ": commit"
          print "u" i ": begin\nu" i ": " use "\nu" i ": " leave
        }
        print "bulk: abort"' -v n=$n -v want="$want" -v use="$use" -v leave=$leave |
        expect_totals "edge, $want, $use, $leave" "committed $n, aborted $((n + 1)),"
    done
  done
done

# They line up for one record, to list it, sweep it or write it.
for own in "" put; do
  for want in "list sku*" "sweep sku* 1 put Red"; do
    stock 1
    generate '
      print "ann: begin\nann: get " key(0) "\nbulk: begin\nbulk: put " key(0) " Autumn"
      for (i = 0; i < n; i++) {
        print "t" i ": begin"
        if (own != "") print "t" i ": put cart" i " full"
        print "t" i ": " (own == "" && i % 2 ? "put " key(0) " Blue" : want) "\nt" i ": commit"
      }
      print "ann: commit\nbulk: commit"' -v n=$n -v own="$own" -v want="$want" |
      expect_totals "$own, $want" "committed $((n + 2)), aborted 0," 120
  done
done
