#!/bin/sh
# Runs the built program on a large catalog, with a crowd of short transactions.
set -eu
. "$(dirname "$0")/helpers.sh"

# A million records are relabeled, with 100,000 fixes held in the wake. They all touch sku0 too.
generate '
  print "bulk: begin"
  for (i = 0; i < 1000000; i++) {
    print "bulk: put sku" i " Autumn\nbulk: donate sku" i
    if (i % 10 != 9) continue
    print "f" i ": begin\nf" i ": append sku" i " fixed\nf" i ": put sku0 " i "\nf" i ": commit"
  }
  print "bulk: commit"' |
  expect_totals relabeling 'committed 100001, aborted 0, .* waits 0 .* waits avoided 100000$' 120
expect_no_setbacks
"$PROGRAM" show shop > catalog
test "$(wc -l < catalog)" -eq 1000000
test "$(grep -c ' = Autumn fixed$' catalog)" -eq 100000
grep -qx 'sku0 = 999999' catalog

# 50,000 wait at the wake's edge for one record, while as many read it. The donor then aborts.
empty_shop
generate '
  print "bulk: begin\nbulk: put dress Autumn\nbulk: donate dress"
  for (i = 0; i < 50000; i++) {
    print "w" i ": begin\nw" i ": get hat\nw" i ": put dress " i "\nw" i ": commit"
    print "r" i ": begin\nr" i ": get dress\nr" i ": commit"
  }
  print "bulk: abort"' | expect_totals edge 'committed 50000, aborted 50001,' 120
test "$("$PROGRAM" show shop)" = 'dress = 49999'

# 50 MB of writes to one record leave a small store, since checkpoints drop the old values.
empty_shop
generate 'for (i = 0; i < 50000; i++) alone("a", sprintf("put k %01000d", i))' |
  expect_totals checkpoints 'committed 50000, aborted 0,' 120
expect_no_setbacks
test "$(cat shop/* | wc -c)" -lt 15000000
"$PROGRAM" show shop | grep -q '^k = 0*49999$'

# Two transactions read 200,000 records, and one then waits to write in the other's wake. That
# takes a second or so, whether the donor works through them forward, backward or at random.
for order in 'i' 'n - 1 - i' 'i * 7919 % n'; do
  empty_shop
  generate '
    print "export: begin\nsale: begin"
    for (i = 0; i < n; i++) print "export: get sku" i "\nsale: get sku" i
    print "sale: put sku" (n - 1) " Sale\nsale: commit"
    for (i = 0; i < n; i++) print "export: donate sku" ('"$order"')
    print "export: commit"' -v n=200000 |
    expect_totals "donations by $order" 'committed 2, aborted 0,'
done

# 100,000 fixes are held in a wake, and its donor meets a deadlock after every tenth. That takes a
# second or so, whether each has its own name or they all share one.
for name in '"f" i' '"ann"'; do
  empty_shop
  generate '
    print "bulk: begin"
    for (i = 0; i < 100000; i++) {
      name = '"$name"'
      print "bulk: put sku" i " Autumn\nbulk: donate sku" i
      print name ": begin\n" name ": append sku" i " fixed\n" name ": commit"
      if (i % 10 != 9) continue
      print "cy: begin\ncy: put hat" i " Felt\nbulk: put coat" i " Autumn"
      print "cy: get coat" i "\nbulk: put hat" i " Autumn"
    }
    print "bulk: commit"' |
    expect_totals "deadlocks beside $name" 'committed 100001, aborted 10000,'
done
tail -n 2 out | grep -qx 'ann (100000): committed'
