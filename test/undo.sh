#!/bin/sh
# Takes back 100,000 edits with the built program. Each run takes a second or so, and would take
# minutes if a waiting sweep went over all of the edits after each undo.
set -eu

# A sweep begins to wait after the first edit. The arguments are how many records there are, and
# each edit's verb, key number and text.
take_back() {
  rm -rf shop
  awk -v records="$1" -v verb="$2" -v text="$4" -v n=100000 'BEGIN {
    print "stock: begin"
    for (i = 0; i < records; i++) printf "stock: put sku/%06d Item\n", i
    print "stock: commit\nbulk: begin"
    for (i = 0; i < n; i++) {
      printf "bulk: %s sku/%06d %s\n", verb, '"$3"', text
      if (i == 0) print "sale: begin\nsale: sweep sku/* all append (sale)\nsale: commit"
    }
    for (i = 0; i < n; i++) print "bulk: undo"
    print "bulk: commit"
  }' > script
  timeout 30 "$PROGRAM" run shop script > out || { echo "$*: too slow, or failed" >&2; exit 1; }
  test "$(grep -c '^bulk: restored ' out)" -eq 100000
  "$PROGRAM" show shop > catalog
  awk -v n="$1" 'BEGIN { for (i = 0; i < n; i++) printf "sku/%06d = Item (sale)\n", i }' | cmp - catalog
}

take_back 100000 append i Autumn
take_back 100000 delete i ''
take_back 0 delete i ''
take_back 0 put i New
take_back 0 put 'n - i' New
take_back 1 put 0 New
