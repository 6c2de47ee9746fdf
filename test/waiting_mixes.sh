#!/bin/sh
# One waiting listing or sweep mustn't slow down anyone else, whatever they do. Each script here has
# an opening, then a scan that waits, and then the same steps for each of 20,000 records. It takes a
# fraction of a second, and would take a minute or so if each step went over the catalog.
#
# This tries each opening with each kind of step, and takes the scans in turn. With the argument
# `all` it tries every scan with each.
set -eu
. "$(dirname "$0")/helpers.sh"

# In these, KEY is each record in turn, and NAME is a name of its own. LAST is the name before that.
# Steps before a `/` are taken for every record before those after it.
openings='b: delete sku/000000
b: list sku/*
b: append KEY A
b: delete KEY
b: sweep sku/* 1 append A
b: sweep sku/* 1 delete
b: append KEY A; b: donate KEY
b: get KEY; b: donate KEY; c: get KEY; c: donate KEY
NAME: begin; NAME: delete KEY'

scans='w: list sku/*
w: sweep sku/* all append sale
w: put cart Full; w: list sku/*
w: put cart Full; w: sweep sku/* all append sale
b: sweep sku/* all append A'

steps='b: get KEY; b: delete KEY
b: append KEY A; b: donate KEY
b: donate KEY
b: sweep sku/* 1 delete
b: undo
x: put sku/! New; x: undo
f: begin; f: append KEY fix; f: commit
f: begin; f: get KEY; f: abort
f: begin; f: put sku/! New; f: abort
f: begin; f: list KEY*; f: commit
f: begin; f: sweep sku/* 1 delete; f: commit
f: begin; f: get cart; kill f
NAME: begin; NAME: append KEY fix; LAST: commit
NAME: begin; NAME: delete KEY / NAME: commit'

# Prints these steps, for each record if they depend on it or `$2` says so.
print_steps() {
  awk -v steps="$1" -v is_repeated="${2:-}" 'BEGIN {
    count = is_repeated || steps ~ /KEY|\* 1 / ? 20000 : 1
    gsub(/; /, "\n", steps)
    gsub(/KEY/, "sku/\001key\001", steps)
    gsub(/NAME|LAST/, "t\001&\001", steps)
    for (round = 1; round <= split(steps, rounds, " / "); round++) {
      size = split(rounds[round], pieces, "\001")
      for (i = 0; i < count; i++) {
        for (at = 1; at < size; at += 2) printf "%s%06d", pieces[at], i - (pieces[at + 1] == "LAST")
        print pieces[size]
      }
    }
  }'
}

try() {
  stock 20000
  {
    # The addition holds up any scan that the opening doesn't.
    print_steps 'b: begin; c: begin; w: begin; x: begin; x: put sku/new Item'
    print_steps "$1"
    print_steps "$2"
    print_steps "$3" each
  } | expect_totals "$1 | $2 | $3" committed 10 && grep -q '^[wb]: waits: ' out ||
    { echo "too slow, or no scan waited: $1 | $2 | $3" >&2; failed=$((failed + 1)); }
}

IFS='
'
set -f
failed=0
turn=0
for opening in $openings; do
  for step in $steps; do
    turn=$((turn % 5 + 1))
    if [ "${1:-}" = all ]; then chosen=$scans; else chosen=$(echo "$scans" | sed -n "${turn}p"); fi
    for scan in $chosen; do try "$opening" "$scan" "$step"; done
  done
done

test "$failed" -eq 0
