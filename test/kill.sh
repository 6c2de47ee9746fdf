#!/bin/sh
# Kills the built program at odd moments while it relabels a catalog over and over. Each time, every
# record has to be from one season, with its fix, and no season that was reported can be lost.
set -eu

records=5000

seasons_from() {
  awk -v first="$1" -v records="$records" 'BEGIN {
    for (season = first; season < first + 10000; season++) {
      print "season" season ": begin"
      for (i = 0; i < records; i++) {
        print "season" season ": put sku" i " " season
        print "season" season ": donate sku" i
        print "fix" i ": begin\nfix" i ": append sku" i " fixed\nfix" i ": commit"
      }
      print "season" season ": commit"
    }
  }'
}

seasons_from 0 | head -n $((records * 5 + 2)) | "$PROGRAM" run shop > out
saved=0
for delay in 0.01 0.05 0.13 0.29 0.37 0.53 0.71 0.97 1.3; do
  seasons_from $((saved + 1)) | "$PROGRAM" run shop > out &
  sleep "$delay"
  kill -9 $!
  wait || true

  reported=$(sed -n 's/^season\([0-9]*\): committed$/\1/p' out | tail -n 1)
  at_least=${reported:-$saved}
  "$PROGRAM" show shop > catalog
  saved=$(awk 'NR == 1 { print $3 }' catalog)
  test "$saved" -ge "$at_least"
  test "$(wc -l < catalog)" -eq "$records"
  test "$(grep -c " = $saved fixed\$" catalog)" -eq "$records"
done

test "$saved" -gt 0

# Nor does `show` see part of a season, or go back to an earlier one, while a run saves commits and
# makes checkpoints.
seasons=150
last=$((saved + seasons))
seasons_from $((saved + 1)) | head -n $((seasons * (records * 5 + 2))) |
  "$PROGRAM" run shop > /dev/null &
run=$!
is_running=true
while $is_running; do
  kill -0 "$run" 2> /dev/null || is_running=false
  "$PROGRAM" show shop > catalog
  shown=$(awk 'NR == 1 { print $3 }' catalog)
  test "$shown" -ge "$saved"
  test "$(grep -c " = $shown fixed\$" catalog)" -eq "$records"
  saved=$shown
done

wait "$run"
test "$saved" -eq "$last"
