#!/bin/sh
# Tests the output and exit codes of the built program, $PROGRAM. It runs in an empty folder.
set -eu

printf 'ann: begin\nann: put dress Red\nann: commit\n' > script
"$PROGRAM" run shop script > out
grep -qx 'ann: committed' out
test "$("$PROGRAM" show shop)" = 'dress = Red'

code=0
"$PROGRAM" run shop missing 2> err || code=$?
test "$code" = 2
grep -q 'no such file or folder' err

"$PROGRAM" --help | grep -q usage

# The example in README.md runs just as it's shown there.
top=$(dirname "$0")/..
shown() { sed -n "/^\`\`\`$1\$/,/^\`\`\`\$/p" "$top/README.md" | sed '1d;$d'; }

shown script | diff "$top/examples/relabel.txt" -
"$PROGRAM" run data "$top/examples/relabel.txt" > out
shown report | diff out -
tail -n 1 out | grep -q 'waits 1 (1 cut short), waits avoided 1$'
printf 'dress = Crimson dress (Autumn)\nhat = Felt hat (Autumn)\n' > expected
"$PROGRAM" show data | diff expected -
shown catalog | diff expected -
