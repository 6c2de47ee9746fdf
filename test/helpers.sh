# What the scripts here share. They all work on a store in the folder shop.

# Prints the script that this awk code makes. The arguments after it go to awk, as in `-v n=5`.
generate() {
  code=$1
  shift
  awk "$@" '
    function key(i) { return sprintf("sku/%06d", i) }
    function department_key(i) { return sprintf("sku/%06d/%d", i / 10, i % 10) }
    function alone(name, step) { print name ": begin\n" name ": " step "\n" name ": commit" }
    BEGIN { '"$code"' }'
}

# expect_totals WHAT TOTALS [SECONDS]
# Runs the script on standard input, and keeps its report in `out` and its exit code in `exit_code`.
# It has to end in time, and its totals have to begin as given.
expect_totals() {
  cat > script
  status=0
  timeout "${3:-30}" "$PROGRAM" run shop script > out 2> /dev/null || status=$?
  echo "$status" > exit_code
  tail -n 1 out | grep -q "^-- $2" || { echo "$1: too slow, or not \"$2\"" >&2; return 1; }
}

# Checks that the last run did all that it was asked to.
expect_no_setbacks() { test "$(cat exit_code)" -eq 0; }

empty_shop() { rm -rf shop; }

# stock COUNT [KEY]
# Starts a new store with this many records. KEY is `key`, or `department_key` for groups of ten.
stock() {
  empty_shop
  stocked="stocked-$1-${2:-key}"
  if [ -d "$stocked" ]; then cp -R "$stocked" shop; return; fi

  generate '
    print "stock: begin"
    for (i = 0; i < n; i++) print "stock: put " '"${2:-key}"'(i) " Item"
    print "stock: commit"' -v n="$1" | expect_totals stock "committed 1," 120
  cp -R shop "$stocked"
}

# bulk_edit TOTALS CODE
# Stocks n = 100,000 records, and runs what this awk code prints while the transaction b is open.
bulk_edit() {
  stock 100000
  generate 'print "b: begin"; '"$2"'; print "b: commit"' -v n=100000 | expect_totals "$2" "$1"
}
