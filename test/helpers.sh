# Helpers for the other scripts here, which run the built program, $PROGRAM, with its Go module.
set -eu

# Runs the function of that name in a folder of its own, and names it if it fails.
check() {
  mkdir "$1"
  (
    trap "[ \$? = 0 ] || echo 'failed: $1'" EXIT
    cd "$1"
    "$1"
  )
}

expect_equal() {
  [ "$2" = "$3" ] || { printf '%s: expected "%s", but got "%s"\n' "$1" "$3" "$2"; exit 1; }
}

expect_line() {
  grep -qE -- "$2" "$1" || { echo "expected '$2' in $1, but got: $(head -n 30 "$1")"; exit 1; }
}

make_auctions() { "$PROGRAM" generate --count 20000 --seed 3; }

# These run out partway through make_auctions, in a file with 100,000 more that are never used.
make_budgets() {
  awk 'BEGIN {
    n = split("acme bolt crest dune echo fern gale", names)
    for (i = 1; i <= n; i++) printf "{\"advertiser\":\"%s\",\"budget\":%d}\n", names[i], i * 50000
    for (i = 1; i <= 100000; i++) printf "{\"advertiser\":\"idle%d\",\"budget\":1000000000000}\n", i
  }'
}

# Prints, from a command's output, the table whose heading begins with the given word.
table() {
  awk -v first="$1" '
    /^(cause|advertiser) / { is_inside = ($1 == first) }
    / auctions: / { is_inside = 0 }
    is_inside'
}

# Prints the sales among clear's lines as a table.
sales_table() {
  echo auction position advertiser price bid offered
  sed -nE 's/^(.+), position (.+): (.+) pays (.+) \(bid (.+) offered ([0-9]+),.*/\1 \2 \3 \4 \5 \6/p'
}

# Runs an awk program on a table's rows, in which cell("net") is the cell under that heading.
each_row() {
  awk '
    function cell(name) {
      if (!(name in column)) { print "no column is headed " name; exit 1 }
      return $column[name]
    }
    NR == 1 { for (i = 1; i <= NF; i++) column[$i] = i; next }
  '"$1"
}

sum_of() { each_row '{ sum += cell("'"$1"'") } END { printf "%d", sum }'; }

# Expects compare's output, in a file, to give this new revenue, and causes that add up to the change.
expect_causes_add_up() {
  net=$(table cause < "$1" | sum_of net)
  expect_equal "the new revenue and the sum of the causes" \
    "$(sed -n 's/.*new revenue //p' "$1")" "$2, change $(printf %+d "$net")"
}
