#!/bin/sh
# Runs the built program, $PROGRAM, with its Go module on many auctions and on one large one.
set -eu

expect_line() {
  grep -qE -- "$2" "$1" || { echo "expected '$2' in $1, but got: $(cat "$1")"; exit 1; }
}

# compare and probe exit with 1 if a change is unexplained or a new price isn't exact.
"$PROGRAM" generate --count 20000 --seed 3 > many
"$PROGRAM" compare --totals many > compared
for rule in floors deal_priority own_bids rounding ties; do
  expect_line compared "^$rule +[1-9]"
done

"$PROGRAM" probe --totals < many > probed
expect_line probed '^old +[1-9][0-9]* +[1-9][0-9]* +[1-9][0-9]* +0$'
expect_line probed '^new +[1-9][0-9]* +0 +0 +0$'

# The printed numbers add up: by cause to the change, and in clear's lines to the new revenue.
net=$(awk 'NF == 5 && NR > 1 { sum += $5 } END { printf "%+d", sum }' compared)
revenue=$("$PROGRAM" clear many | awk '$5 == "pays" { sum += $6 } END { printf "%d", sum }')
test "$(sed -n 's/.*new revenue //p' compared)" = "$revenue, change $net"

# Budgets run out partway, in a file with 100,000 more that are never used.
awk 'BEGIN {
  n = split("acme bolt crest dune echo fern gale", names)
  for (i = 1; i <= n; i++) printf "{\"advertiser\":\"%s\",\"budget\":%d}\n", names[i], i * 50000
  for (i = 1; i <= 100000; i++) printf "{\"advertiser\":\"idle%d\",\"budget\":1000000000000}\n", i
}' > budgets
head -n 5000 many | "$PROGRAM" probe --budgets budgets --totals > probed
expect_line probed '^new +[1-9][0-9]* +0 +0 +0$'

# Nobody overspends, and the books agree with clear's lines, with each other and with the causes.
check_books() {
  "$PROGRAM" clear --budgets budgets "$@" many > cleared
  "$PROGRAM" compare --budgets budgets --totals "$@" many > compared
  expect_line compared '^budgets +[1-9]'
  awk '$1 == "advertiser" { rows = 1; next } rows && $2 != "auctions:"' cleared > statement
  awk '$1 == "advertiser" { rows = 1; next } rows && $2 != "auctions:"' compared > spending
  test "$(wc -l < statement)" -eq 100008
  test -z "$(awk '$2 != "-" && ($3 > $2 || $4 > $2)' spending)"
  awk '$4 > 0 { print $1, $4 }' statement > charged
  awk '$4 > 0 { print $1, $4 }' spending | cmp - charged
  awk '$5 == "pays" { paid[$4] += $6 } END { for (name in paid) print name, paid[name] }' cleared |
    sort | cmp - charged
  spent=$(awk '{ old += $3; new += $4 } END { printf "%d, new revenue %d", old, new }' spending)
  net=$(awk '$1 == "advertiser" { exit } NR > 1 { sum += $5 } END { printf "%+d", sum }' compared)
  test "$(tail -n 1 compared)" = "20,000 auctions: old revenue $spent, change $net"
  test "$(tail -n 1 cleared)" = "20,000 auctions: revenue ${spent##* }"
}

check_books
grep -v '^idle' statement > active
expect_line active '^dune +200000 +[0-9]+ +200000 +0$'
check_books --round-to 75

# Each rounded price is the next multiple of 10 or else the bid, and has the same winner.
"$PROGRAM" clear many | grep ' pays ' > unrounded
"$PROGRAM" clear --round-to 10 many | grep ' pays ' > rounded
test -z "$(paste unrounded rounded | awk '{
  up = int(($6 + 9) / 10) * 10; offered = $10 + 0
  if ($1 != $13 || $3 != $15 || $8 != $20 || $18 != (up < offered ? up : offered)) print
}')"
revenue=$(awk '{ sum += $6 } END { printf "%d", sum }' rounded)
"$PROGRAM" compare --round-to 10 --totals many > compared
expect_line compared '^billing +[1-9][0-9]* +[1-9][0-9]* +0 '
net=$(awk 'NF == 5 && NR > 1 { sum += $5 } END { printf "%+d", sum }' compared)
test "$(sed -n 's/.*new revenue //p' compared)" = "$revenue, change $net"

# 50,000 advertisers tie at the largest amount and quality, and their bids arrive last first.
awk -v n=50000 'BEGIN {
  printf "{\"id\":\"big\",\"positions\":[{\"floor\":5},{\"floor\":5},{\"floor\":5}],\"advertisers\":["
  for (i = 1; i <= n; i++) printf "%s\"a%d\"", (i > 1 ? "," : ""), i
  printf "],\"bids\":["
  for (i = n; i >= 1; i--) {
    printf "%s{\"id\":%d,\"advertiser\":\"a%d\",", (i < n ? "," : ""), i, i
    printf "\"amount\":1000000000000,\"quality\":1000000}"
  }
  print "]}"
}' > big
"$PROGRAM" clear big > cleared
expect_line cleared '^big, position 3: a3 pays 1000000000000 '
"$PROGRAM" clear --round-to 999999999999 big | cmp - cleared
"$PROGRAM" compare --totals big > compared
expect_line compared '^ties +3 +0 +0 +0$'
"$PROGRAM" probe --totals big > probed
expect_line probed '^new +3 +0 +0 +0$'

code=0
"$PROGRAM" compare big > /dev/full 2> error || code=$?
test "$code" = 3
expect_line error 'the output is incomplete'

# A full pipe holds the run partway through its file, which is then emptied.
cp many shrinking
"$PROGRAM" clear --budgets budgets shrinking 2> error | { read -r _; : > shrinking; cat > cleared; }
expect_line error '^clearing: "shrinking": .* \(budgets start afresh on each run, .* whole input\)$'
test -z "$(grep 'auctions: revenue' cleared)"

# Auctions that are added to a file during a run are left out, whether it's named or redirected.
for file in growing -; do
  cp many growing
  "$PROGRAM" clear --budgets budgets "$file" < growing |
    { read -r _; head -n 3000 many >> growing; tail -n 1 > cleared; }
  expect_line cleared '^20,000 auctions: '
done
