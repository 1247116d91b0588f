#!/bin/sh
# A file of auctions that changes during a run. A full pipe holds each run partway through the file.
. "$(dirname "$0")/helpers.sh"

auctions=$PWD/auctions budgets=$PWD/budgets
make_auctions > "$auctions"
make_budgets > "$budgets"

an_emptied_file_stops_the_run_with_the_advice_to_rerun() {
  cp "$auctions" shrinking
  "$PROGRAM" clear --budgets "$budgets" shrinking 2> error |
    { read -r _; : > shrinking; cat > cleared; }
  expect_line error '^clearing: "shrinking": .* \(budgets start afresh on each run, .* whole input\)$'
  expect_equal "the line of revenue" "$(grep 'auctions: revenue' cleared)" ""
}

# The argument is the command's FILE.
expect_added_auctions_left_out() {
  cp "$auctions" growing
  "$PROGRAM" clear --budgets "$budgets" "$1" < growing |
    { read -r _; head -n 3000 "$auctions" >> growing; tail -n 1 > last_line; }
  expect_line last_line '^20,000 auctions: '
}

auctions_added_to_a_named_file_are_left_out() { expect_added_auctions_left_out growing; }

auctions_added_to_a_redirected_file_are_left_out() { expect_added_auctions_left_out -; }

check an_emptied_file_stops_the_run_with_the_advice_to_rerun
check auctions_added_to_a_named_file_are_left_out
check auctions_added_to_a_redirected_file_are_left_out
