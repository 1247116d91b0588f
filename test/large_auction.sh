#!/bin/sh
# One auction, in which 50,000 advertisers tie at the largest amount and quality, and their bids
# arrive last first.
. "$(dirname "$0")/helpers.sh"

auction=$PWD/auction
awk -v n=50000 'BEGIN {
  printf "{\"id\":\"big\",\"positions\":[{\"floor\":5},{\"floor\":5},{\"floor\":5}],\"advertisers\":["
  for (i = 1; i <= n; i++) printf "%s\"a%d\"", (i > 1 ? "," : ""), i
  printf "],\"bids\":["
  for (i = n; i >= 1; i--) {
    printf "%s{\"id\":%d,\"advertiser\":\"a%d\",", (i < n ? "," : ""), i, i
    printf "\"amount\":1000000000000,\"quality\":1000000}"
  }
  print "]}"
}' > "$auction"

ties_follow_the_declared_order_and_no_price_is_rounded_past_its_bid() {
  "$PROGRAM" clear "$auction" > cleared
  expect_line cleared '^big, position 3: a3 pays 1000000000000 '
  "$PROGRAM" clear --round-to 999999999999 "$auction" | cmp - cleared
}

each_new_winner_is_put_down_to_ties() {
  "$PROGRAM" compare --totals "$auction" > compared
  expect_line compared '^ties +3 +0 +0 +0$'
}

the_largest_prices_are_exact() {
  "$PROGRAM" probe --totals "$auction" > probed
  expect_line probed '^new +3 +0 +0 +0$'
}

lost_output_exits_with_3() {
  code=0
  "$PROGRAM" compare "$auction" > /dev/full 2> error || code=$?
  expect_equal "the exit code" "$code" 3
  expect_line error 'the output is incomplete'
}

check ties_follow_the_declared_order_and_no_price_is_rounded_past_its_bid
check each_new_winner_is_put_down_to_ties
check the_largest_prices_are_exact
check lost_output_exits_with_3
