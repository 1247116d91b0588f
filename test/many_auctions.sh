#!/bin/sh
# 20,000 auctions with no budgets. compare and probe exit with 1 if a change is unexplained or a new
# price isn't exact, which fails a check too.
. "$(dirname "$0")/helpers.sh"

auctions=$PWD/auctions
make_auctions > "$auctions"

every_rule_has_changes_and_they_add_up() {
  "$PROGRAM" compare --totals "$auctions" > compared
  for rule in floors deal_priority own_bids rounding ties; do
    expect_line compared "^$rule +[1-9]"
  done

  expect_causes_add_up compared "$("$PROGRAM" clear "$auctions" | sales_table | sum_of price)"
}

old_prices_are_off_both_ways_and_new_ones_are_exact() {
  "$PROGRAM" probe --totals < "$auctions" > probed
  expect_line probed '^old +[1-9][0-9]* +[1-9][0-9]* +[1-9][0-9]* +0$'
  expect_line probed '^new +[1-9][0-9]* +0 +0 +0$'
}

each_price_is_rounded_up_to_a_multiple_or_its_bid() {
  "$PROGRAM" clear "$auctions" | sales_table | each_row '{
    up = int((cell("price") + 9) / 10) * 10
    print cell("auction"), cell("position"), cell("bid"), (up < cell("offered") ? up : cell("offered"))
  }' > expected
  "$PROGRAM" clear --round-to 10 "$auctions" | sales_table |
    each_row '{ print cell("auction"), cell("position"), cell("bid"), cell("price") }' > rounded
  expect_line rounded '^auction-'
  cmp expected rounded
}

billing_only_gains_and_the_causes_add_up() {
  "$PROGRAM" compare --round-to 10 --totals "$auctions" > compared
  expect_line compared '^billing +[1-9][0-9]* +[1-9][0-9]* +0 '
  expect_causes_add_up compared \
    "$("$PROGRAM" clear --round-to 10 "$auctions" | sales_table | sum_of price)"
}

check every_rule_has_changes_and_they_add_up
check old_prices_are_off_both_ways_and_new_ones_are_exact
check each_price_is_rounded_up_to_a_multiple_or_its_bid
check billing_only_gains_and_the_causes_add_up
