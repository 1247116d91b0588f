#!/bin/sh
# 20,000 auctions, during which the budgets run out.
. "$(dirname "$0")/helpers.sh"

auctions=$PWD/auctions budgets=$PWD/budgets
make_auctions > "$auctions"
make_budgets > "$budgets"

# Prints each advertiser that has more than 0 in the given column, with that amount.
spenders() { each_row 'cell("'"$1"'") > 0 { print cell("advertiser"), cell("'"$1"'") }'; }

# With the given options, nobody overspends, and the books agree with clear's lines, with each other
# and with the causes. It leaves clear's table of advertisers in the file `statement`.
expect_books_agree() {
  "$PROGRAM" clear --budgets "$budgets" "$@" "$auctions" > cleared
  "$PROGRAM" compare --budgets "$budgets" --totals "$@" "$auctions" > compared
  expect_line compared '^budgets +[1-9]'
  table advertiser < cleared > statement
  table advertiser < compared > spending
  expect_equal "the statement's rows" "$(each_row '{ rows++ } END { print rows }' < statement)" 100008
  expect_equal "those who overspent" "$(each_row '
    cell("budget") != "-" && (cell("old") > cell("budget") || cell("new") > cell("budget"))
  ' < spending)" ""

  charged=$(spenders spent < statement)
  expect_equal "compare's new spending" "$(spenders new < spending)" "$charged"
  expect_equal "the sums of clear's lines" "$(sales_table < cleared | each_row '
    { paid[cell("advertiser")] += cell("price") }
    END { for (name in paid) print name, paid[name] }
  ' | sort)" "$charged"

  old_revenue=$(sum_of old < spending) new_revenue=$(sum_of new < spending)
  expect_equal "clear's last line" "$(tail -n 1 cleared)" "20,000 auctions: revenue $new_revenue"
  expect_equal "the start of compare's last line" \
    "$(tail -n 1 compared | sed 's/, new revenue .*//')" "20,000 auctions: old revenue $old_revenue"
  expect_causes_add_up compared "$new_revenue"
}

books_agree_and_a_budget_is_spent_to_its_last_unit() {
  expect_books_agree
  expect_line statement '^dune +200000 +[0-9]+ +200000 +0$'
}

books_agree_with_round_amounts() { expect_books_agree --round-to 75; }

new_prices_are_exact_with_budgets() {
  head -n 5000 "$auctions" | "$PROGRAM" probe --budgets "$budgets" --totals > probed
  expect_line probed '^new +[1-9][0-9]* +0 +0 +0$'
}

check books_agree_and_a_budget_is_spent_to_its_last_unit
check books_agree_with_round_amounts
check new_prices_are_exact_with_budgets
