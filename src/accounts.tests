import ./auction { max_money }
import ./samples { account_with, bid, auction_of, sold }

test "each price is charged to its bid's advertiser, and a win at 0 counts" {
  auction = auction_of([0, 0, 0], [bid(7, "ann", 90), bid(3, "bo", 50), bid(5, "cy", 20)])
  var account = Account.new()
  account.charge(auction, [sold(7, 50), none, sold(3, 0)])
  account.charge(auction, [sold(7, 30), none, none])
  expect account.balances
    == Map.of_pairs([("ann", Balance { wins: 2, spent: 80 }), ("bo", Balance { wins: 1 })])
  expect (account.auctions, account.revenue) == (2, 80)
}

test "a bid is cut to what's left, and with nothing left even a bid of 0 takes no part" {
  account = account_with([("ann", 40), ("bo", 0), ("cy", max_money)])
  expect [0, 39, 40, 41].map(amount => account.allowed("ann", amount)) == [0, 39, 40, 40]
  expect account.allowed("bo", each(0, 1)) is none
  expect account.allowed(each("cy", "Bo", "bo ", "zed"), max_money) == max_money
}

test "a budget can be spent to its last unit, and no further" {
  auction = auction_of([0], [bid(1, "ann", 90)])
  var account = account_with([("ann", 40)])
  account.charge(auction, [sold(1, 30)])
  expect account.charge(auction, [sold(1, 11)]) fails Unpayable { .. }
  expect account.charge(auction, [sold(2, 1)]) fails Unpayable { .. }
  account.charge(auction, [sold(1, 10)])
  expect account.balance("ann") == Balance { budget: 40, wins: 2, spent: 40 }
}
