import ./samples { bid, page, sold }

test "each price is charged to its bid's advertiser, and a win at 0 counts" {
  auction = page([0, 0, 0], [bid(7, "ann", 90), bid(3, "bo", 50), bid(5, "cy", 20)])
  var account = Account.new()
  account.charge(auction, [sold(7, 50), none, sold(3, 0)])
  account.charge(auction, [sold(7, 30), none, none])
  expect account.balances
    == Map.of_pairs([("ann", Balance { wins: 2, spent: 80 }), ("bo", Balance { wins: 1 })])
  expect (account.auctions, account.revenue) == (2, 80)
}
