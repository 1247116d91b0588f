import ./admission
import ./auction { Auction, Bid, Money }
import ./old_module { OldModule }
import ./samples { Floors, Offers, bid, page, small_page, sold }

fn compared(auction: Auction) -> Comparison {
  compare(auction.positions, admission.screen(auction).entries, OldModule.run(auction))
}

fn amounts(floors: [Money], bids: [Bid]) -> List<(Cause, Int)> {
  compared(page(floors, bids)).changes.map(change => (change.cause, change.amount()))
}

test "each rule is named when it alone changes a price" {
  expect amounts([10], [bid(1, "ann", 90, deal: "gold")]) == [(:rule(:floors), 30)]
  expect amounts([10], [bid(1, "ann", 90, deal: "silver")]) == [(:rule(:floors), -5)]
  expect amounts([10], [bid(1, "ann", 90, deal: "gold"), bid(2, "cy", 60)])
    == [(:rule(:deal_priority), -21)]
  expect amounts([10], [bid(1, "ann", 90), bid(2, "ann", 80)]) == [(:rule(:own_bids), -71)]
  expect amounts([10], [bid(1, "bo", 90), bid(2, "ann", 45, 500)]) == [(:rule(:rounding), -1)]
  expect amounts([10], [bid(1, "ann", 90), bid(2, "bo", 50)]) == [(:rule(:ties), -1)]
  expect amounts([10], [bid(1, "bo", 90), bid(2, "ann", 50)]).is_empty()
}

test "a new winner at the same price is still a change" {
  expect compared(page([10], [bid(1, "bo", 50), bid(2, "ann", 50)])).changes
    == [Change { position: 0, cause: :rule(:ties), before: sold(1, 50), after: sold(2, 50) }]
}

test "a position that a new winner leaves empty loses its whole price" {
  expect amounts([10, 40], [bid(1, "bo", 25, 2000), bid(2, "ann", 50)])
    == [(:rule(:ties), 25), (:rule(:ties), -40)]
}

test "a price that the old rules don't give is unexplained" {
  auction = page([10], [bid(1, "ann", 90)])
  OldModule.run.answer_next([sold(1, 17)])
  expect compared(auction).changes
    == [Change { position: 0, cause: :unexplained, before: sold(1, 17), after: sold(1, 10) }]
}

test "a position's changes lead from its old sale to its new one" (floors: Floors, offers: Offers) {
  comparison = compared(small_page(floors, offers))
  var sales = copy comparison.old_sales
  for change in comparison.changes {
    expect change.cause != :unexplained and change.before == sales[change.position]
    sales[change.position] = change.after
  }

  expect sales == comparison.new_sales
}

test "totals keep gains and losses apart" {
  var totals = Totals.new()
  for deal in ["gold", "silver", "gold"] {
    totals.add(compared(page([10], [bid(1, "ann", 90, deal: deal)])))
  }

  expect (totals.auctions, totals.old_revenue, totals.new_revenue) == (3, 30, 85)
  expect totals.tally(:rule(:floors)) == Tally { changes: 3, gained: 60, lost: 5 }
  expect totals.tally(:rule(:ties)) == Tally {}
}
