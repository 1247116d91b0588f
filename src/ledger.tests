import ./accounts { Unpayable }
import ./samples { account_with, auction_of, bid, sold }

const rivals = auction_of([10], [bid(1, "ann", 90), bid(2, "bo", 50)])

test "with budgets, each way of cutting gives the same bids" {
  ledger = Ledger.budgeted(account_with([("ann", 40), ("bo", 0)]))
  screened = admission.screen(rivals)
  entries = ledger.run_cut(rivals, cut => admission.screen(cut).entries)
  expect entries.map(entry => (entry.bid, entry.amount)) == [(1, 40)]
  expect ledger.cut_entries(rivals, screened.entries) == entries
  expect ledger.cut_screened(rivals, screened)
    == Screened { entries, refusals: [admission.Refusal { bid: 2, reason: :no_budget }] }
}

test "without budgets, nothing is cut" {
  ledger = each(Ledger.unkept, Ledger.unkept.with_statement())
  screened = admission.screen(rivals)
  expect ledger.run_cut(rivals, cut => cut == rivals)
  expect ledger.cut_entries(rivals, screened.entries) == screened.entries
  expect ledger.cut_screened(rivals, screened) == screened
}

test "a sale is checked and charged only if an account is kept" {
  var ledger = Ledger.unkept
  ledger.charge(rivals, [sold(9, 50)])
  expect ledger.account() is none

  ledger = ledger.with_statement()
  ledger.charge(rivals, [sold(1, 50)])
  expect ledger.account()?.revenue == 50
  expect ledger.charge(rivals, [sold(9, 50)]) fails Unpayable { .. }
}
