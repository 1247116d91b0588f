import ./admission
import ./auction { Auction, max_money }
import ./made_up
import ./old_module { OldModule }
import ./samples { Floors, Offers, bid, page, small_page }

// With no new rules a replay has to match the Go module, and with all of them the new code.
fn expect_both_ends_match(auction: Auction) {
  entries = admission.screen(auction).entries
  expect run(auction.positions, entries, []) == OldModule.run(auction)
  expect run(auction.positions, entries, Rule.all) == clearing.sales(auction.positions, entries)
}

test "both ends match on small auctions" (floors: Floors, offers: Offers) {
  expect_both_ends_match(small_page(floors, offers))
}

test "both ends match on made-up auctions" {
  for number in 1..=500 { expect_both_ends_match(made_up.auction(1, number)) }
}

test "both ends match on the smallest and largest numbers" {
  first = bid(2, "bo", each(0, 1, max_money), each(1, 1_000_000), deal: each(none, "silver"))
  second = bid(1, "ann", each(0, max_money - 1, max_money), each(1, 1_000_000))
  auction = page([each(0, max_money), 0], [first, second])
  expect_both_ends_match(Auction { ..auction, min_quality: 1 })
}
