import ./admission
import ./auction { Auction, max_money }
import ./made_up
import ./old_module { OldModule }
import ./samples { Floors, Offers, bid, auction_of, small_auction, sold }

// With no new rules a replay has to match the Go module, and with all of them the new code.
fn expect_both_ends_match(auction: Auction) {
  entries = admission.screen(auction).entries
  expect run(auction.positions, entries, []) == OldModule.run(auction)
  expect run(auction.positions, entries, Rule.all) == clearing.sales(auction.positions, entries)
}

test "both ends match on small auctions" (floors: Floors, offers: Offers) {
  expect_both_ends_match(small_auction(floors, offers))
}

test "both ends match on made-up auctions" {
  for number in 1..=500 { expect_both_ends_match(made_up.auction(1, number)) }
}

test "both ends match on the smallest and largest numbers" {
  first = bid(2, "bo", each(0, 1, max_money), each(1, 1_000_000), deal: each(none, "silver"))
  second = bid(1, "ann", each(0, max_money - 1, max_money), each(1, 1_000_000))
  auction = auction_of([each(0, max_money), 0], [first, second])
  expect_both_ends_match(Auction { ..auction, min_quality: 1 })
}

// A slow model of the steps between, written from the table of causes in README.md. It sorts
// nothing, and finds a price by counting up from the floor.

fn model_score(entry: Entry, new_rules: [Rule]) -> Int {
  exact = entry.amount * entry.quality
  if new_rules.has(:rounding) { return exact }
  fraction = exact % 1000
  if fraction < 500 { exact - fraction } else { exact - fraction + 1000 }
}

fn model_best(entries: [Entry], new_rules: [Rule]) -> Entry? {
  priority = try entries.map(entry => entry.priority).max()
  highest = entries.filter(entry => entry.priority == priority)
  top = try highest.map(entry => model_score(entry, new_rules)).max()
  tied = highest.filter(entry => model_score(entry, new_rules) == top)
  if new_rules.has(:ties) { tied.min_by(entry => (entry.advertiser, entry.bid)) } else { tied[0] }
}

fn model_price(position: Position, winner: Entry, contenders: [Entry], new_rules: [Rule]) -> Money {
  var floor = position.floor, rivals = contenders.filter(entry => entry != winner)
  if new_rules.has(:floors) and winner.deal_floor is some(own) { floor = own }
  if new_rules.has(:deal_priority) { rivals.retain(entry => entry.priority == winner.priority) }
  if new_rules.has(:own_bids) {
    rivals.retain(entry => entry.advertiser != winner.advertiser)
  }

  rival = model_best(rivals, new_rules) else return min(floor, winner.amount)
  may_match =
    new_rules.has(:ties) and (winner.advertiser, winner.bid) < (rival.advertiser, rival.bid)
  for amount in floor..winner.amount {
    lead = amount * winner.quality - model_score(rival, new_rules)
    if lead > 0 or (lead == 0 and may_match) { return amount }
  }

  winner.amount
}

fn model_run(positions: [Position], entries: [Entry], new_rules: [Rule]) -> List<Sale?> {
  var placed = Set<Size>(), sales = List<Sale?>()
  for position in positions {
    contenders = entries.filter(entry => {
      not placed.has(entry.advertiser) and entry.amount >= (entry.deal_floor else position.floor)
    })

    if model_best(contenders, new_rules) is some(winner) {
      placed.add(winner.advertiser)
      sales.push(sold(winner.bid, model_price(position, winner, contenders, new_rules)))
    } else {
      sales.push(none)
    }
  }

  sales
}

fn expect_every_step_matches(auction: Auction) {
  entries = admission.screen(auction).entries
  order = [Rule.floors, Rule.deal_priority, Rule.own_bids, Rule.rounding, Rule.ties]
  for count in 0..=order.size {
    expect run(auction.positions, entries, Rule.all[..count])
      == model_run(auction.positions, entries, order[..count])
  }
}

test "every step matches the slow model on small auctions" (floors: Floors, offers: Offers) {
  expect_every_step_matches(small_auction(floors, offers))
}

test "every step matches the slow model on made-up auctions" {
  for number in 1..=500 { expect_every_step_matches(made_up.auction(2, number)) }
}
