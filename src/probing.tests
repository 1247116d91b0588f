import ./samples { Floors, Offers, bid, auction_of, small_auction }

test judge {
  :loses, :holds, :holds        => :exact
  :out_of_range, :holds, :holds => :exact
  :loses, :holds, :out_of_range => :exact
  :holds, :holds, :holds        => :too_high
  :loses, :loses, :holds        => :too_low
  :loses, :loses, :loses        => :too_low
  :holds, :loses, :holds        => :erratic
  :holds, :loses, :loses        => :erratic
  :loses, :holds, :loses        => :erratic
  :holds, :holds, :loses        => :erratic
}

fn old_findings(floors: [Money], bids: [Bid]) -> List<Finding> {
  probe(:old_module, auction_of(floors, bids)).probes.map(result => result.finding())
}

test "probes show which way the old module's prices are off" {
  expect old_findings([10], [bid(1, "ann", 90), bid(2, "ann", 80)]) == [:too_high]
  expect old_findings([10], [bid(1, "ann", 90, deal: "gold")]) == [:too_low]
}

test "a probe keeps the order of arrival" {
  expect old_findings([10], [bid(1, "ann", 90), bid(2, "bo", 50)]) == [:too_high]
  expect old_findings([10], [bid(2, "bo", 50), bid(1, "ann", 90)]) == [:exact]
}

test "one unit more holds even if it wins a better position" {
  expect probe(:new_rules, auction_of([11, 10], [bid(1, "ann", 10)])).probes
    == [Probe { position: 1, price: 10, below: :loses, at: :holds, above: :holds }]
}

test "a better position holds under the old module too" {
  expect probe(:old_module, auction_of([11, 10], [bid(1, "ann", 10)])).probes
    == [Probe { position: 1, price: 10, below: :loses, at: :holds, above: :holds }]
}

test "a refused bid takes no part in a probe" {
  refused = each(
    bid(2, "bo", 9000, quality: 99),
    bid(2, "bo", 9000, category: "betting"),
    bid(2, "cy", 9000, deal: "gold"),
  )
  expect probe(each(Engine.all), auction_of([10], [bid(1, "ann", 90), refused])).probes
    == [Probe { position: 0, price: 10, below: :loses, at: :holds, above: :holds }]
}

test "a probe bids exactly one unit either side" {
  // The old module charges the position's floor of 10, but the bid holds only from its deal's.
  var auction = auction_of([10], [bid(1, "ann", 90, deal: "gold")])
  (floor, below, at, above) = each(
    (9, Outcome.holds, Outcome.holds, Outcome.holds),
    (10, Outcome.loses, Outcome.holds, Outcome.holds),
    (11, Outcome.loses, Outcome.loses, Outcome.holds),
    (12, Outcome.loses, Outcome.loses, Outcome.loses),
  )
  auction.deals[0].floor = floor
  expect probe(:old_module, auction).probes == [Probe { position: 0, price: 10, below, at, above }]
}

test "an amount that nobody can bid isn't tried" {
  expect probe(:new_rules, auction_of([0], [bid(1, "ann", 5)])).probes
    == [Probe { position: 0, price: 0, below: :out_of_range, at: :holds, above: :holds }]
  expect probe(:new_rules, auction_of([max_money], [bid(1, "ann", max_money)])).probes
    == [Probe { position: 0, price: max_money, below: :loses, at: :holds, above: :out_of_range }]
}

test "every new price is exact" (floors: Floors, offers: Offers) {
  expect probe(:new_rules, small_auction(floors, offers)).probes
    .all(result => result.finding() == :exact)
}
