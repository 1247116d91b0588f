import ./samples { bid, auction_of }

test "an admitted bid gets its advertiser's place and its deal's terms" {
  bids = [bid(7, "cy", 30, 900), bid(8, "zed", 99), bid(9, "bo", 70, deal: "gold")]
  expect screen(auction_of([10], bids)) == Screened {
    entries: [
      Entry { bid: 7, advertiser: 2, amount: 30, quality: 900, priority: 0, deal_floor: none },
      Entry { bid: 9, advertiser: 1, amount: 70, quality: 1000, priority: 2, deal_floor: 40 },
    ],
    refusals: [Refusal { bid: 8, reason: :screening(:unknown_advertiser) }],
  }
}

test "an admitted bid whose advertiser or deal isn't listed is reported" {
  offer = each(bid(4, "zed", 50), bid(4, "ann", 50, deal: "tin"))
  OldModule.screen.answer_next([:admitted])
  expect screen(auction_of([10], [offer])) fails WronglyAdmitted { bid: 4 }
}
