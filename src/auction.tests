import json

const ann_bid = `{"id":1,"advertiser":"ann","amount":50}`
const gold_deal = `{"id":"gold","priority":1,"floor":20,"advertisers":["ann"]}`

fn line_with(bids: Str = ann_bid, advertisers: Str = `"ann"`, deals: Str = gold_deal) -> Text {
  `{"id":"home","positions":[{"floor":10}],`
    + "\"advertisers\":[{advertisers}],\"deals\":[{deals}],\"bids\":[{bids}]}"
}

test "an auction is read, with defaults for what it leaves out" {
  expect parse(line_with()) == Auction {
    id: "home",
    positions: [Position { floor: 10 }],
    advertisers: ["ann"],
    deals: [Deal { id: "gold", priority: 1, floor: 20, advertisers: ["ann"] }],
    blocked_categories: [],
    min_quality: 1,
    bids: [Bid { id: 1, advertiser: "ann", amount: 50, quality: 1000, deal: none, category: none }],
  }
}

test "a repeated advertiser, deal or bid id is refused" {
  expect parse(line_with(advertisers: `"ann","bo","ann"`)) fails Repeat.advertiser("ann")
  expect parse(line_with(deals: "{gold_deal},{gold_deal}")) fails Repeat.deal("gold")
  expect parse(line_with(bids: "{ann_bid},{ann_bid}")) fails Repeat.bid(1)
}

test "a number out of range, or a misspelled field, is refused" {
  fields = each(
    `"amount":-1`,
    `"amount":1000000000001`,
    `"amount":1.5`,
    `"amount":5,"quality":0`,
    `"amount":5,"quality":1000001`,
    `"amount":5,"qualty":900`,
  )
  expect parse(line_with(bids: `{"id":1,"advertiser":"ann",` + fields + "}")) fails json.Error {
    ..,
  }
}

test "a repeat's message names it" {
  expect "{Repeat.deal("gold")}" == "deal gold is listed twice"
  expect "{Repeat.bid(7)}" == "two bids have the id 7"
}
