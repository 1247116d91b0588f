import json

const ann_bid = `{"id":1,"advertiser":"ann","amount":50}`
const gold_deal = `{"id":"gold","priority":1,"floor":20,"advertisers":["ann"]}`

fn line_with(bids: Str = ann_bid, advertisers: Str = `"ann"`, deals: Str = gold_deal) -> Text {
  `{"id":"home","positions":[{"floor":10}],`
    + "\"advertisers\":[{advertisers}],\"deals\":[{deals}],\"bids\":[{bids}]}"
}

test "an auction is read, with defaults for what it leaves out" {
  expect parse(line_with()) == Auction {
    id: "home",
    positions: [Position { floor: 10 }],
    advertisers: ["ann"],
    deals: [Deal { id: "gold", priority: 1, floor: 20, advertisers: ["ann"] }],
    blocked_categories: [],
    min_quality: 1,
    bids: [Bid { id: 1, advertiser: "ann", amount: 50, quality: 1000, deal: none, category: none }],
  }
}

test "a repeated advertiser, deal or bid id is refused" {
  expect parse(line_with(advertisers: `"ann","bo","ann"`)) fails Repeat.advertiser("ann")
  expect parse(line_with(deals: "{gold_deal},{gold_deal}")) fails Repeat.deal("gold")
  expect parse(line_with(bids: "{ann_bid},{ann_bid}")) fails Repeat.bid(1)
}

test "a number out of range, or a misspelled field, is refused" {
  fields = each(
    `"amount":-1`,
    `"amount":1000000000001`,
    `"amount":1.5`,
    `"amount":5,"quality":0`,
    `"amount":5,"quality":1000001`,
    `"amount":5,"qualty":900`,
  )
  expect parse(line_with(bids: `{"id":1,"advertiser":"ann",` + fields + "}")) fails json.Error {
    ..,
  }
}

test "the ends of each range are accepted" {
  (amount, quality) = each((0, 1), (1_000_000_000_000, 1_000_000))
  id = each(Int.min_value(), Int.max_value())
  offer = "\{\"id\":{id},\"advertiser\":\"ann\",\"amount\":{amount},\"quality\":{quality}}"
  expect parse(line_with(bids: offer)).bids == [Bid { id, advertiser: "ann", amount, quality }]
}

test "a bad number or an unknown or repeated field is refused outside the bids too" {
  (good, bad) = each(
    (`"priority":1`, `"priority":-1`),
    (`"floor":20`, `"floor":-1`),
    (`"floor":20`, `"floor":1000000000001`),
    (`"floor":10`, `"floor":1000000000001`),
    (`"floor":10`, `"floor":10,"floor":5`),
    (`"floor":10`, `"floor":10,"name":"top"`),
    (`"priority":1`, `"priority":1,"flor":5`),
    (`"id":"home"`, `"id":"home","min_quality":0`),
    (`"id":"home"`, `"id":"home","blocked":["cars"]`),
  )
  expect parse(line_with().replace(good, bad)) fails json.Error { .. }
}

test "a repeat's message names it" {
  expect "{Repeat.deal("gold")}" == "deal gold is listed twice"
  expect "{Repeat.bid(7)}" == "two bids have the id 7"
}
