// Makes up auctions in which every rule comes into play. A seed always gives the same ones.
import random { Rng }
import ./auction { Auction, Bid, Deal, Position, neutral_quality }

const advertisers: List<Text> = ["acme", "bolt", "crest", "dune", "echo", "fern", "gale", "hive"]
const categories: List<Text> = ["cars", "food", "games", "music", "shoes", "travel"]
const deal_ids: List<Text> = ["gold", "silver"]

pub fn auction(seed: Int, number: Int) -> Auction {
  var rng = random.stream(seed, number)

  // Floors mostly fall down the page.
  count = rng.between(1, 4)
  positions = List.filled_by(count, at => Position { floor: 10 * (rng.between(0, 8) + count - at) })

  listed = rng.sample(advertisers, rng.between(3, advertisers.size))
  deals = deal_ids.first_items(rng.below(3)).map(id => deal(edit rng, id, listed))
  var bids = List.filled_by(rng.below(15), at => bid(edit rng, at + 1, listed, deals))
  rng.shuffle(edit bids)
  Auction {
    id: "auction-{number}",
    positions,
    advertisers: listed,
    deals,
    blocked_categories: rng.sample(categories, rng.below(2)),
    min_quality: 300,
    bids,
  }
}

fn deal(edit rng: Rng, id: Str, listed: [Text]) -> Deal {
  Deal {
    id,
    priority: rng.below(3),
    floor: 10 * rng.between(2, 20),
    advertisers: rng.sample(listed, 2),
  }
}

fn bid(edit rng: Rng, id: Int, listed: [Text], deals: [Deal]) -> Bid {
  // Round amounts at the neutral quality are what make ties.
  is_round = rng.chance(0.4)
  var offer = Bid {
    id,
    advertiser: pick(edit rng, listed),
    amount: if is_round { 50 * rng.between(1, 8) } else { rng.between(10, 400) },
    quality: if is_round { neutral_quality } else { rng.between(250, 1800) },
    category: pick(edit rng, categories),
  }

  if rng.chance(0.2) and rng.choice(deals) is some(chosen) {
    offer.deal = chosen.id
    offer.advertiser = pick(edit rng, chosen.advertisers)
  }

  // Now and then a bidder makes a mistake, which screening may catch.
  if rng.chance(0.03) { offer.advertiser = pick(edit rng, advertisers) }
  if rng.chance(0.02) { offer.deal = pick(edit rng, deal_ids) }
  offer
}

fn pick(edit rng: Rng, names: [Text]) -> Text { names[rng.below(names.size)] }
