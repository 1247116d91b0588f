// Has the old module screen an auction's bids, and looks up what ranking needs for those it admits.
import ./auction { Auction, Bid, Deal, Money, Priority, Quality }
import ./old_module { OldModule, Verdict }

// A bid that passed screening.
pub data Entry {
  bid: Int,
  advertiser: Size,  // The advertiser's place in the declared order, where 0 wins every tie.
  amount: Money,
  quality: Quality,
  priority: Priority = 0,
  deal_floor: Money? = none,
}

pub data Refusal { bid: Int, verdict: Verdict }

// Both lists are in the order of the auction's bids.
pub data Screened { entries: List<Entry>, refusals: List<Refusal> }

// The old module admitted a bid whose advertiser or deal the auction doesn't list.
pub data WronglyAdmitted { bid: Int }

pub fn screen(auction: Auction) -> Screened { apply_verdicts(auction, OldModule.screen(auction)) }

// Whether the entry has the bid's own numbers, its advertiser's place and its deal's terms.
spec fn stands_for(entry: Entry, bid: Bid, auction: Auction) -> Bool {
  has_terms = if bid.deal is some(id) {
    any deal in auction.deals {
      deal.id == id and entry.priority == deal.priority and entry.deal_floor == deal.floor
    }
  } else {
    entry.priority == 0 and entry.deal_floor is none
  }

  has_terms
    and (entry.bid, entry.amount, entry.quality) == (bid.id, bid.amount, bid.quality)
    and auction.advertisers.get(entry.advertiser) == bid.advertiser
}

fn apply_verdicts(auction: Auction, verdicts: [Verdict]) -> Screened {
  require verdicts.size == auction.bids.size

  // The entries are the admitted bids, and no others.
  claim if succeeds {
    every entry in result.entries {
      any at, bid in auction.bids {
        verdicts[at] == :admitted and stands_for(entry, bid, auction)
      }
    }
  }

  claim if succeeds {
    every at, bid in auction.bids {
      if verdicts[at] == :admitted {
        any entry in result.entries { stands_for(entry, bid, auction) }
      }
    }
  }

  deals = Map.of(auction.deals, deal => (deal.id, deal))
  var places = Map<Text, Size>()
  for place, name in auction.advertisers {
    invariant every known, index in places { auction.advertisers.get(index) == known }

    places[name] = place
  }

  var entries = List<Entry>(), refusals = List<Refusal>()
  for at, bid in auction.bids {
    if verdicts[at] == :admitted {
      entry = entry_for(bid, places, deals) else fail WronglyAdmitted { bid: bid.id }
      prove stands_for(entry, bid, auction)
      entries.push(entry)
    } else {
      refusals.push(Refusal { bid: bid.id, verdict: verdicts[at] })
    }
  }

  Screened { entries, refusals }
}

fn entry_for(bid: Bid, places: Map<Text, Size>, deals: Map<Text, Deal>) -> Entry? {
  advertiser = try places.get(bid.advertiser)
  open = Entry { bid: bid.id, advertiser, amount: bid.amount, quality: bid.quality }
  deal_id = bid.deal else return open
  deal = try deals.get(deal_id)
  Entry { ..open, priority: deal.priority, deal_floor: deal.floor }
}
