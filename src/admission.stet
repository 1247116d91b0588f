// Has the old module screen an auction's bids, and looks up what ranking needs for those it admits.
import ./auction { Auction, Bid, Deal, Money, Priority, Quality, has_no_repeats }
import ./old_module { OldModule, Verdict }

// A bid that passed screening.
pub data Entry {
  bid: Int,
  advertiser: Size,  // The advertiser's place in the declared order, where 0 wins every tie.
  amount: Money,
  quality: Quality,
  priority: Priority = 0,
  deal_floor: Money? = none,
}

pub type Reason = screening(Verdict) | no_budget
pub data Refusal { bid: Int, reason: Reason }

// Both lists are in the order of the auction's bids.
pub data Screened { entries: List<Entry>, refusals: List<Refusal> }

// The old module admitted a bid whose advertiser or deal the auction doesn't list.
pub data WronglyAdmitted { bid: Int }

pub WronglyAdmitted is Shown {
  fn text(self) -> LogLine {
    "screening admitted bid {@bid}, whose advertiser or deal isn't listed"
  }
}

pub fn screen(auction: Auction) -> Screened {
  // The old module judges this very auction, and the result is just what its verdicts give.
  claim before OldModule.screen(asked) { asked == auction }
  claim if succeeds {
    any OldModule.screen returned verdicts {
      verdicts.size == auction.bids.size and apply_verdicts(auction, verdicts) returns (result)
    }
  }

  claim if succeeds and has_no_repeats(auction) { result.entries.all_distinct(entry => entry.bid) }
  claim every admitted: List<Int> {
    if succeeds and old_module.has_admitted_just(admitted) {
      are_entries(result.entries, auction, admitted)
    }
  }

  apply_verdicts(auction, OldModule.screen(auction))
}

// Whether the entries stand for the auction's bids whose ids are in `admitted`, and for no others.
pub spec fn are_entries(entries: [Entry], auction: Auction, admitted: [Int]) -> Bool {
  has_no_others = every entry in entries {
    any bid in auction.bids { admitted.has(bid.id) and stands_for(entry, bid, auction) }
  }

  has_no_others and every bid in auction.bids {
    if admitted.has(bid.id) {
      any entry in entries { stands_for(entry, bid, auction) }
    }
  }
}

// Whether the entry has the bid's own numbers, its advertiser's place and its deal's terms.
pub spec fn stands_for(entry: Entry, bid: Bid, auction: Auction) -> Bool {
  has_terms = if bid.deal is some(id) {
    any deal in auction.deals {
      deal.id == id and entry.priority == deal.priority and entry.deal_floor == deal.floor
    }
  } else {
    entry.priority == 0 and entry.deal_floor is none
  }

  has_terms
    and (entry.bid, entry.amount, entry.quality) == (bid.id, bid.amount, bid.quality)
    and auction.advertisers.get(entry.advertiser) == bid.advertiser
}

spec fn is_listed(bid: Bid, auction: Auction) -> Bool {
  auction.advertisers.has(bid.advertiser)
    and (bid.deal is none or any deal in auction.deals { bid.deal == deal.id })
}

fn apply_verdicts(auction: Auction, verdicts: [Verdict]) -> Screened {
  require verdicts.size == auction.bids.size

  // The entries are the admitted bids, and no others.
  claim if succeeds {
    every entry in result.entries {
      any at, bid in auction.bids {
        verdicts[at] == :admitted and stands_for(entry, bid, auction)
      }
    }
  }

  claim if succeeds {
    every at, bid in auction.bids {
      if verdicts[at] == :admitted {
        any entry in result.entries { stands_for(entry, bid, auction) }
      }
    }
  }

  // Both lists keep the order of arrival, which the old rules' ties depend on, and lose no bid.
  spec everyone = range_list(0, verdicts.size)
  claim if succeeds {
    result.entries.map(entry => entry.bid)
      == everyone.filter(at => verdicts[at] == :admitted).map(at => auction.bids[at].id)
  }

  claim if succeeds {
    result.refusals == everyone
      .filter(at => verdicts[at] != :admitted)
      .map(at => Refusal { bid: auction.bids[at].id, reason: :screening(verdicts[at]) })
  }

  claim if succeeds and has_no_repeats(auction) { result.entries.all_distinct(entry => entry.bid) }

  // It fails only if the old module admitted a bid that can't be ranked.
  claim if fails {
    any at, bid in auction.bids { verdicts[at] == :admitted and not is_listed(bid, auction) }
  }

  deals = Map.of(auction.deals, deal => (deal.id, deal))
  prove every deal in auction.deals { deals.has(deal.id) }
  var places = Map<Text, Size>()
  for place, name in auction.advertisers {
    invariant every known, index in places { auction.advertisers.get(index) == known }
    invariant every earlier in auction.advertisers[..place] { places.has(earlier) }

    places[name] = place
  }

  var entries = List<Entry>(), refusals = List<Refusal>()
  for at, bid in auction.bids {
    if verdicts[at] == :admitted {
      entry = entry_for(bid, places, deals) else fail WronglyAdmitted { bid: bid.id }
      prove stands_for(entry, bid, auction)
      entries.push(entry)
    } else {
      refusals.push(Refusal { bid: bid.id, reason: :screening(verdicts[at]) })
    }
  }

  Screened { entries, refusals }
}

fn entry_for(bid: Bid, places: Map<Text, Size>, deals: Map<Text, Deal>) -> Entry? {
  advertiser = try places.get(bid.advertiser)
  open = Entry { bid: bid.id, advertiser, amount: bid.amount, quality: bid.quality }
  deal_id = bid.deal else return open
  deal = try deals.get(deal_id)
  Entry { ..open, priority: deal.priority, deal_floor: deal.floor }
}
