// The exchange's old Go module, which is in exchange/. old_module.go converts the types for it.
import ./auction { Auction, Sale }

// What screening says of a bid. It doesn't depend on the bid's amount, or on the other bids.
pub type Verdict =
  | admitted
  | unknown_advertiser
  | blocked_category
  | low_quality
  | unknown_deal
  | not_invited

pub port OldModule {
  // Returns a verdict for each bid, in the order of the bids.
  screen(auction: Auction) readonly -> List<Verdict>
    guarded claim result.size == auction.bids.size

  // Screens, ranks and prices in the old way. Returns each position's sale, or none if it's empty.
  run(auction: Auction) readonly -> List<Sale?>
    guarded claim result.size == auction.positions.size
}

// Whether every screening so far admitted just the bids whose ids are in `admitted`. Nothing can be
// proved of Go code, so a claim about several runs of one auction has this as its condition. It's
// true of them if a verdict doesn't depend on the amount or the other bids, which is tested.
pub spec fn has_admitted_just(admitted: [Int]) -> Bool {
  every OldModule.screen(auction) returned verdicts { admits_just(admitted, auction, verdicts) }
}

pub spec fn admits_just(admitted: [Int], auction: Auction, verdicts: [Verdict]) -> Bool {
  every at, bid in auction.bids { (verdicts.get(at) == :admitted) == admitted.has(bid.id) }
}
