// The exchange's old Go module, which is in exchange/. old_module.go converts the types for it.
import ./auction { Auction, Sale }

// What screening says of a bid. It doesn't depend on the bid's amount, or on the other bids.
pub type Verdict =
  | admitted
  | unknown_advertiser
  | blocked_category
  | low_quality
  | unknown_deal
  | not_invited

pub port OldModule {
  // Returns a verdict for each bid, in the order of the bids.
  screen(auction: Auction) readonly -> List<Verdict>
    guarded claim result.size == auction.bids.size

  // Screens, ranks and prices in the old way. Returns each position's sale, or none if it's empty.
  run(auction: Auction) readonly -> List<Sale?>
    guarded claim result.size == auction.positions.size
}
