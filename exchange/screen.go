package exchange

// Verdict says whether a bid may take part, or else the first reason why not.
type Verdict string

const (
	Admitted          Verdict = "admitted"
	UnknownAdvertiser Verdict = "unknown_advertiser"
	BlockedCategory   Verdict = "blocked_category"
	LowQuality        Verdict = "low_quality"
	UnknownDeal       Verdict = "unknown_deal"
	NotInvited        Verdict = "not_invited"
)

// Screen returns a verdict for each bid, in the order of the bids.
func Screen(auction Auction) []Verdict {
	known := setOf(auction.Advertisers)
	blocked := setOf(auction.BlockedCategories)
	invited := make(map[string]map[string]bool, len(auction.Deals))
	for id, deal := range auction.Deals {
		invited[id] = setOf(deal.Advertisers)
	}

	verdicts := make([]Verdict, len(auction.Bids))
	for i, bid := range auction.Bids {
		switch {
		case !known[bid.Advertiser]:
			verdicts[i] = UnknownAdvertiser
		case bid.Category != nil && blocked[*bid.Category]:
			verdicts[i] = BlockedCategory
		case bid.Quality < auction.MinQuality:
			verdicts[i] = LowQuality
		case bid.Deal != nil && invited[*bid.Deal] == nil:
			verdicts[i] = UnknownDeal
		case bid.Deal != nil && !invited[*bid.Deal][bid.Advertiser]:
			verdicts[i] = NotInvited
		default:
			verdicts[i] = Admitted
		}
	}
	return verdicts
}

func setOf(names []string) map[string]bool {
	set := make(map[string]bool, len(names))
	for _, name := range names {
		set[name] = true
	}
	return set
}
