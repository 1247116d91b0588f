package exchange

import "sort"

const neutralQuality = 1000

// Sale is a position's winning bid and its price.
type Sale struct {
	BidID int64
	Price int64
}

type candidate struct {
	bid      Bid
	priority int64
	score    int64 // the amount weighted by quality, rounded to a whole unit
}

// Run screens the bids and fills the positions. An empty position's sale is nil.
func Run(auction Auction) []*Sale {
	ranked := rank(auction)
	placed := map[string]bool{}
	sales := make([]*Sale, len(auction.Floors))
	for position, floor := range auction.Floors {
		var best []candidate // the winner and the runner-up
		for _, c := range ranked {
			if !placed[c.bid.Advertiser] && c.bid.Amount >= entryFloor(auction, c.bid, floor) {
				if best = append(best, c); len(best) == 2 {
					break
				}
			}
		}
		if len(best) == 0 {
			continue
		}

		winner := best[0].bid
		price := floor
		if len(best) == 2 {
			price = max(floor, best[1].score*neutralQuality/winner.Quality+1)
		}
		sales[position] = &Sale{BidID: winner.ID, Price: min(price, winner.Amount)}
		placed[winner.Advertiser] = true
	}
	return sales
}

// rank returns the admitted bids by priority, then by score, and then in order of arrival.
func rank(auction Auction) []candidate {
	var ranked []candidate
	for i, verdict := range Screen(auction) {
		if verdict != Admitted {
			continue
		}
		bid := auction.Bids[i]
		c := candidate{bid: bid, score: (bid.Amount*bid.Quality + neutralQuality/2) / neutralQuality}
		if bid.Deal != nil {
			c.priority = auction.Deals[*bid.Deal].Priority
		}
		ranked = append(ranked, c)
	}

	sort.SliceStable(ranked, func(i, j int) bool {
		if ranked[i].priority != ranked[j].priority {
			return ranked[i].priority > ranked[j].priority
		}
		return ranked[i].score > ranked[j].score
	})
	return ranked
}

// entryFloor returns the least that a bid has to offer to compete for a position.
func entryFloor(auction Auction, bid Bid, positionFloor int64) int64 {
	if bid.Deal != nil {
		return auction.Deals[*bid.Deal].Floor
	}
	return positionFloor
}
