// The Go side of old_module.stet. stet adds its types and a main function to this package.
package main

import "clearing/exchange"

func Screen(auction Auction) []Verdict {
	var verdicts []Verdict
	for _, verdict := range exchange.Screen(toExchange(auction)) {
		verdicts = append(verdicts, Verdict(verdict))
	}
	return verdicts
}

func Run(auction Auction) []*Sale {
	sales := make([]*Sale, len(auction.Positions))
	for position, sale := range exchange.Run(toExchange(auction)) {
		if sale != nil {
			sales[position] = &Sale{Bid: Int(sale.BidID), Price: Int(sale.Price)}
		}
	}
	return sales
}

func toExchange(auction Auction) exchange.Auction {
	converted := exchange.Auction{
		Advertisers:       auction.Advertisers,
		Deals:             make(map[string]exchange.Deal, len(auction.Deals)),
		BlockedCategories: auction.BlockedCategories,
		MinQuality:        int64(auction.MinQuality),
		Bids:              make([]exchange.Bid, len(auction.Bids)),
	}
	for _, position := range auction.Positions {
		converted.Floors = append(converted.Floors, int64(position.Floor))
	}
	for _, deal := range auction.Deals {
		converted.Deals[deal.ID] = exchange.Deal{
			Priority:    int64(deal.Priority),
			Floor:       int64(deal.Floor),
			Advertisers: deal.Advertisers,
		}
	}
	for i, bid := range auction.Bids {
		converted.Bids[i] = exchange.Bid{
			ID:         int64(bid.ID),
			Advertiser: bid.Advertiser,
			Amount:     int64(bid.Amount),
			Quality:    int64(bid.Quality),
			Deal:       bid.Deal,
			Category:   bid.Category,
		}
	}
	return converted
}
