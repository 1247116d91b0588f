// Package exchange is the exchange's old auction code. The command still relies on its screening,
// and runs the rest only to compare with.
package exchange

// Auction is the sale of one page's positions. Money is in whole units.
type Auction struct {
	Floors            []int64 // one for each position, best position first
	Advertisers       []string
	Deals             map[string]Deal // by id
	BlockedCategories []string
	MinQuality        int64
	Bids              []Bid // in order of arrival
}

// Deal is a private agreement with the advertisers that it invites.
type Deal struct {
	Priority    int64
	Floor       int64
	Advertisers []string
}

// Bid is an offer for any one position.
type Bid struct {
	ID         int64
	Advertiser string
	Amount     int64
	Quality    int64   // in thousandths
	Deal       *string // nil in the open market
	Category   *string
}
