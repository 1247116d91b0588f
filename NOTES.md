# Notes

## Rules that must always hold
With budgets, rules 1 to 6 hold within each auction, of the bids as cut.

1. No winner pays more than its bid, or less than the floor that applies to it.
2. A winner pays the least that would hold its position, with its advertiser's other bids withdrawn: a bid of that price holds it, and one unit less doesn't. `--round-to N` then rounds that up as far as rule 1 allows, which changes no winner in that auction, lowers no price, and raises none by N or more.
3. An advertiser's own losing bids never raise its price.
4. Ties follow the declared order, and between two bids of one advertiser the lower id comes first. The order of the bids in the input changes no winner and no price.
5. A position goes to the best bid that may have it, by deal priority and then by exact score, and stays empty only if there's none. No advertiser wins two positions in one auction.
6. A bid that the old module screens out neither wins nor sets a price.
7. Screening judges each bid alone: its verdict doesn't depend on the bid's amount, or on the other bids. Rules 2, 3, 4, 6 and 9 rely on this.
8. No advertiser ever spends more than its budget, under the old prices or the new.
9. The books add up exactly: the changes by cause to the new revenue less the old, and advertisers' spending to the revenue. With the same options, `compare`'s new spending is what `clear` charges.
10. No value on the command line is silently overridden by another.

## Other rules

### Winners and prices
- Screening refuses a bid for the first of these that applies: its advertiser isn't listed, its category is blocked, its quality is under `min_quality`, its deal isn't listed, or its advertiser isn't invited to that deal.
- A deal's bid has the deal's floor alone, even if that's 0, and any other bid has the position's. So a deal's bid can pay nothing for a position with a high floor, and under its deal's floor it can't win even an empty one.
- A floor applies to a bid's amount, and not to its score. A bid that's under one position's floor doesn't set that price, and can still win a later position.
- A bid outside a deal has priority 0, so a deal of priority 0 competes with the open market on score.
- An advertiser's best-ranked bid wins, and is priced alone, even if another of its bids would have held the position for less.
- An advertiser with 0 left can't win even at a floor of 0. Its bids are refused as `no_budget` only if screening has no reason of its own. One with something left, but too little for any floor, simply loses.

### Input
- Names and categories match exactly, in auctions and in budgets. A budget for `Ann` doesn't limit `ann`, and blocking `betting` doesn't block `Betting`.
- Auctions may share an id, and each is billed. Only budgets carry over from one auction to the next.
- An auction has no limit on its size. A repeat in a deal's invitations or in `blocked_categories` has no effect.
- The budgets file is read whole before any auction, and an empty one is valid. Blank lines are skipped in both files.
- A line is bad if it isn't valid, has an unknown or repeated field, or repeats a name in the auction's `advertisers`, a deal's id, a bid's id or the advertiser of an earlier budget.
- A bad line stops the run, and so does a wrongly admitted bid or a sale that no budget covers. What was printed stays, and no totals follow. The message names that line and no other, and for a budget it names the file too.
- When bad or unreadable input stops a run with budgets after at least one auction was done, the message ends with a space and `(budgets start afresh on each run, so discard this output and rerun the whole input)`. That's so even with `--totals` or with no budget in the file, and no other message has the advice.

### Output
- A new winner at the same price counts as a change of 0. Changes that cancel out are all listed.
- The table of causes has a row for `budgets` whenever `--budgets` is given, and one for `billing` whenever `--round-to` is, even as 1. They come in that order, just before `unexplained`.
- A probe doesn't try an amount below 0 or above the largest, and shows it as `out_of_range`.
- A table of advertisers has everyone who has a budget or won a position, even at a price of 0. It's sorted by the code points of the names as they were given, and a width counts code points, however wide a terminal draws them.
- A count of auctions has commas, as in `20,000 auctions`. Money has none.
- Control characters in names are printed as U+FFFD.
