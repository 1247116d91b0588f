# Notes

## Open questions about the spec
None.

## Rules that must always hold
With budgets, rules 1 to 6 hold within each auction, of the bids as cut.

1. No winner pays more than its bid, or less than the floor that applies to it.
2. A winner pays the least that would hold its position: a bid of that price holds it, and one unit less doesn't. With `--round-to`, that least is then rounded up, as far as rule 1 allows.
3. An advertiser's own losing bids never raise its price.
4. Ties follow the declared order, and the order of the bids in the input changes no winner and no price.
5. A position goes to the best bid that may have it, by deal priority and then by exact score, and stays empty only if there's none.
6. A bid that the old module screens out neither wins nor sets a price.
7. The changes by cause add up to exactly the new revenue less the old.
8. Screening judges each bid alone: its verdict doesn't depend on the bid's amount, or on the other bids. Rules 2, 3, 4, 6 and 10 rely on this.
9. No advertiser ever spends more than its budget, under the old prices or the new.
10. Advertisers' spending adds up to the revenue, and with the same options `compare`'s new spending is what `clear` charges.
11. Within an auction, rounding up to a multiple of N changes no winner, lowers no price, and raises none by N or more.
12. No value on the command line is silently overridden by another.

## Other rules
- An advertiser wins at most one position on a page. Its other bids then all lose.
- A deal's bid has the deal's floor alone, even where the position's floor is higher, so under that floor it can't win even an empty position. Any other bid has the position's floor.
- The declared order is that of the auction's `advertisers` list. Between two bids of one advertiser, the lower id comes first.
- "The least that would hold the position" is judged with the advertiser's other bids withdrawn. Probes withdraw them too.
- An advertiser's best-ranked bid wins, and is priced alone, even if another of its bids would have held the position for less.
- The rules are switched from old to new in a fixed order, and each gets the change at its own step, though another order could split the same total differently.
- An auction has no limit on its size.
- Screening refuses a bid for the first of these that applies: its advertiser isn't listed, its category is blocked, its quality is under `min_quality`, its deal isn't listed, or its advertiser isn't invited to that deal. Names match exactly.
- A bid outside a deal has priority 0, so a deal of priority 0 competes with the open market on score.
- A floor applies to a bid's amount, and not to its score. A bid that's under one position's floor doesn't set that price, and can still win a later position.
- A price can be 0 if the floor is. A probe doesn't try an amount below 0 or above the largest, and shows it as `out_of_range`.
- A line that isn't valid, has an unknown or repeated field, or repeats a name in the auction's `advertisers`, a deal's id or a bid's id stops the run, with a message that names that line and no other. What was printed stays, and no totals follow. Blank lines are skipped. A repeat in a deal's invitations or in `blocked_categories` has no effect.
- Only budgets carry over from one auction to the next. Two auctions may have the same id.
- A new winner at the same price counts as a change of 0. Changes that cancel out are all listed.
- Control characters in names are printed as U+FFFD. A closed output pipe ends the command quietly, with 141.

### Budgets
- A budget is for the whole run. Auctions run in input order, and each price comes off its winner's budget. Names match exactly, and an advertiser with no budget has no limit.
- A bid above what its advertiser has left at the auction's start is cut to that amount, which is then the bid for every rule.
- An advertiser with 0 left takes no part, even at a floor of 0. Its bids are refused as `no_budget`, unless screening has a reason of its own. One with something left, but too little for any floor, simply loses.
- The budgets file is read whole before any auction. If it's unreadable, or has an invalid line, an unknown or repeated field or a repeated advertiser, the run exits with 2 and prints nothing. The message names the file and the line, which for a repeated advertiser is the later one.
- When bad or unreadable input stops a run with budgets after at least one auction was done, the message ends with a space and `(budgets start afresh on each run, so discard this output and rerun the whole input)`. That's so even with `--totals` or an empty budgets file. A blank line isn't an auction, and no other message has the advice.
- In `compare` and `probe`, the old module and the new rules each keep their own account, charged at their own prices. `compare` switches the five rules on the bids as the old account cuts them, and then switches to the new account, under the cause `budgets`.
- The amounts that a probe tries aren't cut, and spend nothing.
- A table of advertisers has everyone who has a budget or won a position, even at a price of 0. It's sorted by the code points of the names as they were given, and a width counts code points, however wide a terminal draws them.
- A statement's count of auctions has commas, as in `compare`'s last line: `20,000 auctions`. Money has none.
- If the old module ever sold to a bid that isn't in the auction, or for more than its advertiser has left, a run with budgets would stop at that line with exit code 1, and print no table.

### Round amounts
- `clear` and `compare` take `--round-to N`, with a whole number from 1 to 10^12. Any other value exits with 2 before any output. `probe` refuses the option, and checks unrounded prices.
- Each new price is rounded up to a multiple of N, or to the winning bid as cut if that's less. A multiple stays, and so does 0. Bids, floors and the old module's prices aren't rounded.
- The rounded price is what `clear` shows, what the statement counts and what comes off the budget. A price that stopped at the bid has no mark of its own.
- In `compare`, rounding up is the last step, after `budgets`, and has the cause `billing`. That row comes just before `unexplained` whenever the option is given, even as 1. The new account is charged the rounded prices, so what they do to later auctions falls under `budgets`.
