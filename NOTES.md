# Notes

## Open questions about the spec
SPEC.md is a short brief, so these were decided here. The owner may want another answer.

1. **May an advertiser win two positions on a page?** Taken as no. Its other bids then all lose.
2. **Which floor applies to a deal's bid?** Taken as the deal's floor alone, even where the position's floor is higher. Any other bid has the position's floor. So 4% of the made-up auctions' sales are under their position's floor, and a bid under its deal's floor can't win even an empty position. The alternative is the higher of the two floors.
3. **What is "the declared order"?** Taken as the order of the auction's `advertisers` list. Between two bids of one advertiser, the lower id comes first.
4. **What if a winner that bid less would be overtaken by its own other bid?** That bid mustn't raise the price, so "the least that would hold the position" is judged with the advertiser's other bids withdrawn. Probes withdraw them too.
5. **Which rule gets a change that two rules cause together?** The rules are switched from old to new in a fixed order, and each gets the change at its own step. Another order could split the same total very differently: on the first 20,000 made-up auctions `floors` gets +31,554, and up to +230,251 if it's switched later.
6. **Should an advertiser with several bids pay for whichever would win most cheaply?** Taken as no: its best-ranked bid wins, and is priced alone. Against a rival's 30, a bid of 100 at half weight wins and pays 60, though the same advertiser's 20 at double weight would have held the position for 15.

## Rules that must always hold
1. No winner pays more than its bid, or less than the floor that applies to it.
2. A winner pays the least that would hold its position: a bid of that price holds it, and one unit less doesn't.
3. An advertiser's own losing bids never raise its price.
4. Ties follow the declared order, and the order of the bids in the input changes no winner and no price.
5. A position goes to the best bid that may have it, by deal priority and then by exact score, and stays empty only if there's none.
6. A bid that the old module screens out neither wins nor sets a price.
7. The changes by cause add up to exactly the new revenue less the old.
8. Screening judges each bid alone: its verdict doesn't depend on the bid's amount, or on the other bids. Rules 2, 3, 4 and 6 rely on this.

## Other rules
- Screening refuses a bid for the first of these that applies: its advertiser isn't listed, its category is blocked, its quality is under `min_quality`, its deal isn't listed, or its advertiser isn't invited to that deal. Names match exactly.
- A bid outside a deal has priority 0, so a deal of priority 0 competes with the open market on score.
- A floor applies to a bid's amount, and not to its score. A bid that's under one position's floor doesn't set that price, and can still win a later position.
- A price can be 0 if the floor is. A probe doesn't try an amount below 0 or above the largest, and shows it as `out_of_range`.
- A line that isn't valid, has an unknown or repeated field, or repeats a name in the auction's `advertisers`, a deal's id or a bid's id stops the run, with a message that names that line and no other. What was printed stays, and no totals follow. Blank lines are skipped. A repeat in a deal's invitations or in `blocked_categories` has no effect.
- Each auction stands alone, and two may have the same id.
- A new winner at the same price counts as a change of 0. Changes that cancel out are all listed.
- Control characters in names are printed as U+FFFD. A closed output pipe ends the command quietly, with 141.
