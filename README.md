# Ad auction clearing prices

An advertising exchange fills several positions on a page from competing bids. This command works out who wins each position and what the winner pays, which is the least that would hold that position. It keeps the bid screening of the exchange's old Go module, which is in exchange/, and replaces that module's ranking and pricing. It also compares the old prices with the new, and says which rule causes each change in revenue.

## Running it
Build it with `stet build`, which needs Go and a C compiler. That writes tmp/main, and a folder, tmp/main.foreign, that has to stay beside it.

`clear` prints each position's winner and price under the new rules, and the bids that were refused.

    $ tmp/main clear examples/auctions.jsonl
    news, position 1: ann pays 23 (bid 1 offered 90, floor 10)
    news, position 2: bo pays 10 (bid 3 offered 45, floor 10)
    news, bid 4: refused, unknown_advertiser
    sport, position 1: bo pays 40 (bid 2 offered 90, floor 40)
    games, position 1: ann pays 25 (bid 2 offered 25, floor 10)
    games, position 2: empty

`compare` prints each change from the old prices with its cause, and then the totals by cause.

    $ tmp/main compare examples/auctions.jsonl
    news, position 1: own_bids -57 (bid 1 at 81 -> bid 1 at 24)
    news, position 1: rounding -1 (bid 1 at 24 -> bid 1 at 23)
    sport, position 1: deal_priority -31 (bid 2 at 71 -> bid 2 at 40)
    games, position 1: ties -25 (bid 1 at 50 -> bid 2 at 25)
    cause          changes  gained  lost  net
    floors               0       0     0    0
    deal_priority        1       0    31  -31
    own_bids             1       0    57  -57
    rounding             1       0     1   -1
    ties                 1       0    25  -25
    unexplained          0       0     0    0
    3 auctions: old revenue 212, new revenue 98, change -114

`probe` tests each old and new price, by running its auction again with the winning bid at that price and at one unit either side. `generate` makes up auctions. A command with no file reads standard input, and `--totals` prints only the totals, so these two fit together:

    $ tmp/main generate --count 1000 --seed 1 | tmp/main probe --totals
    prices  exact  too_high  too_low  erratic
    old       922       847      177        0
    new      1946         0        0        0

A probe calls a price `exact` if it's the least that holds the position, `too_high` if one unit less holds it too, `too_low` if the price itself doesn't, and `erratic` if a lower bid holds where a higher one doesn't.

## Input
Each line is an auction in JSON, as in examples/auctions.jsonl.

| Field | Meaning |
|-|-|
| `id` | The auction's name in the output |
| `positions` | Each has a `floor`. The best position comes first |
| `advertisers` | Those who may bid, in the order that settles ties |
| `deals` (optional) | Each has an `id`, a `priority` from 0 up, a `floor` and the `advertisers` that it invites |
| `blocked_categories`, `min_quality` (optional) | For screening |
| `bids` | Each has a whole-number `id`, an `advertiser` and an `amount`, and may have a `quality`, a `deal` and a `category` |

Money is in whole units from 0 to 10^12. A quality is in thousandths from 1 to 10^6, and is 1000 if left out. These limits keep the old module's 64-bit scores from overflowing.

**Bill from a file that's finished.** A file, even one given as `< FILE`, is read up to the size that it had when the run opened it. Auctions that are added later are left out, with no warning. A pipe is read to its end.

## The rules
Positions are sold from the best down. Each goes to the first bid that meets the floor that applies to it and whose advertiser hasn't won yet, in order of deal priority, then amount times quality, then the declared order. NOTES.md has the rules that the brief left open.

`compare` switches the five rules below from old to new one at a time, from the top, and puts each change down to the rule just switched.

| Cause | Old | New |
|-|-|-|
| `floors` | A deal's bid pays at least the position's floor, up to its amount | It pays at least the deal's floor |
| `deal_priority` | A runner-up of lower priority sets the price | It doesn't |
| `own_bids` | The winner's own next bid can set the price | Only another advertiser's can |
| `rounding` | Scores are rounded to whole units | Scores are exact |
| `ties` | The first to arrive wins, and the price is always enough to exceed the runner-up's score | The declared order wins, and whoever would win the tie only has to match the score |

**Each row of `compare`'s totals is the change at that step, with the later rules still old.** It isn't what undoing that rule alone would cost. On `generate --count 10000`, the row for `floors` is +16234, yet keeping the old floors, with every other rule new, would lower the revenue by 119360.

## Budgets
`clear`, `compare` and `probe` take `--budgets FILE`. Each line is like `{"advertiser":"ann","budget":100}`, with a budget from 0 to 10^12 for the whole run. An advertiser with no line has no limit.

Auctions run in input order, and each price comes off its winner's budget. A bid above what its advertiser has left at the auction's start is cut to that amount, which is then the bid for every rule. An advertiser with 0 left takes no part. A losing bid can set a rival's price, and so what that rival has left. Through that budget it can move a winner or a price in a later auction, even its own advertiser's.

**If a run with budgets ends early, for any reason, discard its output and rerun the whole input.** Budgets start afresh on each run, so going on from where it stopped would let an advertiser spend its budget again. The message says so when bad or unreadable input stops the run, but the same goes for a crash, a signal, lost output or a failed check that stops it.

`clear` shows each winning bid that was cut, refuses bids as `no_budget`, and ends with a statement. `clear --totals` prints the statement alone, with or without budgets.

    $ tmp/main clear --budgets examples/budgets.jsonl examples/auctions.jsonl
    news, position 1: ann pays 23 (bid 1 offered 90, cut to 40, floor 10)
    news, position 2: bo pays 10 (bid 3 offered 45, floor 10)
    news, bid 4: refused, unknown_advertiser
    sport, position 1: bo pays 40 (bid 2 offered 90, floor 40)
    games, position 1: bo pays 35 (bid 1 offered 50, floor 10)
    games, position 2: empty
    advertiser  budget  wins  spent  left
    ann             40     1     23    17
    bo             100     3     85    15
    3 auctions: revenue 108

In `compare` and `probe`, the old module and the new rules start with the same budgets, and each keeps its own account. `compare` switches the five rules on the bids as the old account cuts them. One more step switches to the new account, under the cause `budgets`, and a second table gives each advertiser's old and new spending. `probe` tests each side's sales on the auction as its own account cuts it. The amounts that it tries aren't cut, and spend nothing.

## Round amounts
`clear` and `compare` take `--round-to N`, a whole number from 1 to 10^12. Each new price is worked out as above and then rounded up to a multiple of N. That's what the winner pays, what the statement counts and what comes off its budget. Bids, floors and the old module's prices aren't rounded, and `probe` doesn't take the option.

**A price never goes above the winning bid, as cut, so some prices aren't round.** Where the next multiple is higher, the winner pays its bid. With `--round-to 10`, that leaves about 1 in 75 of the made-up auctions' prices uneven. It happens in `games` here:

    $ tmp/main clear --round-to 10 examples/auctions.jsonl
    news, position 1: ann pays 30 (bid 1 offered 90, floor 10)
    news, position 2: bo pays 10 (bid 3 offered 45, floor 10)
    news, bid 4: refused, unknown_advertiser
    sport, position 1: bo pays 40 (bid 2 offered 90, floor 40)
    games, position 1: ann pays 25 (bid 2 offered 25, floor 10)
    games, position 2: empty

In `compare`, rounding up is the last step, under the cause `billing`. The new account is charged the rounded prices, so what they do to later auctions falls under `budgets`.

## Options and exit codes
A bad option is refused before any output. An option that takes a value may be given only once, even with the same value, so all the budgets have to be in one file. The message for a repeat names the option. Repeating `--totals` is harmless.

| Exit code | Meaning |
|-|-|
| 1 | A check failed: a change is unexplained, a new price isn't exact, screening admitted a bid whose advertiser or deal isn't listed, or the old module made a sale that no budget covers |
| 2 | The input, the budgets or an option is bad, or tmp/main.foreign is missing |
| 3 | The command's output was lost |
| 101 | The program crashed, or the text of `--help` was lost |
| 141 | The output pipe was closed, which ends the command quietly |

## Speed
Each price takes a probe three more runs of its auction, so `probe` is the slow command. It takes about 16 seconds for 100,000 made-up auctions, and 30 for one auction with 500 positions and 2,000 bids. The others take time in proportion to an auction's positions times its bids. With 20,000 of each, `clear` takes about 6 seconds and `compare` 30.

## What's proved
The brief's promises are proved of the new ranking and pricing:

- **No winner pays more than its bid, or less than the floor that applies to it.** That's also proved of the prices once they're rounded up.
- **An advertiser's own losing bids never raise its price.** Withdrawing any of them changes no winner, and doesn't change that advertiser's price. †
- **Ties follow the declared order, wherever the bids are in the input.** Reordering the bids changes no winner and no price. †
- **A price is the least that would hold the position.** If the winning bid is changed to any amount, and its advertiser's other bids are withdrawn, it wins that position or a better one exactly when the amount is at least the price. †
- **Each position goes to the best bid that may have it,** by deal priority, then amount times quality, then the declared order. It's empty only if there's no such bid, and no advertiser wins twice.

Each of these is about one auction, with its bids as any budgets cut them, and before any rounding up unless it says otherwise.

A rule marked † supposes that screening gives a bid the same verdict whatever its amount and the other bids. Screening is in Go, so that is only tested. All of the proofs are about the program's parts, and it's only tested that each command puts those parts together rightly. They're also about runs that finish: only the new ranking, pricing and rounding up are proved never to panic.

### Reading and screening
Once its JSON is decoded, an auction is accepted unchanged, unless it repeats a name in `advertisers`, a deal's id or a bid's id. Then it's refused, and no auction with such a repeat reaches the new ranking, even in a probe.

Screening is given the auction unchanged, and just the bids that it admits go on, in their order of arrival. Each keeps its amount, its quality, its advertiser's place in the declared order and its deal's terms. Every other bid is listed as refused, with screening's reason. Adding, changing or removing such bids changes no winner and no price. †

### Budgets
No account ever has an advertiser over its budget. For the new prices, rounded or not, cutting the bids is proved to be enough for that. For the old ones, it's checked on every sale.

Each sale is charged to the advertiser whose bid won it and to no other, and charging changes no budget. In each account, advertisers' spending adds up to the revenue, which is the sum of the prices charged.

Once its JSON is decoded, a line of budgets sets its own advertiser's budget and no other, and is refused if that advertiser already has one. Cutting an auction drops the bids of those with 0 left, lowers each bid above what's left to that amount, and changes nothing else. A bid is refused as `no_budget` exactly if screening admitted it and its advertiser has 0 left, and all refusals are in order of arrival. The same bids go to ranking, in the same order, whether the cut comes before screening or after it. †

### Round amounts
Each price becomes the first multiple of N at or above it, or the winning bid if that's less. So within an auction, rounding up changes no winner, lowers no price, and raises none by N or more. Without an N, it changes nothing.

### The causes of changes
The totals by cause add up to the new revenue less the old, and each change is counted under its own cause, as a gain or a loss.

`compare` replays each auction as it switches the rules. A rule's changes are the positions whose sale differs before and after it's switched. Those under `budgets` are the positions that the new rules sell differently, before any rounding up, when the new account cuts the bids instead of the old. The new sales are the new account's, rounded up, and the changes under `billing` are the positions where the rounding alters the sale. Each change is listed once.

With every rule new, the replay gives the new rules' sales for the same bids. So a change is `unexplained` exactly where the Go module's sale differs from the replay with every rule old.

### Probes
A price is called `exact` just if it holds, the bid below it doesn't, and the bid above it doesn't lose. Every new price is found to be `exact`. †

Each sale, old or new, gets one probe, which tries the winning bid at the price and at one unit either side, unless that's out of range. The old module reruns the old sales, and the new rules the new. A rerun has the winning bid at the new amount, none of its advertiser's other bids, and all the other bids and settings as they were, in the same order. The bid holds exactly if it wins that position or a better one there.

src/auction_guarantees.stet has the claims about whole auctions, and `stet prove --list-claims` lists them all.

## What's only tested
- All of the Go module is only tested, with the code that converts for it. That covers screening's reasons and their order, that a verdict ignores amounts and other bids, and the old prices.
- Tests show that the replay with every rule old matches the Go module, and that each switch does what the table of causes says.
- Tests cover decoding the JSON and the options, their ranges, refusing a repeated option, making up auctions, and which way the probes find old prices to be off.
- All three commands are tested against a slow model of budgets, which also rounds for `clear` and `compare`. That's what shows that each cuts by the right account and charges it the right sales, rounded by the N that was given. So it's only tested that `compare`'s new spending is what `clear` charges, and that its table adds up to its revenue line.
- The rest of each command is only tested too: reading its input, what it skips when there are no budgets, the values that it passes to the proved parts, the order and the text of what it prints, the probes' totals, the exit codes and the advice to rerun.

Besides being proved, the new prices are tested against a slow model that tries every amount.

`stet test` runs each module's own tests, and those of whole commands in src/commands. With `--scripts`, it also runs the built program on large inputs, by the scripts in test/.

## What's checked as it runs
`compare` checks on every auction that its replay starts at the Go module's sales and ends at the new ones, and reports any gap as `unexplained`. The size and the ranges of each answer from Go are checked on every call, and so is that the auction lists each admitted bid's advertiser and deal, before the new ranking sees it. With budgets, every sale is checked against what its advertiser has left before it's charged or printed.
