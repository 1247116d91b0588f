# Reviews

## 2027-01-07, after "Bill in round amounts" (b33613a)
**No bug was found.**

### For the owner to decide
Each of these was seen in the built program. They follow NOTES.md or common practice, but could cost an advertiser money, and the program gives no warning. Worst first:

1. **With budgets, an advertiser's losing bid can raise its own price in a later auction.** SPEC.md says "never", and NOTES.md limits that to one auction. Give bo a budget of 100, and run `clear --budgets` on the lines below. ann's losing 55 leaves bo too little for the next top floor, so bo competes for position 2, where ann pays 45. Without her losing bid, she pays 1 for the same position.

       {"id":"one","positions":[{"floor":1}],"advertisers":["bo","ann"],"bids":[{"id":1,"advertiser":"bo","amount":100},{"id":2,"advertiser":"ann","amount":55}]}
       {"id":"two","positions":[{"floor":60},{"floor":1}],"advertisers":["ann","bo"],"bids":[{"id":1,"advertiser":"bo","amount":100},{"id":2,"advertiser":"ann","amount":50}]}

2. **`--round-to` doesn't always give a round invoice,** which is the open question in NOTES.md. `clear --round-to 10 --totals examples/auctions.jsonl` bills ann 55, since one price stops at her bid of 25.
3. **A budget is easy to lose, and its advertiser then has no limit.** With `--budgets A --budgets B`, only B is used, which no page says: ann had a budget of 0 in A, and was charged 30 on examples/auctions.jsonl. An empty budgets file, or a budget for `Ann` where the bids say `ann`, also leaves her unlimited. All three exit with 0.
4. **An extra bid can cost its advertiser more, if it wins.** With a floor of 1, ann bids 40 at quality 1200 against bo's 45, and pays 38. If she also bids 100 at quality 500, that bid wins the same position and she pays 90.
5. **An auction that's sent twice is billed twice.** Two copies of examples/auctions.jsonl give a revenue of 196, where one gives 98.
6. **A deal's bid under the deal's floor leaves a position unsold.** A lone bid of 70, in a deal whose floor is 80, doesn't get a position whose floor is 10.

### What was tried
- 30,000 random auctions against a model written for this review, which finds each price by rerunning the auction. They had many ties, the limits of each number, empty lists and odd names, with and without budgets and `--round-to`. Every sale, refusal, change and total of `clear` and `compare` matched, and `probe` found every new price exact.
- Odd numbers in JSON and in `--round-to`, nulls, repeated and misspelled fields, control characters, invalid UTF-8, a byte-order mark and CR LF. Each was read rightly or refused with a message.
- A file cut short or replaced during a run, input that arrives slowly, the program's own output as input, a link to the program, a full or closed output, and the Go process missing or killed partway. None gave a wrong total, and the exit codes were README.md's.
- A million auctions with a million budgets (10 seconds to clear, 21 to compare), one auction of a million bids (1 and 4, and 43 to probe), 200,000 deals, 200,000 positions, and the large auctions that README.md times, which ran within its figures.
