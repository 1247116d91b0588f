# Reviews

## 2027-01-07, after "Bill in round amounts" (b33613a)
**No bug was found.**

### For the owner to decide
Each of these was seen in the built program. They follow NOTES.md or common practice, but could cost an advertiser money, and the program gives no warning. Worst first:

1. **With budgets, an advertiser's losing bid can raise its own price in a later auction.** SPEC.md says "never", and NOTES.md limits that to one auction. Give bo a budget of 100, and run `clear --budgets` on the lines below. ann's losing 55 leaves bo too little for the next top floor, so bo competes for position 2, where ann pays 45. Without her losing bid, she pays 1 for the same position.

       {"id":"one","positions":[{"floor":1}],"advertisers":["bo","ann"],"bids":[{"id":1,"advertiser":"bo","amount":100},{"id":2,"advertiser":"ann","amount":55}]}
       {"id":"two","positions":[{"floor":60},{"floor":1}],"advertisers":["ann","bo"],"bids":[{"id":1,"advertiser":"bo","amount":100},{"id":2,"advertiser":"ann","amount":50}]}

2. **`--round-to` doesn't always give a round invoice,** which is the open question in NOTES.md. `clear --round-to 10 --totals examples/auctions.jsonl` bills ann 55, since one price stops at her bid of 25.
3. **A budget is easy to lose, and its advertiser then has no limit.** With `--budgets A --budgets B`, only B is used, which no page says: ann had a budget of 0 in A, and was charged 30 on examples/auctions.jsonl. An empty budgets file, or a budget for `Ann` where the bids say `ann`, also leaves her unlimited. All three exit with 0.
4. **An extra bid can cost its advertiser more, if it wins.** With a floor of 1, ann bids 40 at quality 1200 against bo's 45, and pays 38. If she also bids 100 at quality 500, that bid wins the same position and she pays 90.
5. **An auction that's sent twice is billed twice.** Two copies of examples/auctions.jsonl give a revenue of 196, where one gives 98.
6. **A deal's bid under the deal's floor leaves a position unsold.** A lone bid of 70, in a deal whose floor is 80, doesn't get a position whose floor is 10.

### What was tried
- 30,000 random auctions against a model written for this review, which finds each price by rerunning the auction. They had many ties, the limits of each number, empty lists and odd names, with and without budgets and `--round-to`. Every sale, refusal, change and total of `clear` and `compare` matched, and `probe` found every new price exact.
- Odd numbers in JSON and in `--round-to`, nulls, repeated and misspelled fields, control characters, invalid UTF-8, a byte-order mark and CR LF. Each was read rightly or refused with a message.
- A file cut short or replaced during a run, input that arrives slowly, the program's own output as input, a link to the program, a full or closed output, and the Go process missing or killed partway. None gave a wrong total, and the exit codes were README.md's.
- A million auctions with a million budgets (10 seconds to clear, 21 to compare), one auction of a million bids (1 and 4, and 43 to probe), 200,000 deals, 200,000 positions, and the large auctions that README.md times, which ran within its figures.

## 2027-01-07, a second review, of what the first didn't try (73a6796)
**No bug was found.**

### For the owner to decide
These add to the six above. Each was seen in the built program, and follows NOTES.md or common practice. Worst first:

1. **Going on after a bad line can overspend a budget.** The run stops with its sales printed but no statement, so nothing says what's left, and the next run starts with full budgets. Give ann a budget of 30, and misspell `floor` on line 2 of examples/auctions.jsonl. `clear --budgets` charges her 23 and exits with 2. Mend the line and run lines 2 and 3, and she pays 25 more, which makes 48. Rerunning the whole file charges her 23 in all, but prints the first sales again. No page says which to do.
2. **The fixed order of causes hides most of what the new floors are worth.** NOTES.md says that another order could split the total differently, but not by how much. On `generate --count 10000`, `compare` gives `floors` +16,234. Yet in this review's model, keeping the old floors and every other new rule would lower the revenue by 119,360, which is seven times as much. `rounding` shows -1,476, and would be +50 if it were switched last. So the table doesn't say what dropping one rule would cost.
3. **Auctions that are added to a file during a run are left out, without warning.** Reading stops at the size that the file had when it was opened, which README.md and NOTES.md don't say. With 3,000 auctions appended while `clear --totals` was reading 100,000, it billed 100,000 and exited with 0.
4. **A blocked category is missed if its case differs.** With `betting` blocked, a bid in `Betting` is admitted and wins.
5. **A priority deal with a floor of 0 gets a position for nothing.** With a position's floor of 100, an open bid of 900 and a bid of 500 in such a deal, the deal's bid pays 0, where the old module charged 500.

### What was tried
- Every line and total of `probe`, with its findings on the old prices, against a model written for this review. That took 20,000 auctions, with and without budgets, with the extreme ids and priorities, empty names and ids, and names that differ only in case, a space or how an accent is encoded. All matched, as did the 16 given cases.
- On the same auctions, with `--round-to`: shuffling the bids and deals changed no sale, and nor did splitting a run in two, with the first statement's `left` as the second's budgets. `clear --totals` matched the full run's statement.
- Signals partway through each command, stopping and continuing, `nohup`, nonblocking pipes, input that pauses for 20 seconds, one core, and twelve runs at once. No interrupted run printed totals, and the rest gave the usual answers.
- A closed or partly read standard input, folders and pipes as files, output appended to the input file, odd paths, an empty environment, and misplaced or empty options. Each worked or was refused with a message. Under a tiny limit on file size (`ulimit -f 8`), the call to Go failed and the run ended as a crash, with 101.
- A revenue past 2^63, which was exact; 400,000 different advertisers; a 300 MB id; a million blocked categories; 200,000 bids with long, similar names or with ids chosen to collide; JSON nested a million deep; and NUL, line separators and escapes in names. The slowest took 21 seconds, for 930,000 auctions.

README.md's "What's proved" wasn't checked again, as the issue asked.
