// These tests run the real main, with the real Go module, on a simulated machine.
import server/scenarios { CommandResult, run_command, start_command, write_file }
import ./auction { Auction, Bid, Deal, Money, Position }
import ./commands/budgets { ann_runs_out, old_prices_spend_faster }
import ./old_module { Verdict }
import ./samples {
  Bidder, Floors, Offers, Small, bid, budget_line, as_input, auction_of, small_auction, sold,
}

pub const examples: [u8] = embed "../examples/auctions.jsonl"

pub fn with_tool(scene: fn()) {
  scenarios.run(main, autostart: false, files: [("examples", examples.utf8_lossy())], scene)
}

pub fn run_budgeted(command: Str, budgets: Str, input: Str) -> CommandResult {
  write_file("budgets.jsonl", budgets)
  run_command("{command} --budgets budgets.jsonl", input: input)
}

// Returns the rows of the table of advertisers, with one space between cells.
pub fn advertiser_rows(output: Str) -> List<Text> {
  lines = output.lines()
  heading = lines.find_where(line => line.starts_with("advertiser")) else panic("it has a table")
  lines[heading + 1..lines.size - 1].map(line => line.words().list().join(" "))
}

test "a name can't forge a line of output" with scenarios {
  with_tool(() => {
    expect run_command("clear", input: as_input([auction_of([1], [], id: "a\nb")])).stdout
      == "a\u{fffd}b, position 1: empty\n"
  })
}

test "no kind of line shows a name's control characters" with scenarios {
  bids = [bid(1, "x\n", 9), bid(2, "x\n", 5), bid(3, "y", 5)]
  input = as_input([Auction { ..auction_of([1], bids, id: "a\r\u{1b}"), advertisers: ["x\n"] }])
  name = "a\u{fffd}\u{fffd}"
  with_tool(() => {
    expect run_command("clear", input: input).stdout
      == "{name}, position 1: x\u{fffd} pays 1 (bid 1 offered 9, floor 1)\n"
        + "{name}, bid 3: refused, unknown_advertiser\n"
    expect run_command("compare", input: input).stdout.starts_with("{name}, position 1: own_bids")
    expect run_command("probe", input: input).stdout.starts_with("{name}, position 1: old price")
  })
}

test "a reader that goes away ends the command quietly" with scenarios {
  with_tool(() => {
    process = start_command("clear examples")
    process.close_output()
    expect process.wait_for_exit(1m) == 141
  })
}

test "generate repeats its auctions for a seed, and clear reads them" with scenarios {
  with_tool(() => {
    batch = run_command("generate --count 5 --seed 7").stdout
    expect batch.lines().size == 5
    expect run_command("generate --count 9 --seed 7").stdout.starts_with(batch)
    expect run_command("generate --count 5 --seed 8").stdout != batch
    expect run_command("clear", input: batch).stdout.contains("auction-5, position 1: ")
    expect run_command("generate --count 0") == CommandResult {}
    expect run_command("generate --count -1").exit_code == 2
  })
}

test "an unexplained change is shown, and fails the comparison" with scenarios {
  OldModule.run.answer_next([sold(9, 4)])
  with_tool(() => {
    outcome = run_command("compare", input: as_input([auction_of([1], [], id: "a")]))
    expect outcome.stdout.starts_with("a, position 1: unexplained -4 (bid 9 at 4 -> empty)\n")
    expect outcome.stderr == "clearing: no rule explains some of the changes\n"
    expect outcome.exit_code == 1
  })
}

test "an unexplained change fails the comparison even if it moves no money" with scenarios {
  OldModule.run.answer_next([sold(9, 0)])
  with_tool(() => {
    outcome = run_command("compare", input: as_input([auction_of([1], [], id: "a")]))
    expect outcome.stdout.starts_with("a, position 1: unexplained 0 (bid 9 at 0 -> empty)\n")
    expect outcome.exit_code == 1
  })
}

test "a screening that admits a stranger fails the run" with scenarios {
  OldModule.screen.answer_next([:admitted, :admitted, :admitted, :admitted])
  with_tool(() => {
    expect run_command("compare examples") == CommandResult {
      exit_code: 1,
      stderr: "clearing: line 1: screening admitted bid 4, whose advertiser or deal isn't listed\n",
    }
  })
}

test "a new price that isn't exact fails the run" with scenarios {
  // Screening admits the bid, and again for the probe below its price, but not at its price.
  for verdict in [Verdict.admitted, :admitted, :low_quality] {
    OldModule.screen.answer_next([verdict])
  }

  input = as_input([auction_of([3], [bid(1, "ann", 9)])])
  with_tool(() => {
    outcome = run_command("probe", input: input)
    expect outcome.stdout.contains("new price 3 is too_low (2 loses, 3 loses, 4 holds)")
    expect outcome.stderr == "clearing: a new price isn't the least that holds its position\n"
    expect outcome.exit_code == 1
  })
}

test "a new price that's too high or erratic fails the run too" with scenarios {
  // The rival sets the price. Then screening refuses it below that price, or the winner above it.
  both: List<Verdict> = [:admitted, :admitted]
  finding = each("too_high", "erratic")
  OldModule.screen.answer_next(both)
  OldModule.screen.answer_next(if finding == "too_high" { [:admitted, :low_quality] } else { both })
  OldModule.screen.answer_next(both)
  OldModule.screen.answer_next(if finding == "erratic" { [:low_quality, :admitted] } else { both })
  input = as_input([auction_of([10], [bid(1, "ann", 90), bid(2, "bo", 50)])])
  with_tool(() => {
    outcome = run_command("probe", input: input)
    expect outcome.stdout.contains("new price 50 is {finding} (")
    expect outcome.exit_code == 1
  })
}

test "a failed check exits with 1 when only the totals are printed too" with scenarios {
  input = as_input([auction_of([10], [bid(1, "ann", 90)])])
  with_tool(() => {
    OldModule.run.answer_next([sold(1, 17)])
    expect run_command("compare --totals", input: input).exit_code == 1

    // Screening admits the bid, and again for the probe below its price, but not at its price.
    for verdict in [Verdict.admitted, :admitted, :low_quality] {
      OldModule.screen.answer_next([verdict])
    }

    expect run_command("probe --totals", input: input).exit_code == 1
  })
}

test "an old sale that no budget covers stops the run" with scenarios {
  command = each("compare", "probe")
  OldModule.run.answer_next([sold(1, 71)])
  with_tool(() => {
    expect run_budgeted(command, budget_line("ann", 70), old_prices_spend_faster())
      == CommandResult {
        exit_code: 1,
        stderr: "clearing: line 1: bid 1 was sold at 71, which no budget covers\n",
      }
  })
}

test "--round-to takes a whole number from 1 to 10^12, and probe doesn't take it" with scenarios {
  command = each("clear", "compare")
  with_tool(() => {
    for value in ["0", "-10", "1000000000001", "99999999999999999999", "2.5", "ten", ""] {
      outcome = run_command("{command} examples --round-to {value}")
      expect outcome.exit_code == 2 and outcome.stdout == ""
      expect outcome.stderr.starts_with("clearing: --round-to ")
    }

    expect run_command("{command} examples --round-to 1").stdout.contains("news, position 1: ")
    expect run_command("{command} examples --totals --round-to 1000000000000").stdout
      .contains("revenue 250")
    expect run_command("probe examples --round-to 10") == CommandResult {
      exit_code: 2,
      stderr: "clearing: unknown option --round-to (see --help)\n",
    }
  })
}

test "an option that takes a value is refused if it's given twice" with scenarios {
  (arguments, option) = each(
    ("clear --totals --budgets a.jsonl --budgets b.jsonl", "--budgets"),
    ("compare --budgets=b.jsonl --totals --budgets b.jsonl", "--budgets"),
    ("probe --budgets missing.jsonl --budgets b.jsonl", "--budgets"),
    ("clear --round-to 10 --round-to 1", "--round-to"),
    ("clear --round-to 0 --round-to 10", "--round-to"),
    ("compare --round-to=10 examples --round-to=10", "--round-to"),
    ("generate --count 1 --seed 1 --seed 2", "--seed"),
    ("generate --count 1 --count=1", "--count"),
  )
  with_tool(() => {
    write_file("a.jsonl", budget_line("ann", 0))
    write_file("b.jsonl", budget_line("bo", 100))
    expect run_command(arguments, input: examples)
      == CommandResult { exit_code: 2, stderr: "clearing: {option} was given twice (see --help)\n" }
  })
}

test "repeating --totals is harmless" with scenarios {
  statement = """
    advertiser  budget  wins  spent  left
    ann              0     0      0     0
    bo             100     3     60    40
    3 auctions: revenue 60

    """
  with_tool(() => {
    write_file("both.jsonl", budget_line("ann", 0) + budget_line("bo", 100))
    expect run_command("clear --totals --budgets both.jsonl --totals", input: examples)
      == CommandResult { stdout: statement }
    for command in ["compare", "probe"] {
      expect run_command("{command} --totals --totals examples")
        == run_command("{command} --totals examples")
    }
  })
}

test "a failed check doesn't give the advice to rerun, even after an auction" with scenarios {
  command = each("compare", "probe")
  input = as_input([auction_of([1], [])]) + old_prices_spend_faster()
  OldModule.run.answer_next([none])
  OldModule.run.answer_next([sold(1, 71)])
  with_tool(() => {
    expect run_budgeted("{command} --totals", budget_line("ann", 70), input) == CommandResult {
      exit_code: 1,
      stderr: "clearing: line 2: bid 1 was sold at 71, which no budget covers\n",
    }
  })
}

// A slow model of budgets and round amounts, written from the rules in README.md. It rewrites each
// auction with its bids cut, rounds a price up a unit at a time, and keeps the books in plain maps.
// Commands with no budgets then give the right answers.

data Books {
  budgets: Map<Text, Int>,
  round_to: Int = 1,
  spent: Map<Text, Int> = Map(),
  wins: Map<Text, Int> = Map(),
}

fn Books.spent_by(self, name: Str) -> Int { @spent.get(name) else 0 }

fn Books.run(edit self, engine: Engine, whole: Auction) -> Auction {
  var cut = Auction { ..whole, bids: [] }
  for offer in whole.bids {
    left = (@budgets.get(offer.advertiser) else 1_000_000) - @spent_by(offer.advertiser)
    expect left >= 0
    if left > 0 {
      cut.bids.push(Bid { ..offer, amount: Money(min(offer.amount, left)) })
    }
  }

  sales = match engine {
    :old_module => OldModule.run(cut)
    :new_rules => clearing.sales(cut.positions, admission.screen(cut).entries)
  }

  for offer in cut.bids {
    sale = sales.first_where(each_sale => each_sale?.bid == offer.id) else continue
    var price: Int = sale?.price else 0
    while price % @round_to != 0 and price < offer.amount { price += 1 }
    @spent.get_or_insert(offer.advertiser, 0) += price
    @wins.increment(offer.advertiser)
  }

  cut
}

fn lines_with(output: Str, words: Str) -> List<Text> {
  output.lines().filter(line => line.contains(words)).map(line => "{line}")
}

fn expect_budgets_match_the_model(budgets: Map<Text, Int>, auctions: [Auction], round_to: Int?) {
  option = if round_to is some(multiple) { " --round-to {multiple}" } else { "" }
  var old_books = Books { budgets }, new_books = Books { budgets, round_to: round_to else 1 }
  input = as_input(auctions)
  old_input = as_input(auctions.map(whole => old_books.run(:old_module, whole)))
  new_input = as_input(auctions.map(whole => new_books.run(:new_rules, whole)))

  var statement = List<Text>(), spending = List<Text>()
  for name in Set.of(budgets.keys() + old_books.wins.keys() + new_books.wins.keys())
      .keys()
      .sorted() {
    (before, after) = (old_books.spent_by(name), new_books.spent_by(name))
    (budget, left) = if budgets.get(name) is some(limit) {
      ("{limit}", "{limit - after}")
    } else {
      ("-", "-")
    }

    spending.push(
      "{name} {budget} {before} {after} {if after > before { "+" } else { "" }}{after - before}"
    )
    if budgets.has(name) or new_books.wins.has(name) {
      statement.push("{name} {budget} {new_books.wins.get(name) else 0} {after} {left}")
    }
  }

  (old_revenue, new_revenue) = (old_books.spent.values().sum(), new_books.spent.values().sum())
  file = budgets.map((name, budget) => budget_line(name, budget)).join("")
  with_tool(() => {
    cleared = run_budgeted("clear{option}", file, input).stdout
    expect advertiser_rows(cleared) == statement and cleared.ends_with(": revenue {new_revenue}\n")
    expect lines_with(cleared, " pays ").map(line => "{line.cut_text(" offered").0}")
      == lines_with(run_command("clear{option}", input: new_input).stdout, " pays ")
        .map(line => "{line.cut_text(" offered").0}")

    compared = run_budgeted("compare{option}", file, input)
    expect compared.exit_code == 0 and advertiser_rows(compared.stdout) == spending
    expect compared.stdout.contains("old revenue {old_revenue}, new revenue {new_revenue},")
    expect lines_with(compared.stdout, " -> ")
        .filter(line => not line.contains(": budgets ") and not line.contains(": billing "))
      == lines_with(run_command("compare", input: old_input).stdout, " -> ")
    expect lines_with(compared.stdout, ": billing ")
      == lines_with(run_command("compare{option}", input: new_input).stdout, ": billing ")

    // probe doesn't round, so its new account wouldn't be the model's.
    if round_to is not none { return }
    probed = run_budgeted("probe", file, input)
    expect probed.exit_code == 0
    expect lines_with(probed.stdout, "old price")
      == lines_with(run_command("probe", input: old_input).stdout, "old price")
    expect lines_with(probed.stdout, "new price")
      == lines_with(run_command("probe", input: new_input).stdout, "new price")
  })
}

data SmallAuction { floors: Floors, offers: Offers }
type SmallRun = List<SmallAuction> where it.size <= 5

test "every command matches the model of budgets on small auctions" (
  budgets: Map<Bidder, Small>,
  auctions: SmallRun,
) with scenarios {
  expect_budgets_match_the_model(
    Map.of_pairs(budgets.map((bidder, budget) => ("{bidder.name}", Int(budget)))),
    auctions.map(small => small_auction(small.floors, small.offers)),
    none,
  )
}

type SmallMultiple = Int where 1 <= it <= 70

test "clear and compare match the model of round amounts on small auctions" (
  budgets: Map<Bidder, Small>,
  auctions: SmallRun,
  round_to: SmallMultiple,
) with scenarios {
  expect_budgets_match_the_model(
    Map.of_pairs(budgets.map((bidder, budget) => ("{bidder.name}", Int(budget)))),
    auctions.map(small => small_auction(small.floors, small.offers)),
    round_to,
  )
}

test "every command matches the model of budgets on made-up auctions" with scenarios {
  budgets = Map<Text, Int>.of_pairs([
    ("acme", 0),
    ("bolt", 90),
    ("crest", 400),
    ("dune", 900),
    ("echo", 1500),
  ])
  seed = each(1..=3)
  auctions = List.filled_by(80, at => made_up.auction(seed, at))
  expect_budgets_match_the_model(budgets, auctions, each(none, 10, 75))
}
