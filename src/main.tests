// These tests run the real main, with the real Go module, on a simulated machine.
import server/scenarios { CommandResult, run_command, start_command, write_file }
import ./auction { Auction, Bid, Deal, Money, Position }
import ./old_module { Verdict }
import ./samples {
  Bidder, Floors, Offers, Small, bid, budget_line, as_input, auction_of, small_auction, sold,
}

pub const examples: [u8] = embed "../examples/auctions.jsonl"

pub fn with_tool(scene: fn()) {
  scenarios.run(main, autostart: false, files: [("examples", examples.utf8_lossy())], scene)
}

pub fn run_budgeted(command: Str, budgets: Str, input: Str) -> CommandResult {
  write_file("budgets.jsonl", budgets)
  run_command("{command} --budgets budgets.jsonl", input: input)
}

// Returns the rows of the table of advertisers, with one space between cells.
pub fn advertiser_rows(output: Str) -> List<Text> {
  lines = output.lines()
  heading = lines.find_where(line => line.starts_with("advertiser")) else panic("it has a table")
  lines[heading + 1..lines.size - 1].map(line => line.words().list().join(" "))
}

// A slow model of budgets and round amounts, written from the rules in README.md. It rewrites each
// auction with its bids cut, rounds a price up a unit at a time, and keeps the books in plain maps.
// Commands with no budgets then give the right answers.

data Books {
  budgets: Map<Text, Int>,
  round_to: Int = 1,
  spent: Map<Text, Int> = Map(),
  wins: Map<Text, Int> = Map(),
}

fn Books.spent_by(self, name: Str) -> Int { @spent.get(name) else 0 }

fn Books.run(edit self, engine: Engine, whole: Auction) -> Auction {
  var cut = Auction { ..whole, bids: [] }
  for offer in whole.bids {
    left = (@budgets.get(offer.advertiser) else 1_000_000) - @spent_by(offer.advertiser)
    expect left >= 0
    if left > 0 {
      cut.bids.push(Bid { ..offer, amount: Money(min(offer.amount, left)) })
    }
  }

  sales = match engine {
    :old_module => OldModule.run(cut)
    :new_rules => clearing.sales(cut.positions, admission.screen(cut).entries)
  }

  for offer in cut.bids {
    sale = sales.first_where(each_sale => each_sale?.bid == offer.id) else continue
    var price: Int = sale?.price else 0
    while price % @round_to != 0 and price < offer.amount { price += 1 }
    @spent.get_or_insert(offer.advertiser, 0) += price
    @wins.increment(offer.advertiser)
  }

  cut
}

fn lines_with(output: Str, words: Str) -> List<Text> {
  output.lines().filter(line => line.contains(words)).map(line => "{line}")
}

fn expect_budgets_match_the_model(budgets: Map<Text, Int>, auctions: [Auction], round_to: Int?) {
  option = if round_to is some(multiple) { " --round-to {multiple}" } else { "" }
  var old_books = Books { budgets }, new_books = Books { budgets, round_to: round_to else 1 }
  input = as_input(auctions)
  old_input = as_input(auctions.map(whole => old_books.run(:old_module, whole)))
  new_input = as_input(auctions.map(whole => new_books.run(:new_rules, whole)))

  var statement = List<Text>(), spending = List<Text>()
  for name in Set.of(budgets.keys() + old_books.wins.keys() + new_books.wins.keys())
      .keys()
      .sorted() {
    (before, after) = (old_books.spent_by(name), new_books.spent_by(name))
    (budget, left) = if budgets.get(name) is some(limit) {
      ("{limit}", "{limit - after}")
    } else {
      ("-", "-")
    }

    spending.push(
      "{name} {budget} {before} {after} {if after > before { "+" } else { "" }}{after - before}"
    )
    if budgets.has(name) or new_books.wins.has(name) {
      statement.push("{name} {budget} {new_books.wins.get(name) else 0} {after} {left}")
    }
  }

  (old_revenue, new_revenue) = (old_books.spent.values().sum(), new_books.spent.values().sum())
  file = budgets.map((name, budget) => budget_line(name, budget)).join("")
  with_tool(() => {
    cleared = run_budgeted("clear{option}", file, input).stdout
    expect advertiser_rows(cleared) == statement and cleared.ends_with(": revenue {new_revenue}\n")
    expect lines_with(cleared, " pays ").map(line => "{line.cut_text(" offered").0}")
      == lines_with(run_command("clear{option}", input: new_input).stdout, " pays ")
        .map(line => "{line.cut_text(" offered").0}")

    compared = run_budgeted("compare{option}", file, input)
    expect compared.exit_code == 0 and advertiser_rows(compared.stdout) == spending
    expect compared.stdout.contains("old revenue {old_revenue}, new revenue {new_revenue},")
    expect lines_with(compared.stdout, " -> ")
        .filter(line => not line.contains(": budgets ") and not line.contains(": billing "))
      == lines_with(run_command("compare", input: old_input).stdout, " -> ")
    expect lines_with(compared.stdout, ": billing ")
      == lines_with(run_command("compare{option}", input: new_input).stdout, ": billing ")

    // probe doesn't round, so its new account wouldn't be the model's.
    if round_to is not none { return }
    probed = run_budgeted("probe", file, input)
    expect probed.exit_code == 0
    expect lines_with(probed.stdout, "old price")
      == lines_with(run_command("probe", input: old_input).stdout, "old price")
    expect lines_with(probed.stdout, "new price")
      == lines_with(run_command("probe", input: new_input).stdout, "new price")
  })
}

data SmallAuction { floors: Floors, offers: Offers }
type SmallRun = List<SmallAuction> where it.size <= 5

test "every command matches the model of budgets on small auctions" (
  budgets: Map<Bidder, Small>,
  auctions: SmallRun,
) with scenarios {
  expect_budgets_match_the_model(
    Map.of_pairs(budgets.map((bidder, budget) => ("{bidder.name}", Int(budget)))),
    auctions.map(small => small_auction(small.floors, small.offers)),
    none,
  )
}

type SmallMultiple = Int where 1 <= it <= 70

test "clear and compare match the model of round amounts on small auctions" (
  budgets: Map<Bidder, Small>,
  auctions: SmallRun,
  round_to: SmallMultiple,
) with scenarios {
  expect_budgets_match_the_model(
    Map.of_pairs(budgets.map((bidder, budget) => ("{bidder.name}", Int(budget)))),
    auctions.map(small => small_auction(small.floors, small.offers)),
    round_to,
  )
}

test "every command matches the model of budgets on made-up auctions" with scenarios {
  budgets = Map<Text, Int>.of_pairs([
    ("acme", 0),
    ("bolt", 90),
    ("crest", 400),
    ("dune", 900),
    ("echo", 1500),
  ])
  seed = each(1..=3)
  auctions = List.filled_by(80, at => made_up.auction(seed, at))
  expect_budgets_match_the_model(budgets, auctions, each(none, 10, 75))
}
